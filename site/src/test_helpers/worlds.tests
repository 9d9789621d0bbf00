// Makes and works a World on the CPU, with no page. Places are in cells from the top left corner.
import shading { Vec2, vec2 }
import ../draft { Breeze }
import ../hand { Tool, Touch }
import ../study { Study }
import ../trial { Trial }
import ../world { World }

// Its sheet is 55 cells on a side, unless it's given another room.
pub fn study_world(study: Study, room: Vec2 = vec2(100, 100), seed: u16 = 1) -> World {
  World(room, :study(study), seed)
}

pub fn trial_world(trial: Trial) -> World { World(vec2(100, 100), :trial(trial), 1) }

// Presses a tool along a path, and lifts it.
pub fn press(edit world: World, tool: Tool, path: [Vec2]) {
  for at in path { world.touch(Touch { at, tool, is_pressed: true }) }
  world.touch(Touch { at: path[path.size - 1], tool, is_pressed: false })
}

// There are 60 ticks in a second. The draft follows the sheet's plan, unless it's given one.
pub fn run(edit world: World, ticks: Int, breeze: Breeze? = none) {
  for _ in 0..ticks { world.tick(breeze else world.planned_breeze()) }
}
