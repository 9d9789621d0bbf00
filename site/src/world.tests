import shading { vec2 }
import ./cell
import ./hand { Tool }
import ./test_helpers/worlds { run, study_world }

fn World.is_glowing(self) -> Bool { @sheet.cells().any(here => here.is_glowing()) }

test "a drill that's only held lights the paper in a second or two" {
  var world = study_world(:blank, seed: u16(each(1..6)))
  world.touch(Touch { at: vec2(28, 28), tool: :drill, is_pressed: true })
  run(edit world, 42, breeze: Breeze {})
  expect not world.is_glowing()
  run(edit world, 66, breeze: Breeze {})
  expect world.is_glowing()
}

test "rubbing lights it in half a second, where the drill was planted" {
  var world = study_world(:blank)
  for k in 0..30 {
    world.touch(Touch { at: vec2(20 + F32(k % 2) * 5, 28), tool: :drill, is_pressed: true })
    world.tick(Breeze {})
  }

  expect world.sheet.grid.at(17, 28).fuel < cell.char_fuel
  expect world.sheet.grid.at(35, 28).fuel > cell.char_fuel
}

test "hovering and tapping light nothing" {
  var world = study_world(:blank)
  for k in 0..120 {
    world.touch(Touch { at: vec2(28, 28), tool: :drill, is_pressed: k % 20 < 5 })
    world.tick(Breeze {})
  }

  expect world.sheet.cells().all(here => here.fuel >= sheet.thinnest_paper)
}

test "the draft eases toward the dial, and comes to a complete stop" {
  var world = study_world(:blank)
  run(edit world, 15, breeze: Breeze { strength: 1 })
  expect 0 < Draft.of(world.breeze).across < 50
  run(edit world, 9 * 60, breeze: Breeze { strength: 1 })
  expect Draft.of(world.breeze).across > 500 and Draft.of(world.breeze).down == 0
  run(edit world, 8 * 60, breeze: Breeze {})
  expect Draft.of(world.breeze) == Draft {}
}

test "a drag wets the whole way between two touches, but a hop between two presses doesn't" {
  var world = study_world(:blank)
  world.touch(Touch { at: vec2(5, 10), tool: :water, is_pressed: true })
  world.touch(Touch { at: vec2(50, 10), tool: :water, is_pressed: true })
  world.touch(Touch { at: vec2(50, 10), tool: :water, is_pressed: false })
  world.touch(Touch { at: vec2(50, 50), tool: :water, is_pressed: true })
  water_at = [(28, 10), (50, 30), (50, 50)].map(((x, y)) => world.sheet.grid.at(x, y).water)
  expect water_at == [60_000, 0, 60_000]
}

test "the attendant lights every sheet but the blank one, and then leaves" {
  set_time_limit(120s)
  study = each(Study.all)
  var world = study_world(study, room: vec2(200, 130)), was_lit = false
  while not world.attendant.is_done() {
    world.tick(world.planned_breeze())
    was_lit = was_lit or world.is_glowing()
  }

  expect was_lit == (study != :blank)
  expect world.time < 8 and world.attendant.hand.last?.is_pressed != true
  expect world.sheet.holes.is_empty() == (study != :spiral)
  expect world.sheet.cells().any(here => here.water > 0) == (study is :islands | :maze)
}

test "a sheet has from 48 to 2,000 cells on a side, and at most 190,000, in any window" {
  set_time_limit(120s)
  room = each(
    vec2(0, 0),
    vec2(-5, -300),
    vec2(900, 684),
    vec2(7680, 4100),
    vec2(30_000, 40),
    vec2(40, 30_000),
  )
  grid = study_world(:blank, room: room).sheet.grid
  expect 48 <= min(grid.width, grid.height) and max(grid.width, grid.height) <= 2000
  expect grid.width * grid.height <= 190_000
}

// The sheet is 55 cells on a side, so many of these places are off it.
type Deed =
  | touch(x: i8, y: i8, tool: Tool, is_pressed: Bool)
  | light(x: u8, y: u8)
  | blow(strength: u8, angle: u8)

type Deeds = List<Deed> where it.size <= 8

// The claims say nothing of a call that panics, or of the list of holes that the picture draws.
test "nothing that the viewer does panics, or parts the drawn holes from the real ones" (
  deeds: Deeds,
) {
  set_time_limit(120s)
  var world = study_world(:blank), breeze = Breeze {}
  for deed in deeds {
    match deed {
      :touch(x, y, tool, is_pressed) =>
        world.touch(Touch { at: vec2(F32(x), F32(y)), tool, is_pressed })
      :light(x, y) => world.light(vec2(F32(x), F32(y)) / 255)
      :blow(strength, angle) => breeze = Breeze { strength: F32(strength) / 255, angle: F32(angle) }
    }

    world.tick(breeze)
  }

  grid = world.sheet.grid
  expect world.sheet.holes.size == world.sheet.cells().count(here => here.is_under_hole)
  expect world.sheet.holes.all(
    at => grid.at(at.x.to_int_clamped(), at.y.to_int_clamped()).is_under_hole
  )
}
