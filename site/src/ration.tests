import math { tau }
import shading { Vec2, direction, vec2 }
import ./draft { Breeze }
import ./hand { Tool, Touch }
import ./test_helpers/worlds { press, trial_world }
import ./trial { Trial }
import ./world { World }

fn line(from: Vec2, span: Vec2, moves: Int) -> List<Vec2> {
  List.filled_by(moves + 1, k => from + span * (F32(k) / F32(moves)))
}

fn wet_cells(world: World) -> Int { world.sheet.cells().count(here => here.water > 0) }

test "Firebreak's drops pay for 10 cells each, and the cloth gives none back" {
  set_time_limit(120s)
  moves = each(1, 25)
  var world = trial_world(:firebreak)
  press(edit world, :water, [vec2(20, 20)])
  expect world.viewer.ration?.drops == 7 and world.sheet.grid.at(20, 20).water > 0
  press(edit world, :water, line(vec2(20, 60), vec2(15, 20), moves))
  expect world.viewer.ration?.drops == 4 and world.sheet.grid.at(35, 80).water > 0
  press(edit world, :water, line(vec2(20, 120), vec2(100, 0), moves))
  expect world.viewer.ration?.drops == 0
  expect world.sheet.grid.at(55, 120).water > 0 and world.sheet.grid.at(80, 120).water == 0

  // The last drop runs out 40 cells along, and the middle of the brush is soaked.
  expect world.sheet.grid.at(61, 120).water == 60_000 and world.sheet.grid.at(73, 120).water == 0

  for y in 0..160 by 20 {
    press(edit world, :cloth, [vec2(0, F32(y)), vec2(160, F32(y))])
  }

  press(edit world, :water, [vec2(80, 80)])
  expect world.viewer.ration?.drops == 0 and wet_cells(world) == 0
}

test "a stroke that's off the paper costs as much, and a tool that's swapped begins a new one" {
  var world = trial_world(:firebreak)
  press(edit world, :water, [vec2(-50, -50), vec2(-50, -35)])
  expect world.viewer.ration?.drops == 6 and wet_cells(world) == 0

  for tool in [Tool.water, :cloth, :water] {
    world.touch(Touch { at: vec2(20, 20), tool, is_pressed: true })
  }

  expect world.viewer.ration?.drops == 4
}

type Lengths = List<u8> where it.size <= 6

test "a stroke costs a drop for each 10 cells or part, in any direction and any number of pieces" (
  lengths: Lengths,
  degrees: u8,
  drops: u8,
) {
  moves = each(1, 7, 5000)
  var ration = Ration(Trial.firebreak.start(), drops, 0), left = Int(drops)
  for length in lengths {
    path = line(vec2(3.3, 7.7), direction(F32(degrees) * tau / 360) * F32(length), moves)
    expect ration.begin_stroke() == (left > 0)
    var end = path[0]
    for k in 1..path.size {
      if ration.continue_stroke(Segment { from: path[k - 1], to: path[k] }) is some(paid) {
        end = paid.to
      }
    }

    expect ((end - path[0]).length() - F32(min(Int(length), left * 10))).abs() < 0.03
    left = max(left - max(Int(length).ceil_div(10), 1), 0)
    expect ration.drops == left
  }
}

test "only a prick that makes a hole costs one of Stepping stones' twelve" {
  set_time_limit(120s)
  var world = trial_world(:stepping_stones)
  for (tool, at) in [
    (Tool.awl, vec2(30, 30)),
    (Tool.awl, vec2(33, 30)),
    (Tool.awl, vec2(-4, 30)),
    (Tool.cloth, vec2(30, 30)),
  ] {
    press(edit world, tool, [at])
    expect world.viewer.ration?.holes == 11
  }

  expect world.sheet.holes.is_empty()
  press(edit world, :awl, List.filled_by(16, k => vec2(F32(k % 2) * 159, F32(k) * 10)))
  expect world.viewer.ration?.holes == 0 and world.sheet.holes.size == 11
  expect world.sheet.cells().count(here => here.is_under_hole) == 11
}

test "Crosswind has no water or holes at all" {
  var world = trial_world(:crosswind)
  for tool in [Tool.water, :awl] { press(edit world, tool, [vec2(20, 20), vec2(90, 90)]) }
  expect wet_cells(world) == 0 and world.sheet.holes.is_empty()
}

test "a drill that's planted just outside the start mark warms nothing, even if it's dragged in" {
  set_time_limit(120s)
  var world = trial_world(:crosswind)
  for k in 0..20 {
    world.touch(Touch { at: vec2(52.5 - F32(k) / 2, 116), tool: :drill, is_pressed: true })
    world.tick(Breeze {})
  }

  expect world.sheet.cells().all(here => here.heat == 0)
}

test "a drill that's planted on the rim of the start mark starts its fire inside it" {
  set_time_limit(5m)
  trial = each(Trial.all)
  var world = trial_world(trial)
  rim = trial.start().center() + direction(F32(Int(trial)) * 1.7) * 7.3
  for k in 0..120 {
    if world.sheet.cells().any(here => here.is_glowing()) { break }
    world.touch(Touch { at: rim + vec2(F32(k % 2) * 9, 0), tool: :drill, is_pressed: true })
    world.tick(Breeze {})
  }

  expect world.sheet.cells().any(here => here.is_glowing())
  for k, here in world.sheet.cells() {
    expect not here.is_glowing() or trial.start().holds(k % 160, k / 160)
  }
}
