// Taking back a stroke, in a World on the CPU. The button and the key are tested in page_tests/.
import shading { Vec2, vec2 }
import ./draft { Breeze, Draft }
import ./hand { Tool, Touch }
import ./sheet { Sheet }
import ./study { Study }
import ./test_helpers/worlds { press, run, study_world, trial_world }
import ./world { World }

// Each cell's water and hole, and the holes that are drawn.
fn water_and_holes(sheet: Sheet) -> (List<(Int, Bool)>, List<Vec2>) {
  (sheet.cells().map(here => (Int(here.water), here.is_under_hole)), sheet.holes)
}

fn heat_and_air(world: World) -> List<(Int, Int)> {
  world.sheet.cells().map(here => (Int(here.heat), Int(here.oxygen)))
}

fn supplies(world: World) -> (Int, Int)? {
  ration = try world.viewer.ration
  (Int(ration.drops), Int(ration.holes))
}

test "a crossing stroke goes, and leaves each cell what the first alone would have by now" {
  set_time_limit(120s)
  var world = study_world(:blank), spared = study_world(:blank)
  press(edit world, :water, [vec2(5, 27), vec2(50, 27)])
  press(edit spared, :water, [vec2(5, 27), vec2(50, 27)])
  run(edit world, 600)
  press(edit world, :water, [vec2(27, 5), vec2(27, 30), vec2(27, 50)])
  run(edit world, 600)
  run(edit spared, 1200)
  expect world.sheet.grid.at(27, 27).water == 57_600

  expect world.take_back()
  expect water_and_holes(world.sheet) == water_and_holes(spared.sheet)
    and world.sheet.grid.at(27, 27).water == 55_200
}

test "what a prepared sheet paints or pricks stays, even if it does so over the latest stroke" {
  set_time_limit(5m)
  (study, tool) =
    each((Study.maze, Tool.water), (Study.islands, Tool.water), (Study.spiral, Tool.awl))
  room = vec2(300, 100)
  var world = study_world(study, room: room), spared = study_world(study, room: room)
  expect not world.take_back()

  // These are far from the fire, which they would change, and the hole is out of the spiral's way.
  path = if tool == :awl { [vec2(0, 0), vec2(1, 0)] } else { [vec2(15, 10), vec2(45, 30)] }
  press(edit world, tool, path)
  run(edit world, 500)
  run(edit spared, 500)
  expect water_and_holes(world.sheet) != water_and_holes(spared.sheet)
  expect world.take_back() and water_and_holes(world.sheet) == water_and_holes(spared.sheet)
}

test "water that's off the paper, or wets only what's wetter, isn't the latest stroke on a study" {
  var world = study_world(:blank)
  press(edit world, :water, [vec2(-30, 20), vec2(-30, 40)])
  expect world.stroke_status == :unmade

  press(edit world, :water, [vec2(0, 5), vec2(0, 50)])
  run(edit world, 1)
  press(edit world, :water, [each(vec2(-30, 27), vec2(-6, 27))])
  expect world.take_back() and world.sheet.cells().all(here => here.water == 0)

  // The brush reaches the paper from here.
  press(edit world, :water, [vec2(-6, 27)])
  expect world.stroke_status == :lifted
}

test "water that's off the paper is the latest stroke on a trial, since it costs a drop" {
  var world = trial_world(:firebreak)
  for at in [vec2(20, 20), vec2(-50, 20)] { press(edit world, :water, [at]) }
  expect world.take_back() and supplies(world) == (7, 0) and world.sheet.grid.at(20, 20).water > 0
}

test "changing the tool in the middle of a press begins a new stroke" {
  var world = trial_world(:needles_eye)
  world.touch(Touch { at: vec2(20, 20), tool: :water, is_pressed: true })
  press(edit world, :awl, [vec2(20, 20)])
  expect world.take_back() and supplies(world) == (1, 4)
  expect world.sheet.holes.is_empty() and world.sheet.grid.at(20, 20).water > 0
}

test "nothing is taken back while any tool is pressed" {
  var world = trial_world(:needles_eye)
  press(edit world, :water, [vec2(20, 20)])
  world.touch(Touch { at: vec2(-20, 90), tool: each(Tool.all), is_pressed: true })
  before = (water_and_holes(world.sheet), supplies(world))
  expect not world.take_back() and (water_and_holes(world.sheet), supplies(world)) == before
}

test "the holes that have led a trial's fire can't be had again, but a study's can be plugged" {
  set_time_limit(5m)
  is_trial = each(true, false)
  var world = if is_trial {
    trial_world(:stepping_stones)
  } else {
    study_world(:blank, room: vec2(288, 288))
  }

  press(edit world, :awl, [vec2(88, 72), vec2(158, 2)])
  world.light(vec2(0.5, 0.5))
  run(edit world, 120)
  expect world.sheet.holes.size == 12

  expect world.take_back() == not is_trial
  expect world.sheet.holes.size == if is_trial { 12 } else { 0 }
  if not is_trial { return }
  expect world.stroke_status == :used and supplies(world) == (0, 0)
}

// The other world is lit in the same way, and never has the stroke.
test "a trial's stroke can be taken back just until it has made a difference to the fire" {
  set_time_limit(10m)
  (tool, at) =
    each((Tool.water, vec2(38, 122)), (Tool.awl, vec2(38, 122)), (Tool.water, vec2(24, 136)))
  var world = trial_world(:needles_eye), spared = trial_world(:needles_eye)
  world.light(vec2(0, 0))
  spared.light(vec2(0, 0))
  press(edit world, tool, [at])
  while heat_and_air(world) == heat_and_air(spared) {
    expect world.time < 10 and world.take_back()
    expect world.sheet.cells() == spared.sheet.cells() and supplies(world) == (2, 4)
    press(edit world, tool, [at])
    run(edit world, 1)
    run(edit spared, 1)
  }

  before = (water_and_holes(world.sheet), supplies(world))
  expect not world.take_back() and (water_and_holes(world.sheet), supplies(world)) == before

  // A slip that's far from the fire can still be taken back.
  press(edit world, :water, [vec2(140, 20)])
  run(edit world, 1)
  expect world.take_back() and supplies(world) == before.1
}

// Strokes run between a few places near a corner, so they often overlap, repeat or miss the paper.
type Place = far_off | just_off | corner | beside_corner | inland

table Place.at(self) -> Vec2 {
  :far_off       => vec2(-30, 4)
  :just_off      => vec2(-6, 4)
  :corner        => vec2(2, 4)
  :beside_corner => vec2(5, 5)
  :inland        => vec2(19, 14)
}

type Deed = water(Place, Place) | awl(Place, Place) | cloth(Place) | pause | take_back

type Deeds = List<Deed> where it.size <= 10

// The model keeps a whole copy of the sheet from before the latest stroke, and steps it too.
test "taking back agrees with a plain model, on a study and on a trial" (deeds: Deeds) {
  set_time_limit(5m)
  var world = if each("study", "trial") == "study" {
    study_world(:blank)
  } else {
    trial_world(:needles_eye)
  }

  var earlier: (Sheet, (Int, Int)?)? = none
  for deed in deeds + [Deed.take_back] {
    (sheet, had) = (copy world.sheet, supplies(world))
    match deed {
      :water(from, to) => press(edit world, :water, [from.at(), to.at()])
      :awl(from, to) => press(edit world, :awl, [from.at(), to.at()])
      :cloth(place) => {
        press(edit world, :cloth, [place.at()])
        earlier = none
      }
      :pause => {
        run(edit world, 1)
        if edit earlier is some(it) {
          for _ in 0..4 { it.0.step(Draft.of(world.breeze)) }
        }
      }
      :take_back => {
        expect world.take_back() == (earlier is not none)
        (wanted, left) = earlier.take() else (sheet, had)
        expect water_and_holes(world.sheet) == water_and_holes(wanted) and supplies(world) == left
      }
    }

    is_changed = water_and_holes(world.sheet) != water_and_holes(sheet) or supplies(world) != had
    if deed is :water(_, _) | :awl(_, _) and is_changed { earlier = (copy sheet, copy had) }
  }
}
