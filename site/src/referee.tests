import shading { Vec2, vec2 }
import ./cell { cell_of }
import ./draft { Breeze }
import ./hand { Tool, Touch }
import ./inspector { Reading }
import ./ruling { Verdict }
import ./test_helpers/games { plain_verdict, winning_presses }
import ./test_helpers/worlds { press, run, trial_world }
import ./world { World }

fn verdict_of(referee: Referee) -> Verdict? { referee.ruling.items()[0].verdict }

fn set_paper(edit grid: Grid<Cell>, place: Int, fuel: i32, glow: i32 = 0) {
  here = cell_of(Reading {
    fuel,
    glow,
    kindling_point: 8000,
    oxygen: 0,
    heat: 0,
    water: 0,
    is_under_hole: false,
  })

  grid.cells.edit_items((edit cells) => { cells[place] = here })
}

// Takes one unit of paper from a cell, and leaves no glow.
fn singe(edit grid: Grid<Cell>, x: Int, y: Int) {
  set_paper(edit grid, y * side + x, grid.at(x, y).fuel - 1)
}

test "the ring has to burn a tick before any flower, and then the verdict and the score stand" {
  set_time_limit(5m)
  flower_tick = each(899, 900, 901)
  sheet = Sheet(side, side, 2)
  var referee = Referee(:firebreak, sheet), grid = sheet.grid

  // The top rows gain a cell of char in each tick, and the fire goes out in tick 950.
  for tick in 1..=960 {
    set_paper(edit grid, tick, 0)
    set_paper(edit grid, 0, 700, glow: if tick < 950 { 1 } else { 0 })
    if tick == 900 { singe(edit grid, 24, 40) }
    if tick == flower_tick { singe(edit grid, 88, 124) }
    referee.tick(grid, false)

    expected: Verdict = if flower_tick == 901 { :won(35) } else { :flower_burned }
    expect verdict_of(referee) == if tick < min(flower_tick, 900) { none } else { expected }
  }
}

test "one unit of paper burns a mark if its cell's middle is inside, and not otherwise" {
  set_time_limit(5m)
  sheet = Sheet(side, side, 4)
  k = each(0..7)
  mark = Trial.needles_eye.marks()[k]
  var burned = 0
  for y in Int(mark.y) - 9..Int(mark.y) + 9 {
    for x in Int(mark.x) - 9..Int(mark.x) + 9 {
      var referee = Referee(:needles_eye, sheet), grid = copy sheet.grid
      singe(edit grid, x, y)
      referee.tick(grid, false)
      is_inside = (vec2(F32(x), F32(y)) + 0.5 - mark.center()).length() < F32(mark.radius)
      for j, watch in referee.watches.items() { expect watch.has_burned == (j == k and is_inside) }
      if is_inside { burned += 1 }
    }
  }

  expect burned > 100
}

test "the fire is out in the first tick with char, no glow and no drilling" {
  (has_char, is_glowing, is_drilled) = (each(false, true), each(false, true), each(false, true))
  sheet = Sheet(side, side, 3)
  var referee = Referee(:stepping_stones, sheet), grid = sheet.grid
  set_paper(edit grid, side * side - 1, if has_char { 499 } else { 500 })
  if is_glowing { set_paper(edit grid, side * side - 2, 300, glow: 1) }
  singe(edit grid, 153, 7)
  singe(edit grid, 7, 64)
  referee.tick(grid, is_drilled)
  is_out = has_char and not is_glowing and not is_drilled
  expect verdict_of(referee) == if is_out { Verdict.fire_out } else { none }

  // A fire that's lit again is too late, though its rings are still counted.
  singe(edit grid, 80, 153)
  referee.tick(grid, true)
  expect (verdict_of(referee) == :fire_out) == is_out and verdict_of(referee) is not none
  expect referee.ruling.items()[0].rings_left == 0
}

// ## Whole games

fn verdict_in(world: World) -> Verdict? {
  verdict_of(world.referee else panic("a trial has a referee"))
}

// Lights the sheet as E does, and ticks until there's a verdict.
fn play_out(edit world: World, trial: Trial, breeze: Breeze) -> Verdict {
  laid: List<Cell> = world.sheet.cells()
  world.light(Vec2.zero())
  while world.time < 40 {
    world.tick(breeze)
    expect verdict_in(world)
      == plain_verdict(trial, laid, world.sheet.cells(), not world.attendant.is_done())
    if verdict_in(world) is some(verdict) { return verdict }
  }

  panic("there's no verdict")
}

test "each trial is lost if it's only lit, in just the tick that a plain judge says" {
  set_time_limit(10m)
  trial = each(Trial.all)
  var world = trial_world(trial)
  expect play_out(edit world, trial, trial.breeze())
    == if trial.flowers().is_empty() { Verdict.fire_out } else { :flower_burned }
}

test "each trial can be won, in just the tick and with just the score that a plain judge says" {
  set_time_limit(10m)
  trial = each(Trial.all)
  var world = trial_world(trial)
  for (tool, path) in winning_presses(trial) { press(edit world, tool, path) }

  // A locked draft takes no notice of this.
  expect play_out(edit world, trial, Breeze { strength: 0.55, angle: 2.36 }) is :won(_)
}

test "a drill that's held in the start mark puts off the loss, and one that's held elsewhere doesn't" {
  set_time_limit(5m)
  is_in_mark = each(true, false)
  var world = trial_world(:firebreak)
  world.light(Vec2.zero())
  while not world.attendant.is_done() { world.tick(Breeze {}) }
  for y in [28, 40, 52] {
    press(edit world, :water, [vec2(122, F32(y)), vec2(141, F32(y))])
  }

  at = if is_in_mark { vec2(140, 40) } else { vec2(40, 40) }
  world.touch(Touch { at, tool: :drill, is_pressed: true })
  run(edit world, 120, breeze: Breeze {})
  expect verdict_in(world) == if is_in_mark { none } else { Verdict.fire_out }
}
