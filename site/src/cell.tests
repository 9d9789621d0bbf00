import ./inspector { Reading }

pub fn cell_of(reading: Reading) -> Cell {
  Reading { fuel, kindling_point, oxygen, heat, water, glow, is_under_hole, stroke_share } = reading
  Cell { fuel, kindling_point, oxygen, heat, water, glow, is_under_hole, stroke_share }
}

fn hot_paper() -> Cell { Cell { fuel: 1000, kindling_point: 8000, heat: 30_000 } }

test "hot paper in fresh air burns 64 units, with an eighth of its oxygen" {
  var cell = hot_paper()
  cell.burn()
  expect (cell.glow, cell.fuel, cell.oxygen, cell.heat) == (64, 936, 57_344, 37_168)
}

fn units_lost(heat: Heat, oxygen: Oxygen) -> Int {
  var cell = Cell { fuel: 1000, kindling_point: 8000, heat, oxygen }
  cell.burn()
  1000 - cell.fuel
}

test units_lost {
  8000, 65_536   => 0
  8001, 65_536   => 1
  8255, 65_536   => 1
  8256, 65_536   => 2
  12_000, 65_536 => 16
  16_000, 65_536 => 32
  24_127, 65_536 => 63
  24_128, 65_536 => 64
  16_000, 32_768 => 16
  16_000, 128    => 1
}

test "a cell that's nearly burned away burns only what it has left" {
  var cell = Cell { ..hot_paper(), fuel: 10, glow: 64 }
  cell.burn()
  expect (cell.glow, cell.fuel) == (10, 0)
}

test "nothing burns if fuel, air or heat is missing" {
  var cell = each(
    Cell { ..hot_paper(), fuel: 0, glow: 5 },
    Cell { ..hot_paper(), oxygen: 127 },
    Cell { ..hot_paper(), heat: 8000 },
  )
  before = cell
  cell.burn()
  expect cell == Cell { ..before, glow: 0 }
}

test "a cell's own air burns about half of it, and then it goes out" {
  var cell = hot_paper()
  for _ in 0..200 { cell.burn() }
  expect (cell.fuel, cell.oxygen, cell.is_glowing()) == (488, 0, false)
}

test "paper that went out half burned is char, but paper that was only scorched can be lit again" {
  var char = Cell { ..hot_paper(), fuel: 499 }, scorched = Cell { ..hot_paper(), fuel: 500 }
  char.burn()
  scorched.burn()
  expect char.is_char() and char.fuel == 499
  expect scorched.is_glowing()
}

test "a cell cools all the way" {
  var cell = hot_paper()
  for _ in 0..400 { cell.cool() }
  expect cell.heat == 0
}

test "oxygen flows toward stale air, and heat toward cold paper" {
  fresh_and_cold = Cell(1000, 8000)
  var cell = Cell { ..hot_paper(), oxygen: 0, heat: 24_000 }
  cell.trade(fresh_and_cold, none, 0)
  expect (cell.oxygen, cell.heat) == (20_480, 23_000)
}

test "a draft brings fresh air in at the upwind edge, and not at the downwind one" {
  stale = Cell { ..hot_paper(), oxygen: 0 }
  var upwind = copy stale, downwind = copy stale
  upwind.trade(none, stale, 64)
  downwind.trade(none, stale, -64)
  expect (upwind.oxygen, downwind.oxygen) == (1024, 0)
}

test "heat boils water away, and soaked paper dries by itself in 60,000 steps" {
  var hot = Cell { ..hot_paper(), water: 5000 }, cold = Cell(1000, 8000)
  hot.evaporate()
  expect (hot.heat, hot.water) == (2000, 1499)

  cold.soak(most_water, :permanent)
  for _ in 1..60_000 { cold.evaporate() }
  expect cold.water == 1
}

test "an air hole freshens its own cell, until it's plugged" {
  var cell = Cell { ..hot_paper(), oxygen: 0 }
  cell.open_hole(:permanent)
  cell.breathe()
  expect cell.oxygen == 32_768
  cell.plug_hole()
  cell.breathe()
  expect cell.oxygen == 32_768
}

test "in a sealed pair, what one cell loses the other gains" (left: Cell, right: Cell) {
  var new_left = copy left, new_right = copy right
  new_left.trade(none, right, 0)
  new_right.trade(left, none, 0)
  expect new_left.heat + new_right.heat == left.heat + right.heat
  expect new_left.oxygen + new_right.oxygen == left.oxygen + right.oxygen
}

type Wetting = by_latest(u16) | by_another(u16) | dry(steps: u8)

test "taking back leaves the water of a cell that the latest stroke never wetted" (
  wettings: List<Wetting>,
) {
  var cell = Cell(1000, 8000), spared = Cell(1000, 8000)
  for wetting in wettings {
    match wetting {
      :by_latest(water) => cell.soak(water, :can_be_taken_back)
      :by_another(water) => {
        cell.soak(water, :permanent)
        spared.soak(water, :permanent)
      }
      :dry(steps) => for _ in 0..steps {
        cell.evaporate()
        spared.evaporate()
      }
    }
  }

  cell.take_back()
  expect cell == spared
}
