// The bookkeeping behind the proof that a sealed sheet neither makes nor loses oxygen. None of this
// is ever run.
import graphics { Grid }
import ./cell { Cell, oxygen_flow, oxygen_per_unit }

pub spec fn cells_of(grid: Grid<Cell>) -> [Cell] { grid.cells.items() }

// The oxygen that a cell would have left if all of its paper burned, which may be below zero.
// Burning doesn't change it.
pub spec fn surplus(here: Cell) -> Int { here.oxygen - here.fuel * oxygen_per_unit }

// The oxygen that the cell at index `k` passes to the one on its right, in still air.
pub spec fn passed_right(grid: Grid<Cell>, k: Int) -> Int {
  if k < 0 or k % grid.width == grid.width - 1 { return 0 }
  oxygen_flow(cells_of(grid).get(k), cells_of(grid).get(k + 1), 0)
}

// The same, to the one below it.
pub spec fn passed_down(grid: Grid<Cell>, k: Int) -> Int {
  oxygen_flow(cells_of(grid).get(k), cells_of(grid).get(k + grid.width), 0)
}

// If each cell only passes some amount on to the one that's `stride` places later, and nothing
// passes either end of the list, the total stays the same.
pub proof fn trades_cancel(was: [Cell], now: [Cell], stride: Int, passed_on: fn(Int) -> Int) {
  require stride > 0 and now.size == was.size
  require every k in -stride..0 { passed_on(k) == 0 }
  require every k in was.size - stride..was.size { passed_on(k) == 0 }
  require every k in 0..was.size {
    surplus(now[k]) == surplus(was[k]) + passed_on(k - stride) - passed_on(k)
  }

  claim now.sum(surplus) == was.sum(surplus)

  running_total(was, now, stride, passed_on, was.size)
  nothing_passed(passed_on, was.size, stride)
}

// What the `count` cells before `end` pass on.
spec fn passed_before(passed_on: fn(Int) -> Int, end: Int, count: Int) -> Int {
  decreases count

  if count <= 0 {
    0
  } else {
    passed_on(end - 1) + passed_before(passed_on, end - 1, count - 1)
  }
}

proof fn nothing_passed(passed_on: fn(Int) -> Int, end: Int, count: Int) {
  require every k in end - count..end { passed_on(k) == 0 }
  decreases count
  claim passed_before(passed_on, end, count) == 0

  if count > 0 { nothing_passed(passed_on, end - 1, count - 1) }
}

proof fn window_slides(passed_on: fn(Int) -> Int, end: Int, count: Int) {
  require count >= 0
  decreases count
  claim passed_before(passed_on, end + 1, count)
    == passed_before(passed_on, end, count) + passed_on(end) - passed_on(end - count)

  if count > 0 { window_slides(passed_on, end - 1, count - 1) }
}

// The cells before `end` have only lost what the last few of them passed on.
proof fn running_total(was: [Cell], now: [Cell], stride: Int, passed_on: fn(Int) -> Int, end: Int) {
  require stride > 0 and 0 <= end <= was.size and now.size == was.size
  require every k in -stride..0 { passed_on(k) == 0 }
  require every k in 0..was.size {
    surplus(now[k]) == surplus(was[k]) + passed_on(k - stride) - passed_on(k)
  }

  decreases end
  claim now[..end].sum(surplus) == was[..end].sum(surplus) - passed_before(passed_on, end, stride)

  if end > 0 {
    running_total(was, now, stride, passed_on, end - 1)
    window_slides(passed_on, end - 1, stride)
  }
}
