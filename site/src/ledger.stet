// The bookkeeping behind the proof that the sheet's oxygen changes only by what burns, what crosses
// its edges and what its holes let in. None of this is ever run.
import graphics { Grid }
import ./cell { Cell, Wind, oxygen_flow, oxygen_per_unit }
import ./trio { cells_of, has_no_holes, in_column, in_row }

// The oxygen that a cell would have left if all of its paper burned, which may be below zero.
// Burning doesn't change it.
pub spec fn surplus(here: Cell) -> Int { here.oxygen - here.fuel * oxygen_per_unit }

// A running total, which has no limit.
pub spec data Total { oxygen: Int }

// What crosses the left and right edges.
pub spec fn gained_along_rows(grid: Grid<Cell>, wind: Wind) -> Int {
  total(k => gained_in_row(grid, k, wind), cells_of(grid).size)
}

// What crosses the top and bottom edges, and what the holes let in.
pub spec fn gained_along_columns(grid: Grid<Cell>, wind: Wind) -> Int {
  total(k => gained_in_column(grid, k, wind), cells_of(grid).size)
}

spec fn gained_in_row(grid: Grid<Cell>, k: Int, wind: Wind) -> Int {
  if 0 <= k < cells_of(grid).size { in_row(grid, k).blown_in(wind) } else { 0 }
}

spec fn gained_in_column(grid: Grid<Cell>, k: Int, wind: Wind) -> Int {
  if not (0 <= k < cells_of(grid).size) { return 0 }
  in_column(grid, k).blown_in(wind) + in_column(grid, k).let_in_by_hole(wind)
}

spec fn total(amount: fn(Int) -> Int, count: Int) -> Int { range_list(0, count).sum(amount) }

// ## Why the trades inside the sheet cancel

pub proof fn rows_balance(grid: Grid<Cell>, now: [Cell], wind: Wind) {
  require now.size == cells_of(grid).size
  require every k, here in now { in_row(grid, k).trades_into(here, wind) }

  claim now.sum(surplus) == cells_of(grid).sum(surplus) + gained_along_rows(grid, wind)
  claim if wind == 0 { gained_along_rows(grid, wind) == 0 }

  trades_cancel(
    cells_of(grid),
    now,
    1,
    k => passed_right(grid, k, wind),
    k => gained_in_row(grid, k, wind),
  )
}

pub proof fn columns_balance(grid: Grid<Cell>, now: [Cell], wind: Wind) {
  require now.size == cells_of(grid).size
  require every k, here in now { in_column(grid, k).burns_into(here, wind) }

  claim now.sum(surplus) == cells_of(grid).sum(surplus) + gained_along_columns(grid, wind)
  claim if wind == 0 and has_no_holes(grid) { gained_along_columns(grid, wind) == 0 }

  trades_cancel(
    cells_of(grid),
    now,
    grid.width,
    k => passed_down(grid, k, wind),
    k => gained_in_column(grid, k, wind),
  )
}

// The oxygen that the cell at index `k` passes to the one on its right, if there is one.
spec fn passed_right(grid: Grid<Cell>, k: Int, wind: Wind) -> Int {
  if k % grid.width == grid.width - 1 { 0 } else { passed_to(grid, k, k + 1, wind) }
}

// The same, to the one below it.
spec fn passed_down(grid: Grid<Cell>, k: Int, wind: Wind) -> Int {
  passed_to(grid, k, k + grid.width, wind)
}

spec fn passed_to(grid: Grid<Cell>, from: Int, to: Int, wind: Wind) -> Int {
  (some(a), some(b)) = (cells_of(grid).get(from), cells_of(grid).get(to)) else return 0
  oxygen_flow(a, b, wind)
}

// If each cell passes some amount on to the one that's `stride` places later, and nothing passes
// either end of the list, the total changes only by what the cells have `gained` from outside.
proof fn trades_cancel(
  was: [Cell],
  now: [Cell],
  stride: Int,
  passed_on: fn(Int) -> Int,
  gained: fn(Int) -> Int,
) {
  require stride > 0 and now.size == was.size
  require every k in -stride..0 { passed_on(k) == 0 }
  require every k in was.size - stride..was.size { passed_on(k) == 0 }
  require every k in 0..was.size {
    surplus(now[k]) == surplus(was[k]) + passed_on(k - stride) - passed_on(k) + gained(k)
  }

  claim now.sum(surplus) == was.sum(surplus) + total(gained, was.size)

  running_total(was, now, stride, passed_on, gained, was.size)
  nothing_passed(passed_on, was.size, stride)
}

// What the `count` cells before `end` pass on.
spec fn passed_before(passed_on: fn(Int) -> Int, end: Int, count: Int) -> Int {
  decreases count

  if count <= 0 {
    0
  } else {
    passed_on(end - 1) + passed_before(passed_on, end - 1, count - 1)
  }
}

proof fn nothing_passed(passed_on: fn(Int) -> Int, end: Int, count: Int) {
  require every k in end - count..end { passed_on(k) == 0 }
  decreases count
  claim passed_before(passed_on, end, count) == 0

  if count > 0 { nothing_passed(passed_on, end - 1, count - 1) }
}

proof fn window_slides(passed_on: fn(Int) -> Int, end: Int, count: Int) {
  require count >= 0
  decreases count
  claim passed_before(passed_on, end + 1, count)
    == passed_before(passed_on, end, count) + passed_on(end) - passed_on(end - count)

  if count > 0 { window_slides(passed_on, end - 1, count - 1) }
}

// The cells before `end` have what they gained, less what the last few of them passed on.
proof fn running_total(
  was: [Cell],
  now: [Cell],
  stride: Int,
  passed_on: fn(Int) -> Int,
  gained: fn(Int) -> Int,
  end: Int,
) {
  require stride > 0 and 0 <= end <= was.size and now.size == was.size
  require every k in -stride..0 { passed_on(k) == 0 }
  require every k in 0..was.size {
    surplus(now[k]) == surplus(was[k]) + passed_on(k - stride) - passed_on(k) + gained(k)
  }

  decreases end
  claim now[..end].sum(surplus)
    == was[..end].sum(surplus) + total(gained, end) - passed_before(passed_on, end, stride)

  if end > 0 {
    running_total(was, now, stride, passed_on, gained, end - 1)
    window_slides(passed_on, end - 1, stride)
  }
}
