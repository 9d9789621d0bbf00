// What each pass of a step has to do to one cell, given its two neighbors. The claims about the
// passes and the sheet are written in these terms. None of this is ever run.
import graphics { Grid }
import ./cell { Cell, Wind, fresh_air, oxygen_flow, oxygen_per_unit }

pub spec fn cells_of(grid: Grid<Cell>) -> [Cell] { grid.cells.items() }

pub spec fn has_no_holes(grid: Grid<Cell>) -> Bool {
  every here in cells_of(grid) { not here.is_under_hole }
}

// A cell between its two neighbors in a row or a column. A neighbor is none at the sheet's edge.
pub spec data Trio { before: Cell?, here: Cell, after: Cell? }

pub spec fn in_row(grid: Grid<Cell>, k: Int) -> Trio {
  require 0 <= k < cells_of(grid).size

  Trio {
    before: if k % grid.width == 0 { none } else { cells_of(grid).get(k - 1) },
    here: cells_of(grid)[k],
    after: if k % grid.width == grid.width - 1 { none } else { cells_of(grid).get(k + 1) },
  }
}

pub spec fn in_column(grid: Grid<Cell>, k: Int) -> Trio {
  require 0 <= k < cells_of(grid).size

  Trio {
    before: cells_of(grid).get(k - grid.width),
    here: cells_of(grid)[k],
    after: cells_of(grid).get(k + grid.width),
  }
}

// ## Oxygen

// What the draft brings a cell from outside the sheet. Fresh air comes in at the upwind edge, and
// the cell's own air goes out at the downwind one. This doesn't call `oxygen_flow`, which it
// checks.
pub spec fn Trio.blown_in(self, wind: Wind) -> Int {
  (upwind, downwind) = if wind > 0 { (@before, @after) } else { (@after, @before) }
  entering = if upwind is none { fresh_air * wind.abs() / 4096 } else { 0 }
  leaving = if downwind is none { @here.oxygen * wind.abs() / 4096 } else { 0 }
  entering - leaving
}

pub spec fn Trio.oxygen_after_trade(self, wind: Wind) -> Int {
  @here.oxygen + oxygen_flow(@before, @here, wind) - oxygen_flow(@here, @after, wind)
}

// A hole makes up half of the oxygen that's missing once its cell has traded.
pub spec fn Trio.let_in_by_hole(self, wind: Wind) -> Int {
  if @here.is_under_hole { (fresh_air - @oxygen_after_trade(wind) + 1) / 2 } else { 0 }
}

pub spec fn Trio.oxygen_to_burn(self, wind: Wind) -> Int {
  @oxygen_after_trade(wind) + @let_in_by_hole(wind)
}

// ## The passes

// In the first pass, a cell only trades.
pub spec fn Trio.trades_into(self, now: Cell, wind: Wind) -> Bool {
  now.has_same_paper_as(@here)
    and now.is_under_hole == @here.is_under_hole
    and now.oxygen == @oxygen_after_trade(wind)
}

// In the second, it trades and then burns.
pub spec fn Trio.burns_into(self, now: Cell, wind: Wind) -> Bool {
  now.fuel == @here.fuel - now.glow
    and now.is_under_hole == @here.is_under_hole
    and now.oxygen == @oxygen_to_burn(wind) - now.glow * oxygen_per_unit
    and (now.water == 0 or not now.is_glowing())
    and (now.is_char() or not @here.is_char())
}
