// What each pass of a step has to do to one cell, given its two neighbors. The claims about the
// passes and the sheet are written in these terms. None of this is ever run.
import graphics { Grid }
import ./cell {
  Cell, Wind, fresh_air, heat_flow, heat_to_boil, heat_per_unit, oxygen_flow, oxygen_per_unit,
}

pub spec fn cells_of(grid: Grid<Cell>) -> [Cell] { grid.cells.items() }

pub spec fn has_no_holes(grid: Grid<Cell>) -> Bool {
  every here in cells_of(grid) { not here.is_under_hole }
}

// Whether no cell is hot enough to light any paper.
pub spec fn is_cold(grid: Grid<Cell>) -> Bool {
  every here in cells_of(grid) { here.heat <= cell.lowest_kindling_point }
}

// A cell between its two neighbors in a row or a column. A neighbor is none at the sheet's edge.
pub spec data Trio { before: Cell?, here: Cell, after: Cell? }

pub spec fn in_row(grid: Grid<Cell>, k: Int) -> Trio {
  require 0 <= k < cells_of(grid).size

  Trio {
    before: if k % grid.width == 0 { none } else { cells_of(grid).get(k - 1) },
    here: cells_of(grid)[k],
    after: if k % grid.width == grid.width - 1 { none } else { cells_of(grid).get(k + 1) },
  }
}

pub spec fn in_column(grid: Grid<Cell>, k: Int) -> Trio {
  require 0 <= k < cells_of(grid).size

  Trio {
    before: cells_of(grid).get(k - grid.width),
    here: cells_of(grid)[k],
    after: cells_of(grid).get(k + grid.width),
  }
}

// ## Oxygen

// What the draft brings a cell from outside the sheet. Fresh air comes in at the upwind edge, and
// the cell's own air goes out at the downwind one. This doesn't call `oxygen_flow`, which it
// checks.
pub spec fn Trio.blown_in(self, wind: Wind) -> Int {
  (upwind, downwind) = if wind > 0 { (@before, @after) } else { (@after, @before) }
  entering = if upwind is none { fresh_air * wind.abs() / 4096 } else { 0 }
  leaving = if downwind is none { @here.oxygen * wind.abs() / 4096 } else { 0 }
  entering - leaving
}

pub spec fn Trio.oxygen_after_trade(self, wind: Wind) -> Int {
  @here.oxygen + oxygen_flow(@before, @here, wind) - oxygen_flow(@here, @after, wind)
}

// A hole makes up half of the oxygen that's missing once its cell has traded.
pub spec fn Trio.let_in_by_hole(self, wind: Wind) -> Int {
  if @here.is_under_hole { (fresh_air - @oxygen_after_trade(wind) + 1) / 2 } else { 0 }
}

pub spec fn Trio.oxygen_to_burn(self, wind: Wind) -> Int {
  @oxygen_after_trade(wind) + @let_in_by_hole(wind)
}

// ## Heat

pub spec fn Trio.heat_after_trade(self) -> Int {
  @here.heat + heat_flow(@before, @here) - heat_flow(@here, @after)
}

// Whether a cell has fuel, air and enough heat together once it has traded, and isn't char. It has
// to boil all of its water away, and still be hotter than its kindling point.
pub spec fn Trio.can_burn(self, wind: Wind) -> Bool {
  @here.fuel > 0
    and not @here.is_char()
    and @oxygen_to_burn(wind) >= oxygen_per_unit
    and @heat_after_trade() - @here.water * heat_to_boil > @here.kindling_point
}

// ## The passes

// In the first pass, a cell only trades.
pub spec fn Trio.trades_into(self, now: Cell, wind: Wind) -> Bool {
  now.has_same_paper_as(@here)
    and now.is_under_hole == @here.is_under_hole
    and now.water == @here.water
    and now.stroke_share == @here.stroke_share
    and now.oxygen == @oxygen_after_trade(wind)
    and now.heat == @heat_after_trade()
}

// In the second, it trades and then burns.
pub spec fn Trio.burns_into(self, now: Cell, wind: Wind) -> Bool {
  now.is_glowing() == @can_burn(wind)
    and now.fuel == @here.fuel - now.glow
    and now.kindling_point == @here.kindling_point
    and now.heat <= @heat_after_trade() + now.glow * heat_per_unit
    and now.is_under_hole == @here.is_under_hole
    and now.oxygen == @oxygen_to_burn(wind) - now.glow * oxygen_per_unit
    and (now.water == 0 or not now.is_glowing())
    and (now.is_char() or not @here.is_char())
    and now.has_no_new_share(@here)
}

// A trade leaves no cell hotter than the hottest of its trio, so a cold sheet stays cold.
pub proof fn rows_stay_cold(was: Grid<Cell>, now: Grid<Cell>, wind: Wind) {
  require cells_of(now).size == cells_of(was).size
  require every k, here in cells_of(now) { in_row(was, k).trades_into(here, wind) }
  claim if is_cold(was) { is_cold(now) }
}

pub proof fn columns_stay_cold(was: Grid<Cell>, now: Grid<Cell>, wind: Wind) {
  require cells_of(now).size == cells_of(was).size
  require every k, here in cells_of(now) { in_column(was, k).burns_into(here, wind) }
  claim if is_cold(was) {
    is_cold(now) and every here in cells_of(now) { not here.is_glowing() }
  }
}
