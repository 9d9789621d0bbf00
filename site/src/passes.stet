// The two passes that make up a step. Each runs on the GPU, and fills `next` from `grid`.
must only panic explicitly

import graphics { Grid }
import ./cell { Cell, Wind }
import ./ledger { cells_of, surplus }

pub spec fn has_no_holes(grid: Grid<Cell>) -> Bool {
  every here in cells_of(grid) { not here.is_under_hole }
}

pub fn trade_along_rows(edit next: Grid<Cell>, grid: Grid<Cell>, wind: Wind) {
  proved require next.width == grid.width and next.height == grid.height
  claim next.width == grid.width and next.height == grid.height
  claim every k, now in cells_of(next) { now.has_same_paper_as(cells_of(grid)[k]) }
  claim if has_no_holes(grid) { has_no_holes(next) }
  claim if wind == 0 { cells_of(next).sum(surplus) == cells_of(grid).sum(surplus) }

  next.update((x, y, edit here) => {
    here = grid.at(x, y)
    here.trade(neighbor(grid, x - 1, y), neighbor(grid, x + 1, y), wind)
  })

  proof if wind == 0 {
    ledger.trades_cancel(cells_of(grid), cells_of(next), 1, k => ledger.passed_right(grid, k))
  }
}

// Burning shares this pass, since each pass has to read and write the whole sheet.
pub fn trade_along_columns_and_burn(edit next: Grid<Cell>, grid: Grid<Cell>, wind: Wind) {
  proved require next.width == grid.width and next.height == grid.height
  claim next.width == grid.width and next.height == grid.height
  claim every k, now in cells_of(next) { now.fuel == cells_of(grid)[k].fuel - now.glow }
  claim every k, now in cells_of(next) {
    if cells_of(grid)[k].is_char() { now.is_char() }
  }

  claim every now in cells_of(next) { now.water == 0 or not now.is_glowing() }
  claim if wind == 0 and has_no_holes(grid) {
    cells_of(next).sum(surplus) == cells_of(grid).sum(surplus)
  }

  next.update((x, y, edit here) => {
    here = grid.at(x, y)
    here.trade(neighbor(grid, x, y - 1), neighbor(grid, x, y + 1), wind)
    here.breathe()
    here.evaporate()
    here.burn()
    here.cool()
  })

  proof if wind == 0 and has_no_holes(grid) {
    ledger.trades_cancel(
      cells_of(grid),
      cells_of(next),
      grid.width,
      k => ledger.passed_down(grid, k),
    )
  }
}

fn neighbor(grid: Grid<Cell>, x: Int, y: Int) -> Cell? {
  if 0 <= x < grid.width and 0 <= y < grid.height { grid.at(x, y) } else { none }
}
