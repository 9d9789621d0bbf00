// The two passes that make up a step. Each runs on the GPU, and fills `next` from `grid`.
must only panic explicitly

import graphics { Grid }
import ./cell { Cell, Wind }
import ./trio { cells_of, in_column, in_row }

pub fn trade_along_rows(edit next: Grid<Cell>, grid: Grid<Cell>, wind: Wind) {
  proved require next.width == grid.width and next.height == grid.height
  claim next.width == grid.width and next.height == grid.height
  claim every k, now in cells_of(next) { in_row(grid, k).trades_into(now, wind) }

  next.update((x, y, edit here) => {
    here = grid.at(x, y)
    here.trade(neighbor(grid, x - 1, y), neighbor(grid, x + 1, y), wind)
  })
}

// Burning shares this pass, since each pass has to read and write the whole sheet.
pub fn trade_along_columns_and_burn(edit next: Grid<Cell>, grid: Grid<Cell>, wind: Wind) {
  proved require next.width == grid.width and next.height == grid.height
  claim next.width == grid.width and next.height == grid.height
  claim every k, now in cells_of(next) { in_column(grid, k).burns_into(now, wind) }

  next.update((x, y, edit here) => {
    here = grid.at(x, y)
    here.trade(neighbor(grid, x, y - 1), neighbor(grid, x, y + 1), wind)
    here.breathe()
    here.evaporate()
    here.burn()
    here.cool()
  })
}

fn neighbor(grid: Grid<Cell>, x: Int, y: Int) -> Cell? {
  if 0 <= x < grid.width and 0 <= y < grid.height { grid.at(x, y) } else { none }
}
