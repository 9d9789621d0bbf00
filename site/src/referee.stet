// Watches a trial's sheet. It works on the GPU, where the cells are, so that it sees every tick
// however late the page hears from it.
must only panic explicitly

import gpu
import graphics { Grid }
import ./cell { Cell }
import ./mark { Mark }
import ./ruling { CellCount, Ruling, Survey, Verdict }
import ./sheet { Sheet }
import ./trial { Trial, side }

pub data Watch { mark: Mark, has_burned: Bool = false }

type RowCount = i32 where 0 <= it <= side

data Row { char: RowCount = 0, is_glowing: Bool = false }

// `as_laid` is the sheet before any of it burned, and `ruling` has just one item.
pub type Referee {
  pub readonly watches: gpu.Buffer<Watch>,
  pub readonly ruling: gpu.Buffer<Ruling>,
  as_laid: Grid<Cell>,
  rows: Grid<Row>,
}
  claim @ruling.size == 1
  claim every method { old @verdict() is none or @verdict() == old @verdict() }

  // It goes on watching the same marks, on the same paper.
  claim every method {
    identical(@as_laid, old @as_laid)
      and @watches.size == old @watches.size
      and every k, was in old @watches.items() { @watches.items()[k].mark == was.mark }
  }

pub fn Referee.new(trial: Trial, sheet: Sheet) -> Referee {
  claim result.verdict() is none and identical(result.as_laid, sheet.grid)
  claim result.watches.size == trial.marks().size
  claim every k, mark in trial.marks() { result.watches.items()[k].mark == mark }

  Referee {
    watches: gpu.Buffer.of(trial.marks().map(mark => Watch { mark })),
    ruling: gpu.Buffer.of([Ruling(trial.rings().size)]),
    as_laid: sheet.grid,
    rows: Grid.filled(1, side, Row {}),
  }
}

pub fn Referee.tick(edit self, grid: Grid<Cell>, is_drilled: Bool) {
  claim every watch in @watches.items() {
    watch.has_burned == is_singed(watch.mark, grid, @as_laid)
  }

  claim if old @verdict() is none {
    (@verdict() is some(:won(_)))
        == (@sees_every_ring_burned(grid) and not @sees_flower_burned(grid))
      and (@verdict() == :flower_burned) == @sees_flower_burned(grid)
  }

  @watches.each((_, edit watch) => { watch.has_burned = has_burned(watch.mark, grid, @as_laid) })
  @rows.update((_, y, edit row) => { row = row_of(grid, y) })
  @ruling.each((_, edit ruling) => ruling.judge(survey(@watches.items(), @rows, is_drilled)))
}

// This goes by the fuel, since paper can glow and go out again within a tick.
fn has_burned(mark: Mark, grid: Grid<Cell>, as_laid: Grid<Cell>) -> Bool {
  claim result == is_singed(mark, grid, as_laid)

  (left, top) = (Int(mark.x) - mark.radius, Int(mark.y) - mark.radius)
  (right, bottom) = (Int(mark.x) + mark.radius, Int(mark.y) + mark.radius)
  for y in top..bottom {
    invariant every column: Int, row: Int {
      row >= y or not is_singed_at(column, row, mark, grid, as_laid)
    }

    for x in left..right {
      invariant every column: Int {
        column >= x or not is_singed_at(column, y, mark, grid, as_laid)
      }

      if mark.holds(x, y) and grid.at(x, y).fuel < as_laid.at(x, y).fuel { return true }
    }
  }

  false
}

fn row_of(grid: Grid<Cell>, y: Int) -> Row {
  var row = Row {}
  for x in 0..side {
    if grid.at(x, y).is_char() { row.char += 1 }
    if grid.at(x, y).is_glowing() { row.is_glowing = true }
  }

  row
}

fn survey(watches: [Watch], rows: Grid<Row>, is_drilled: Bool) -> Survey {
  claim (result.rings_left == 0)
    == every watch in watches { watch.mark.kind != :ring or watch.has_burned }
  claim result.has_flower_burned
    == any watch in watches { watch.mark.kind == :flower and watch.has_burned }

  var char: CellCount = 0, is_glowing = false
  for y in 0..side {
    char += rows.at(0, y).char
    if rows.at(0, y).is_glowing { is_glowing = true }
  }

  Survey {
    rings_left: watches.count(watch => watch.mark.kind == :ring and not watch.has_burned),
    has_flower_burned: watches.any(watch => watch.mark.kind == :flower and watch.has_burned),
    char,
    is_glowing,
    is_drilled,
  }
}

// ## What the claims speak of

pub spec fn Referee.verdict(self) -> Verdict? { @ruling.items()[0].verdict }

// Whether any paper inside the mark has burned, however little.
spec fn is_singed(mark: Mark, grid: Grid<Cell>, as_laid: Grid<Cell>) -> Bool {
  any x: Int, y: Int { is_singed_at(x, y, mark, grid, as_laid) }
}

spec fn is_singed_at(x: Int, y: Int, mark: Mark, grid: Grid<Cell>, as_laid: Grid<Cell>) -> Bool {
  mark.holds(x, y) and grid.at(x, y).fuel < as_laid.at(x, y).fuel
}

pub spec fn Referee.sees_every_ring_burned(self, grid: Grid<Cell>) -> Bool {
  every watch in @watches.items() {
    watch.mark.kind != :ring or is_singed(watch.mark, grid, @as_laid)
  }
}

pub spec fn Referee.sees_flower_burned(self, grid: Grid<Cell>) -> Bool {
  any watch in @watches.items() {
    watch.mark.kind == :flower and is_singed(watch.mark, grid, @as_laid)
  }
}
