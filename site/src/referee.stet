// Watches a trial's sheet. It works on the GPU, where the cells are, so that it sees every tick
// however late the page hears from it.
import gpu
import graphics { Grid }
import ./cell { Cell }
import ./mark { Mark }
import ./ruling { Ruling, Survey }
import ./sheet { Sheet }
import ./trial { Trial, side }

pub data Watch { mark: Mark, has_burned: Bool = false }

data Row { char: i32 = 0, is_glowing: Bool = false }

// `as_laid` is the sheet before any of it burned, and `ruling` has just one item.
pub type Referee {
  pub readonly watches: gpu.Buffer<Watch>,
  pub readonly ruling: gpu.Buffer<Ruling>,
  as_laid: Grid<Cell>,
  rows: gpu.Buffer<Row>,
}

pub fn Referee.new(trial: Trial, sheet: Sheet) -> Referee {
  Referee {
    watches: gpu.Buffer.of(trial.marks().map(mark => Watch { mark })),
    ruling: gpu.Buffer.of([Ruling(trial.rings().size)]),
    as_laid: sheet.grid,
    rows: gpu.Buffer.filled_by(side, _ => Row {}),
  }
}

pub fn Referee.tick(edit self, grid: Grid<Cell>, is_drilled: Bool) {
  @watches.each((_, edit watch) => { watch.has_burned = has_burned(watch.mark, grid, @as_laid) })
  @rows.each((y, edit row) => { row = row_of(grid, y) })
  @ruling.each(
    (_, edit ruling) => ruling.judge(survey(@watches.items(), @rows.items(), is_drilled))
  )
}

// This goes by the fuel, since paper can glow and go out again within a tick.
fn has_burned(mark: Mark, grid: Grid<Cell>, as_laid: Grid<Cell>) -> Bool {
  for y in Int(mark.y) - mark.radius..Int(mark.y) + mark.radius {
    for x in Int(mark.x) - mark.radius..Int(mark.x) + mark.radius {
      if mark.holds(x, y) and grid.at(x, y).fuel < as_laid.at(x, y).fuel { return true }
    }
  }

  false
}

fn row_of(grid: Grid<Cell>, y: Int) -> Row {
  var row = Row {}
  for x in 0..side {
    if grid.at(x, y).is_char() { row.char += 1 }
    if grid.at(x, y).is_glowing() { row.is_glowing = true }
  }

  row
}

fn survey(watches: [Watch], rows: [Row], is_drilled: Bool) -> Survey {
  Survey {
    rings_left: watches.count(watch => watch.mark.kind == :ring and not watch.has_burned),
    has_flower_burned: watches.any(watch => watch.mark.kind == :flower and watch.has_burned),
    char: i32(rows.sum(row => row.char)),
    is_glowing: rows.any(row => row.is_glowing),
    is_drilled,
  }
}
