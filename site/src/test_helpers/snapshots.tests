// Reads the page's cells, and the viewer's hand as its world has it. A test that calls these needs
// `with Inspector = NoInspector {}`.
import test_tabs { wait }
import ../cell { Cell, cell_of }
import ../hand { Touch }
import ../inspector { Inspector }

// `ticks` is how many the page had run when it showed these cells.
pub data Snapshot { ticks: Int, width: Int, cells: List<Cell> }

pub fn take_snapshot() -> Snapshot {
  ticks = Inspector.hear_tick.calls.size + 1
  shown = Inspector.see.calls.size
  Inspector.hear_tick.answer_next(true)
  wait(100ms)
  seen = Inspector.see.calls[shown].args
  Snapshot { ticks, width: seen.width, cells: seen.cells.map(cell_of) }
}

// This is measured from the sheet's center, as the bench's places are.
pub fn cell_at(seen: Snapshot, x: Int, y: Int) -> Cell {
  seen.cells[(seen.cells.size / seen.width / 2 + y) * seen.width + seen.width / 2 + x]
}

pub fn open_holes() -> Int { take_snapshot().cells.count(here => here.is_under_hole) }

pub fn is_dry() -> Bool { take_snapshot().cells.all(here => here.water == 0) }

pub fn last_hand() -> Touch {
  wait(100ms)
  Inspector.hear_tick.calls.last()?.args.hand else panic("the viewer has a hand on the bench")
}
