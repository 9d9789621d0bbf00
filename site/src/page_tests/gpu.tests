// That the GPU steps the cells as the CPU does, how often it does so, and what happens without one.
import test_tabs { css, open_tab, role, wait }
import ../cell { Cell }
import ../inspector { Inspector, NoInspector }
import ../sheet { sheet_of }
import ../test_helpers/benches { OpenBench, nook, open_bench, open_drawn_bench }
import ../test_helpers/snapshots { Snapshot, take_snapshot }

with test_tabs, Inspector = NoInspector {}

// Takes the same steps on the CPU as the page took between two snapshots.
fn replay(from: Snapshot, to: Snapshot) -> List<Cell> {
  var sheet = sheet_of(from.width, from.cells)
  for call in Inspector.hear_tick.calls[from.ticks..to.ticks] {
    for _ in 0..4 { sheet.step(call.args.draft) }
  }

  sheet.cells()
}

// Lights an ember between a wet stroke and a row of holes, and lets the drill go.
fn open_busy_bench() -> OpenBench {
  bench = open_drawn_bench("Blank sheet", window: nook)
  bench.tab.click("Water")
  bench.drag(from: (-14, -30), to: (-14, 30))
  bench.tab.click("Air holes")
  bench.drag(from: (8, -20), to: (8, 20))
  bench.tab.click("Drill")
  bench.light(0, 0)
  bench.tab.set_gpu_drawing(false)
  wait(100ms)
  bench
}

// The paper and the tools' doses come from floats, which a GPU may round in its own way. So the CPU
// starts from the GPU's cells, after the tools have been put down.
test "the GPU steps every cell exactly as the CPU does, whichever way the draft blows" {
  set_time_limit(20m)
  bench = open_busy_bench()
  before = take_snapshot()

  bench.tab.type("Draft strength", "100")
  for _ in 0..3 { bench.tab.press_in(css(".dial"), "right") }
  wait(1s)
  for _ in 0..12 { bench.tab.press_in(css(".dial"), "right") }
  wait(2s)
  after = take_snapshot()

  on_cpu = replay(before, after)
  for k, on_gpu in after.cells { expect on_gpu == on_cpu[k] }

  // That would show little if nothing had happened, so each rule has to have had its turn, and
  // stale air has to have reached the edges.
  drafts = Inspector.hear_tick.calls[before.ticks..after.ticks].map(call => call.args.draft)
  expect drafts.any(draft => draft.across > 20) and drafts.any(draft => draft.across < -20)
  expect drafts.any(draft => draft.down > 20) and drafts.any(draft => draft.down < -20)
  expect after.cells.any(here => here.is_glowing())
  expect after.cells.count(here => here.is_char()) > before.cells.count(here => here.is_char())
  expect after.cells.any(here => here.is_under_hole and here.is_char())
  expect any k, was in before.cells { was.water - after.cells[k].water > drafts.size * 4 }
  expect after.cells[0].oxygen < cell.fresh_air
    and after.cells[after.cells.size - 1].oxygen < cell.fresh_air
}

test "the page ticks 60 times a second, whatever its frame rate" {
  set_time_limit(20m)
  bench = open_bench("Blank sheet", window: nook)
  for rate in [20, 60, 144] {
    bench.tab.set_frame_rate(rate)
    wait(200ms)
    before = Inspector.hear_tick.calls.size
    wait(1s)
    expect Inspector.hear_tick.calls.size - before == 60
  }
}

test "a browser that has no GPU is told so" {
  tab = open_tab("/")
  wait(100ms)
  expect tab.texts(role(:alert)) == ["This page needs a browser that has WebGPU."]
}

test "a fresh sheet is laid when a lost GPU comes back, without what was painted meanwhile" {
  set_time_limit(20m)
  bench = open_drawn_bench("Blank sheet")
  bench.tab.click("Water")
  bench.tab.lose_gpu(missing_for: 3s)
  wait(2500ms)
  expect bench.tab.count(role(:alert)) == 1
  bench.drag(from: (-20, 0), to: (20, 0))

  bench.skip(2s)
  expect bench.tab.count(role(:alert)) == 0 and bench.look_at(0, 0) == :paper
  bench.drag(from: (-20, 0), to: (20, 0))
  expect bench.look_at(0, 0) == :damp
}
