import test_tabs { css, wait }
import ./cell { Cell }
import ./hand { Tool }
import ./sheet { sheet_of }
import ./test_helpers/benches { OpenBench, nook, open_bench, open_drawn_bench }
import ./test_helpers/snapshots { Snapshot, last_hand, take_snapshot }

with test_tabs, Inspector = NoInspector {}

// Takes the same steps on the CPU as the page took between two snapshots.
fn replay(from: Snapshot, to: Snapshot) -> List<Cell> {
  var sheet = sheet_of(from.width, from.cells)
  for call in Inspector.hear_tick.calls[from.ticks..to.ticks] {
    for _ in 0..4 { sheet.step(call.args.draft) }
  }

  sheet.cells()
}

// Lights an ember between a wet stroke and a row of holes, and lets the drill go.
fn open_busy_bench() -> OpenBench {
  bench = open_drawn_bench("Blank sheet", window: nook)
  bench.tab.click("Water")
  bench.drag(from: (-14, -30), to: (-14, 30))
  bench.tab.click("Air holes")
  bench.drag(from: (8, -20), to: (8, 20))
  bench.tab.click("Drill")
  bench.light(0, 0)
  bench.tab.set_gpu_drawing(false)
  wait(100ms)
  bench
}

// The paper and the tools' doses come from floats, which a GPU may round in its own way. So the CPU
// starts from the GPU's cells, after the tools have been put down.
test "the GPU steps every cell exactly as the CPU does, whichever way the draft blows" {
  set_time_limit(20m)
  bench = open_busy_bench()
  before = take_snapshot()

  bench.tab.type("Draft strength", "100")
  for _ in 0..3 { bench.tab.press_in(css(".dial"), "right") }
  wait(1s)
  for _ in 0..12 { bench.tab.press_in(css(".dial"), "right") }
  wait(2s)
  after = take_snapshot()

  on_cpu = replay(before, after)
  for k, on_gpu in after.cells { expect on_gpu == on_cpu[k] }

  // That would show little if nothing had happened, so each rule has to have had its turn, and
  // stale air has to have reached the edges.
  drafts = Inspector.hear_tick.calls[before.ticks..after.ticks].map(call => call.args.draft)
  expect drafts.any(draft => draft.across > 20) and drafts.any(draft => draft.across < -20)
  expect drafts.any(draft => draft.down > 20) and drafts.any(draft => draft.down < -20)
  expect after.cells.any(here => here.is_glowing())
  expect after.cells.count(here => here.is_char()) > before.cells.count(here => here.is_char())
  expect after.cells.any(here => here.is_under_hole and here.is_char())
  expect any k, was in before.cells { was.water - after.cells[k].water > drafts.size * 4 }
  expect after.cells[0].oxygen < cell.fresh_air
    and after.cells[after.cells.size - 1].oxygen < cell.fresh_air
}

test "the page ticks 60 times a second, whatever its frame rate" {
  set_time_limit(20m)
  bench = open_bench("Blank sheet", window: nook)
  for rate in [20, 60, 144] {
    bench.tab.set_frame_rate(rate)
    wait(200ms)
    before = Inspector.hear_tick.calls.size
    wait(1s)
    expect Inspector.hear_tick.calls.size - before == 60
  }
}

type Step = move | press_or_lift | next_tool | new_sheet | lose_gpu

test "after any two steps, the world's hand is where the viewer's is, and does what theirs does" {
  set_time_limit(20m)
  bench = open_bench("Blank sheet", window: nook)
  bench.tab.set_frame_rate(15)
  var x = 10.0, tool = 0, is_pressed = false
  bench.point_at(x, 0)

  for step in Step.all.flat_map(first => Step.all.flat_map(second => [first, second])) {
    match step {
      :move => {
        x = -x
        bench.point_at(x, 0)
      }
      :press_or_lift => {
        is_pressed = not is_pressed
        if is_pressed { bench.tab.pointer_down() } else { bench.tab.pointer_up() }
      }
      :next_tool => {
        tool = (tool + 1) % 4
        bench.tab.press("{tool + 1}")
      }
      :new_sheet => {
        bench.tab.press("r")
        wait(400ms)
      }
      :lose_gpu => {
        bench.tab.lose_gpu(missing_for: 1s)
        wait(2s)
      }
    }

    wait(200ms)
    hand = Inspector.hear_tick.calls.last()?.args.hand
    expect hand?.tool == Tool.all[tool] and hand?.is_pressed == is_pressed
    expect hand is some(touch) and (F64(touch.at.x) - bench.width / 2 - x).abs() < 1
  }
}

test "the keys alone can press any tool in any corner of the sheet" {
  set_time_limit(20m)
  bench = open_bench(none, window: nook)
  bench.tab.press("tab")
  corners = [("left", "up"), ("right", "up"), ("right", "down"), ("left", "down")]
  for k, tool in Tool.all {
    (across, along) = corners[k % 4]
    bench.tab.press("{k + 1}")
    for _ in 0..30 {
      bench.tab.press(across)
      bench.tab.press(along)
    }

    bench.tab.key_down("space")
    hand = last_hand()
    expect hand.tool == tool and hand.is_pressed

    // The hand gets past the paper's edge, but can't be lost far beyond it.
    past_side = if across == "left" { -F64(hand.at.x) } else { F64(hand.at.x) - bench.width }
    past_end = if along == "up" { -F64(hand.at.y) } else { F64(hand.at.y) - bench.height }
    expect 0 <= past_side < 20 and 0 <= past_end < 20

    bench.tab.key_up("space")
    expect not last_hand().is_pressed
  }
}

test "the space bar and the mouse don't take the hand from each other, and leaving the sheet lifts it" {
  set_time_limit(20m)
  bench = open_bench("Blank sheet", window: nook)
  bench.press_at(-10, 0)
  by_mouse = last_hand()
  for key in ["space", "right"] { bench.tab.press(key) }
  expect last_hand() == by_mouse and by_mouse.is_pressed
  bench.tab.pointer_up()

  bench.tab.key_down("space")
  bench.drag(from: (10, 10), to: (20, 10))
  expect last_hand() == by_mouse
  bench.tab.press("tab")
  expect not last_hand().is_pressed
}
