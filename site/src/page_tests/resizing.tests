// Changing the window's size while a tool is pressed.
import test_tabs { BrowserTab, css, wait }
import ../hand { Tool }
import ../inspector { Inspector, NoInspector }
import ../test_helpers/benches { OpenBench, bench_in, nook, open_bench }
import ../test_helpers/readouts { drops_left, holes_left }
import ../test_helpers/snapshots { Snapshot, last_hand, open_holes, take_snapshot }

with test_tabs, Inspector = NoInspector {}

type Holder = finger | mouse | space

// The keys' hand starts in the middle of the sheet, and after that stays where it was left.
fn press_middle(bench: OpenBench, holder: Holder) {
  match holder {
    :finger => bench.tab.finger_down(css("canvas"), bench.center.0, bench.center.1)
    :mouse => bench.press_at(0, 0)
    :space => {
      bench.tab.focus(css("canvas"))
      bench.tab.key_down("space")
    }
  }

  wait(40ms)
}

// Moves about 30 cells to the right, without lifting.
fn carry_on(bench: OpenBench, holder: Holder) {
  match holder {
    :finger =>
      bench.tab.finger_move(css("canvas"), bench.center.0 + 30 * bench.scale, bench.center.1)
    :mouse => bench.point_at(30, 0)
    :space => {
      for _ in 0..5 {
        bench.tab.key_repeat("space")
        bench.tab.press("right")
      }
    }
  }

  wait(40ms)
}

fn let_go(tab: BrowserTab, holder: Holder) {
  match holder {
    :finger => tab.finger_up()
    :mouse => tab.pointer_up()
    :space => tab.key_up("space")
  }

  wait(40ms)
}

fn turn_window(tab: BrowserTab) -> OpenBench {
  tab.resize(667, 375)
  wait(40ms)
  bench_in(tab)
}

test "turning the window under the water spends no more drops, and the next press is a new stroke" {
  set_time_limit(20m)
  holder = each(Holder.finger, :mouse)
  upright = open_bench("Firebreak")
  upright.tab.press("2")
  press_middle(upright, holder)
  dabbed = take_snapshot()
  expect drops_left(upright.tab) == "7"

  bench = turn_window(upright.tab)
  carry_on(bench, holder)
  expect drops_left(bench.tab) == "7"
  now = take_snapshot()
  expect now.cells[80 * 160 + 80].water > 0
  for k, was in dabbed.cells { expect now.cells[k].water <= was.water }

  let_go(bench.tab, holder)
  bench.dab(-50, 50)
  expect drops_left(bench.tab) == "6"
  bench.press_z()
  expect drops_left(bench.tab) == "7"
}

test "turning the window under the awl makes no more holes, and its hole can be taken back" {
  set_time_limit(20m)
  holder = each(Holder.all)
  upright = open_bench("Stepping stones")
  upright.tab.press("3")
  press_middle(upright, holder)
  expect holes_left(upright.tab) == "11"

  bench = turn_window(upright.tab)
  carry_on(bench, holder)
  expect holes_left(bench.tab) == "11" and open_holes() == 1

  let_go(bench.tab, holder)
  bench.press_z()
  expect holes_left(bench.tab) == "12" and open_holes() == 0
}

// Nothing has happened to the water or the holes, but that the water has dried by a unit a step.
fn expect_left_alone(before: Snapshot, after: Snapshot) {
  dried = (after.ticks - before.ticks) * 4
  for k, was in before.cells {
    expect after.cells[k].water == max(was.water - dried, 0)
    expect after.cells[k].is_under_hole == was.is_under_hole
  }
}

// The windows that follow the first, which is `nook`. The last change is undone before the hand
// moves. Each holder meets all four, with a different tool each time.
const changes: List<List<(Int, Int)>> = [
  [(480, 280)],
  [(221, 380)],
  [(220, 379)],
  [(260, 420), nook],
]

test "any change of size ends any press of any tool, which then does nothing till it's pressed afresh" {
  set_time_limit(20m)
  holder = each(Holder.all)
  tab = open_bench("Blank sheet", window: nook).tab
  tab.set_frame_rate(30)
  for tool in Tool.all {
    tab.resize(nook.0, nook.1)
    tab.press("r")
    wait(450ms)
    bench = bench_in(tab)

    // The cloth needs something to wipe.
    if tool == :cloth {
      tab.press("3")
      for y in [-10.0, 0.0, 10.0] { bench.drag(from: (-50, y), to: (50, y)) }
    }

    bench.point_at(0, 0)
    tab.press("{Int(tool) + 1}")
    press_middle(bench, holder)
    before = take_snapshot()
    ticks = Inspector.hear_tick.calls.size
    expect Inspector.hear_tick.calls[ticks - 1].args.hand?.is_pressed == true

    for (width, height) in changes[(Int(tool) + Int(holder)) % 4] { tab.resize(width, height) }
    carry_on(bench_in(tab), holder)
    expect_left_alone(before, take_snapshot())
    expect Inspector.hear_tick.calls[ticks..].all(call => call.args.hand?.is_pressed == false)
    expect tab.is_disabled("Take back") == (tool is :drill | :cloth)

    let_go(tab, holder)
    press_middle(bench_in(tab), holder)
    expect last_hand().is_pressed
    let_go(tab, holder)
  }
}

test "a second finger can press afresh while the first still rests where the window turned" {
  set_time_limit(20m)
  upright = open_bench("Firebreak")
  upright.tab.press("2")
  press_middle(upright, :finger)
  bench = turn_window(upright.tab)
  bench.tab.finger_down(css("canvas"), bench.center.0 - 50, bench.center.1, finger: 2)
  carry_on(bench, :finger)
  let_go(bench.tab, :finger)
  expect drops_left(bench.tab) == "6" and last_hand().is_pressed
}

test "E's drill carries on while the window turns" {
  set_time_limit(20m)
  tab = open_bench("Firebreak").tab
  tab.press("e")
  wait(100ms)
  _ = turn_window(tab)
  expect not take_snapshot().cells.any(here => here.is_glowing())
  wait(1500ms)
  expect take_snapshot().cells.any(here => here.is_glowing())
}
