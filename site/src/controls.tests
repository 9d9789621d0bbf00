// Changing the window's size while a tool is pressed.
import test_tabs { BrowserTab, css, wait }
import ./helpers { OpenBench, open_trial, trial_in }
import ./inspector { Inspector, NoInspector, take_snapshot }
import ./tool_picker { dab, drops, holes, open_holes, press_z }

with test_tabs, Inspector = NoInspector {}

type Holder = finger | mouse | space

// The keys' hand starts in the middle of the sheet, and after that stays where it was left.
fn press_middle(bench: OpenBench, holder: Holder) {
  match holder {
    :finger => bench.tab.finger_down(css("canvas"), bench.center.0, bench.center.1)
    :mouse => bench.press_at(0, 0)
    :space => {
      bench.tab.focus(css("canvas"))
      bench.tab.key_down("space")
    }
  }

  wait(40ms)
}

// Moves about 30 cells to the right, without lifting.
fn carry_on(bench: OpenBench, holder: Holder) {
  match holder {
    :finger =>
      bench.tab.finger_move(css("canvas"), bench.center.0 + 30 * bench.scale, bench.center.1)
    :mouse => bench.point_at(30, 0)
    :space => {
      for _ in 0..5 {
        bench.tab.key_repeat("space")
        bench.tab.press("right")
      }
    }
  }

  wait(40ms)
}

fn let_go(tab: BrowserTab, holder: Holder) {
  match holder {
    :finger => tab.finger_up()
    :mouse => tab.pointer_up()
    :space => tab.key_up("space")
  }

  wait(40ms)
}

fn turn_window(tab: BrowserTab) -> OpenBench {
  tab.resize(667, 375)
  wait(40ms)
  trial_in(tab)
}

test "turning the window under the water spends no more drops, and the next press is a new stroke" {
  set_time_limit(20m)
  holder = each(Holder.finger, :mouse)
  upright = open_trial("Firebreak")
  upright.tab.press("2")
  press_middle(upright, holder)
  dabbed = take_snapshot()
  expect drops(upright) == "7"

  bench = turn_window(upright.tab)
  carry_on(bench, holder)
  expect drops(bench) == "7"
  now = take_snapshot()
  expect now.cells[80 * 160 + 80].water > 0
  for k, was in dabbed.cells { expect now.cells[k].water <= was.water }

  let_go(bench.tab, holder)
  dab(bench, -50, 50)
  expect drops(bench) == "6"
  press_z(bench)
  expect drops(bench) == "7"
}

test "turning the window under the awl makes no more holes, and its hole can be taken back" {
  set_time_limit(20m)
  holder = each(Holder.all)
  upright = open_trial("Stepping stones")
  upright.tab.press("3")
  press_middle(upright, holder)
  expect holes(upright) == "11"

  bench = turn_window(upright.tab)
  carry_on(bench, holder)
  expect holes(bench) == "11" and open_holes() == 1

  let_go(bench.tab, holder)
  press_z(bench)
  expect holes(bench) == "12" and open_holes() == 0
}
