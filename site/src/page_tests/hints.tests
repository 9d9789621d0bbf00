// What the hint says on a trial. Its reasons for refusing Z are in take_back.tests.
import test_tabs { wait }
import ../inspector { Inspector, NoInspector }
import ../test_helpers/benches { open_bench }
import ../test_helpers/readouts {
  drops_left, hint_says, hint_text, holes_left, sheet_title, verdict_text, wait_for_verdict,
}
import ../test_helpers/snapshots { take_snapshot }

with test_tabs, Inspector = NoInspector {}

test "a drill on Crosswind's ring warms nothing, the hint says where to put it, and the trial waits" {
  set_time_limit(20m)
  bench = open_bench("Crosswind")
  tab = bench.tab
  tab.set_frame_rate(15)
  expect hint_says(tab, "When you're ready")
  bench.press_at(56, -48)
  wait(5s)
  expect hint_says(tab, "The drill only heats in the start mark.")
  expect take_snapshot().cells.all(here => here.heat == 0)
  tab.pointer_up()

  wait(20s)
  expect sheet_title(tab) == "Crosswind" and verdict_text(tab) == ""
  expect take_snapshot().cells.all(here => here.heat == 0)

  bench.press_at(-36, 36)
  wait(500ms)
  expect not hint_says(tab, "only heats") and take_snapshot().cells.any(here => here.heat > 0)
  tab.pointer_up()

  for (key, words) in [("2", "This trial has no water."), ("3", "This trial has no air holes.")] {
    tab.press(key)
    expect hint_says(tab, words)
  }
}

test "E ends the hint about a missed drill, and after the verdict a miss doesn't bring it back" {
  set_time_limit(20m)
  bench = open_bench("Firebreak")
  tab = bench.tab
  bench.dab(0, 0)
  expect hint_says(tab, "The drill only heats in the start mark.")
  tab.press("e")
  wait(40ms)
  expect not hint_says(tab, "only heats")

  over = "This try is over. R starts it again, and N goes to the next trial."
  expect wait_for_verdict(tab).starts_with("You lost.") and hint_text(tab) == over
  bench.dab(0, 0)
  expect hint_text(tab) == over
}

type Step = miss | hit | press_e

test "after any two steps, the hint is about a miss just if the last was one" {
  set_time_limit(20m)
  bench = open_bench("Crosswind")
  for first in Step.all {
    for second in Step.all {
      for step in [first, second] {
        if step == :press_e {
          bench.tab.press("e")
        } else {
          bench.press_at(if step == :hit { -36 } else { 36 }, 36)
          bench.tab.pointer_up()
        }
      }

      wait(40ms)
      expect (first, second, hint_says(bench.tab, "only heats")) == (first, second, second == :miss)
    }
  }
}

test "Firebreak's drops are counted down, and the hint says when they're gone" {
  set_time_limit(20m)
  bench = open_bench("Firebreak")
  tab = bench.tab
  tab.press("2")
  for (y, length, left) in [(-60.0, 0.0, "7"), (-20.0, 25.0, "4"), (40.0, 100.0, "0")] {
    expect hint_says(tab, "Each drop pays")
    bench.drag(from: (-60, y), to: (length - 60, y))
    expect drops_left(tab) == left
  }

  expect hint_says(tab, "no drops of water left")
  cells = take_snapshot().cells
  expect cells[120 * 160 + 55].water > 0 and cells[120 * 160 + 80].water == 0

  tab.press("r")
  wait(600ms)
  expect drops_left(tab) == "8" and hint_says(tab, "Each drop pays")
}

test "the hint says why a prick made no hole" {
  set_time_limit(20m)
  bench = open_bench("Stepping stones")
  tab = bench.tab
  tab.press("3")
  for x in [0.0, 3.0, -85.0] {
    bench.dab(x, 20)
    expect holes_left(tab) == "11" and hint_says(tab, "it cost nothing") == (x != 0)
  }

  bench.drag(from: (-85, 40), to: (-70, 40))
  expect holes_left(tab) == "9" and hint_says(tab, "Prick air holes")
  bench.drag(from: (-70, 60), to: (70, 60))
  expect holes_left(tab) == "0" and hint_says(tab, "no holes left")
}

test "E doesn't end the hint about a missed prick, and the cloth has a hint of its own" {
  set_time_limit(20m)
  bench = open_bench("Stepping stones")
  tab = bench.tab
  missed = "That was off the paper or too near another hole, so it cost nothing."
  tab.press("3")
  bench.dab(-85, 0)
  expect hint_text(tab) == missed

  tab.press("e")
  wait(200ms)
  expect hint_text(tab) == missed and holes_left(tab) == "12"

  tab.click("Cloth")
  expect hint_text(tab) == "Blot up water and plug holes. That gives no drops or holes back."
}
