// Taking back a stroke, with the viewer's own controls.
import sim { always }
import test_tabs { becomes_true, css, open_tab, wait }
import ../hand { Tool }
import ../inspector { Inspector, NoInspector }
import ../test_helpers/benches { nook, open_bench }
import ../test_helpers/readouts {
  counts, drops_left, hint_says, hint_text, holes_left, sheet_title, verdict_text, wait_for_verdict,
}
import ../test_helpers/snapshots { cell_at, is_dry, open_holes, take_snapshot }

with test_tabs, Inspector = NoInspector {}

test "Z takes back the latest stroke and its drops, and only once" {
  set_time_limit(20m)
  bench = open_bench("Firebreak")
  bench.tab.press("2")
  expect bench.tab.is_disabled("Take back")
  bench.dab(-60, -60)
  expect drops_left(bench.tab) == "7"
  bench.drag(from: (-60, 20), to: (-35, 20))
  expect drops_left(bench.tab) == "4" and not bench.tab.is_disabled("Take back")

  for is_second in [false, true] {
    bench.press_z()
    seen = take_snapshot()
    expect drops_left(bench.tab) == "7" and cell_at(seen, -60, -60).water > 0
    expect seen.cells[40 * 160..].all(here => here.water == 0)
    expect bench.tab.is_disabled("Take back") and hint_says(bench.tab, "only one step") == is_second
  }
}

test "the button plugs a careless drag's holes, and the keys go on working once it's disabled" {
  set_time_limit(20m)
  bench = open_bench("Stepping stones")
  bench.tab.press("3")
  bench.dab(-59.5, -59.5)
  expect holes_left(bench.tab) == "11"
  bench.press_at(-49.5, -59.5)
  for k in 0..8 {
    bench.point_at(if k % 2 == 0 { 70 } else { -70 }, F64(k * 18 - 60))
  }

  bench.tab.pointer_up()
  wait(40ms)
  expect holes_left(bench.tab) == "0"

  bench.tab.click("Take back")
  expect open_holes() == 1 and cell_at(take_snapshot(), -60, -60).is_under_hole
  expect holes_left(bench.tab) == "11" and bench.tab.is_disabled("Take back")
  bench.tab.press("o")
  expect bench.tab.attribute("Show the oxygen", "aria-pressed") == "true"

  bench.dab(-49.5, -59.5)
  expect holes_left(bench.tab) == "10" and open_holes() == 2
}

test "a prick that makes no hole isn't the latest stroke" {
  set_time_limit(20m)
  bench = open_bench("Stepping stones")
  bench.tab.press("3")
  for x in [0.0, 3.0] { bench.dab(x, 20) }
  expect holes_left(bench.tab) == "11" and hint_says(bench.tab, "it cost nothing")
  bench.press_z()
  expect holes_left(bench.tab) == "12"
    and open_holes() == 0
    and hint_says(bench.tab, "Prick air holes")
}

test "nor is a dab that there's no drop for" {
  set_time_limit(20m)
  bench = open_bench("Firebreak")
  bench.tab.press("2")
  bench.drag(from: (-50, 40), to: (50, 40))
  bench.dab(0, -40)
  expect drops_left(bench.tab) == "0" and cell_at(take_snapshot(), 0, -40).water == 0
  bench.press_z()
  expect drops_left(bench.tab) == "8" and is_dry()
}

test "the stroke that's crossed has just the water that it would have had alone" {
  set_time_limit(20m)
  bench = open_bench("Blank sheet", window: nook)
  bench.tab.press("2")
  bench.drag(from: (-40, 0), to: (40, 0))
  first = take_snapshot()
  wait(10s)
  bench.drag(from: (0, -40), to: (0, 40))
  wait(10s)
  expect cell_at(take_snapshot(), 0, 30).water > 0

  // This doesn't count, since the brush doesn't reach the paper.
  bench.dab(-bench.width / 2 - 10, -bench.height / 2 - 10)
  bench.press_z()
  now = take_snapshot()
  dried = (now.ticks - first.ticks) * 4
  expect dried > 4800 and cell_at(now, 0, 0).water > 0
  for k, was in first.cells { expect now.cells[k].water == max(was.water - dried, 0) }
}

test "the cloth makes a stroke final, and a fresh try or a lost GPU has none to take back" {
  set_time_limit(20m)
  bench = open_bench("Needle's eye")
  for (key, x) in [("2", -40.0), ("3", 0.5), ("4", 75.0)] {
    bench.tab.press(key)
    bench.dab(x, x)
  }

  bench.press_z()
  expect counts(bench.tab)[1..] == ["1", "3"] and bench.tab.is_disabled("Take back")
  expect open_holes() == 1 and cell_at(take_snapshot(), -40, -40).water > 0
  expect hint_says(bench.tab, "Using the cloth made your latest stroke final.")

  bench.tab.press("3")
  bench.dab(40, 0)
  expect holes_left(bench.tab) == "2" and not bench.tab.is_disabled("Take back")
  if each("r", "lost") == "r" {
    bench.tab.press("r")
    wait(600ms)
  } else {
    bench.tab.lose_gpu(missing_for: 1s)
    wait(100ms)
    expect bench.tab.is_disabled("Take back")
    wait(2500ms)
  }

  bench.press_z()
  expect counts(bench.tab)[1..] == ["2", "4"] and bench.tab.is_disabled("Take back")
  expect hint_says(bench.tab, "no stroke")
}

test "Z does nothing in the middle of a stroke, and afterward takes back all of it" {
  set_time_limit(20m)
  bench = open_bench("Firebreak")
  bench.tab.press("2")
  bench.press_at(-40, 0)
  bench.point_at(-25, 0)
  wait(40ms)
  screen = bench.tab.screen()
  bench.press_z()
  expect drops_left(bench.tab) == "6" and cell_at(take_snapshot(), -30, 0).water > 0
  expect bench.tab.screen() == screen and bench.tab.is_disabled("Take back")

  bench.point_at(-15, 0)
  bench.tab.pointer_up()
  wait(40ms)
  expect drops_left(bench.tab) == "5"
  bench.press_z()
  expect drops_left(bench.tab) == "8" and is_dry()
}

test "Z means the stroke before it, even if the next comes in the same frame" {
  set_time_limit(20m)
  bench = open_bench("Firebreak")
  bench.tab.press("2")
  for x in [-40.0, 40.0] {
    bench.press_at(x, 0)
    bench.tab.pointer_up()
    if x < 0 { bench.tab.press("z") }
  }

  seen = take_snapshot()
  expect drops_left(bench.tab) == "7"
    and cell_at(seen, -40, 0).water == 0
    and cell_at(seen, 40, 0).water > 0
}

test "drilling isn't a stroke, so Z takes back the water or the hole before it, and leaves the char" {
  set_time_limit(20m)
  tool = each("Water", "Air holes")
  bench = open_bench("Blank sheet", window: nook)
  tab = bench.tab
  tab.set_frame_rate(30)
  tab.click(tool)
  bench.dab(8 - bench.width / 2, 8 - bench.height / 2)

  tab.click("Drill")
  bench.press_at(bench.width / 4, bench.height / 4)
  always(() => tab.is_disabled("Take back"), () => wait(3s))
  tab.pointer_up()
  wait(100ms)
  expect not tab.is_disabled("Take back")
  expect (is_dry(), open_holes()) == if tool == "Water" { (false, 0) } else { (true, 1) }
  burned = take_snapshot()
  expect burned.cells.any(here => here.is_char())

  bench.press_z()
  expect is_dry() and open_holes() == 0
  now = take_snapshot()
  for k, was in burned.cells { expect not was.is_char() or now.cells[k].is_char() }
}

test "Z leaves a prepared sheet its walls, and its place on the tour" {
  set_time_limit(20m)
  bench = open_bench("Wet maze", window: nook)
  wait(5s)
  walls = take_snapshot()
  bench.press_z()
  now = take_snapshot()
  expect walls.cells.count(here => here.water > 50_000) > 1000 and hint_says(bench.tab, "no stroke")
  for k, was in walls.cells { expect was.water < 50_000 or now.cells[k].water > 0 }

  bench.tab.set_frame_rate(15)
  expect becomes_true(120s, () => sheet_title(bench.tab) == "Lace")
}

test "a trial's holes are final once they've fed the fire, and a fresh slip far from it isn't" {
  set_time_limit(20m)
  bench = open_bench("Needle's eye")
  bench.tab.press("3")
  bench.drag(from: (-48, 48), to: (-20, 20))
  bench.tab.press("e")
  wait(3s)
  expect holes_left(bench.tab) == "0" and bench.tab.is_disabled("Take back")
  bench.press_z()
  expect holes_left(bench.tab) == "0"
    and open_holes() == 4
    and hint_says(bench.tab, "The fire has used")

  bench.tab.press("2")
  bench.dab(60, -60)
  wait(1100ms)
  expect drops_left(bench.tab) == "1"
  bench.tab.click("Take back")
  expect is_dry() and drops_left(bench.tab) == "2"
}

test "after a loss, a dab beside the paper costs a drop, Z gives that back, and the verdict stands" {
  set_time_limit(20m)
  bench = open_bench("Firebreak")
  tab = bench.tab
  tab.set_frame_rate(30)
  tab.press("e")
  lost = "You lost. A flower burned."
  expect wait_for_verdict(tab) == lost

  always(
    () => verdict_text(tab) == lost,
    () => {
      tab.press("2")
      bench.dab(-90, -90)
      expect drops_left(tab) == "7"
      bench.press_z()
      expect drops_left(tab) == "8"
    },
  )
}

test "the hint gives its reason for five seconds, or until a tool is picked or pressed" {
  tab = open_tab("/")
  tab.press("z")
  wait(4900ms)
  expect hint_says(tab, "no stroke")
  match each("wait", "pick", "press") {
    "wait" => wait(200ms)
    "pick" => tab.press("1")
    else => tab.press_in(css("canvas"), "space")
  }

  expect hint_text(tab) == Tool.drill.hint
}
