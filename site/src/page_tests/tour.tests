// The tour, which lays the next study when one has burned out, unless the viewer has worked on it.
import test_tabs { becomes_true, css, wait }
import ../test_helpers/benches { OpenBench, nook, open_drawn_bench }
import ../test_helpers/readouts { hint_says, hint_text, sheet_title }

with test_tabs

// The window is a wide slot, whose thin sheet soon burns out. `nook` has a smaller sheet still, but
// no room for the tally.
const slot = (820, 190)

fn skip_until_out(bench: OpenBench) {
  bench.tab.set_gpu_drawing(false)
  bench.tab.set_frame_rate(15)
  expect becomes_true(40s, () => hint_says(bench.tab, "The fire is out."))
}

test "a sheet that burns out is tallied, and is followed by the next study" {
  set_time_limit(20m)
  bench = open_drawn_bench("Still air", window: slot)
  expect bench.tab.texts(css(".tally")) == ["Char 0% · Fresh air 100%"]

  skip_until_out(bench)
  expect hint_text(bench.tab) == "The fire is out. The next sheet is on its way."

  // Burning a cell takes about two cells' air.
  percents = bench.tab.texts(css(".tally"))[0]
    .words()
    .list()
    .filter_map(word => (try word.strip_suffix("%")).to_int())
  expect percents[0] > 5 and (100 - percents[0] * 2 - percents[1]).abs() < 15

  wait(6s)
  expect sheet_title(bench.tab) == "Still air"
  wait(2s)
  expect sheet_title(bench.tab) == "Wet maze"
}

test "a sheet that the viewer has worked on is left on the bench" {
  set_time_limit(20m)
  bench = open_drawn_bench("Blank sheet", window: slot)
  bench.light(0, 0)
  bench.tab.click("Water")
  for y in [-10.0, 0.0, 10.0] { bench.drag(from: (-30, y), to: (30, y)) }
  bench.tab.click("Drill")

  skip_until_out(bench)
  wait(9s)
  expect hint_says(bench.tab, "Drill again")
  expect sheet_title(bench.tab) == "Blank sheet"
}

test "a stroke that carries on from the last sheet makes the new one the viewer's too" {
  set_time_limit(20m)
  bench = open_drawn_bench("Still air", window: slot)
  bench.tab.click("Water")
  bench.press_at(-100, 0)
  bench.tab.press("r")
  bench.skip(1s)
  bench.point_at(-80, 0)
  bench.tab.pointer_up()
  wait(40ms)
  expect bench.look_at(-80, 0) == :damp

  bench.tab.click("Drill")
  skip_until_out(bench)
  wait(9s)
  expect sheet_title(bench.tab) == "Still air"
}

fn is_fading(bench: OpenBench) -> Bool { bench.tab.count(css("canvas.changing")) == 1 }

fn promises_next_sheet(bench: OpenBench) -> Bool {
  hint_says(bench.tab, "The next sheet is on its way.")
}

test "a sheet that's chosen just before the tour moves on is the one that's laid" {
  set_time_limit(20m)
  bench = open_drawn_bench("Still air", window: nook)
  skip_until_out(bench)
  wait(6700ms)
  expect not is_fading(bench)
  bench.tab.click("Fresh sheet")
  bench.tab.click("Blank sheet")
  wait(1s)
  expect sheet_title(bench.tab) == "Blank sheet"
}

test "a touch keeps a sheet that the tour has begun to fade" {
  set_time_limit(20m)
  bench = open_drawn_bench("Still air", window: nook)
  skip_until_out(bench)
  wait(7100ms)
  expect is_fading(bench)
  bench.drag(from: (-10, 0), to: (10, 0))
  wait(1s)
  expect sheet_title(bench.tab) == "Still air" and not is_fading(bench)
}

test "a sheet that the viewer has steered is left on the bench, but the next one isn't" {
  set_time_limit(20m)
  bench = open_drawn_bench("Still air", window: nook)
  if each("slider", "dial") == "slider" {
    bench.tab.type("Draft strength", "30")
    bench.skip(2s)
    bench.tab.type("Draft strength", "0")
  } else {
    bench.tab.press_in(css(".dial"), "right")
  }

  skip_until_out(bench)
  expect not promises_next_sheet(bench)
  wait(9s)
  expect sheet_title(bench.tab) == "Still air"

  bench.tab.press("r")
  wait(1s)
  skip_until_out(bench)
  expect promises_next_sheet(bench)
  wait(8s)
  expect sheet_title(bench.tab) == "Wet maze"
}

test "steering keeps a sheet that the tour has begun to fade, but not one that the viewer is leaving" {
  set_time_limit(20m)
  bench = open_drawn_bench("Still air", window: nook)
  skip_until_out(bench)
  wait(7100ms)
  expect is_fading(bench)
  bench.tab.type("Draft strength", "10")
  bench.skip(1s)
  expect sheet_title(bench.tab) == "Still air" and not is_fading(bench)
  expect bench.look_at(0, 0) == :char and hint_says(bench.tab, "Drill again")

  bench.tab.set_gpu_drawing(false)
  bench.tab.press("n")
  wait(200ms)
  expect is_fading(bench)
  bench.tab.type("Draft strength", "80")
  wait(1s)
  expect sheet_title(bench.tab) == "Wet maze"
  expect bench.tab.value("Draft strength") == "30"
}

test "a study goes on working the dial for a viewer who only looks, and the tour goes on" {
  set_time_limit(20m)
  bench = open_drawn_bench("Dying wind", window: nook)
  for button in ["Show the oxygen", "Dim the lamp", "Water"] { bench.tab.press_in(button, "enter") }
  for _ in 0..3 { bench.tab.press("tab") }
  expect bench.tab.is_focused(css(".dial")) and bench.tab.value("Draft strength") == "90"

  skip_until_out(bench)
  expect bench.tab.value("Draft strength") == "12"
  wait(8s)
  expect sheet_title(bench.tab) == "Pinhole spiral"
}

// Uses every control that doesn't work on the sheet, and gives each of the others the focus.
fn look_around(bench: OpenBench) {
  for key in ["2", "3", "4", "1", "o", "l", "?", "escape"] { bench.tab.press(key) }
  for target in [css("canvas"), css(".dial"), "Draft strength", "Fresh sheet"] {
    bench.tab.focus(target)
  }
}

test "either of the draft's controls keeps a sheet, by pointer or by key, and looking around doesn't" {
  set_time_limit(20m)
  control = each(css(".dial"), "Draft strength")
  bench = open_drawn_bench("Still air", window: nook)
  skip_until_out(bench)
  look_around(bench)
  wait(200ms)
  expect promises_next_sheet(bench)

  if each("pointer", "key") == "key" {
    bench.tab.press_in(control, "right")
  } else {
    bench.tab.click(control)
  }

  expect not promises_next_sheet(bench)
}

test "a sheet that's laid in a hidden tab isn't taken for the burned-out one before it" {
  set_time_limit(20m)
  bench = open_drawn_bench("Still air", window: nook)
  skip_until_out(bench)
  bench.tab.click("Fresh sheet")
  bench.tab.click("Blank sheet")
  bench.tab.hide()
  wait(10s)
  bench.tab.show()
  expect sheet_title(bench.tab) == "Blank sheet"
}

test "a sheet that starts again after a lost GPU has its own draft, and goes back on the tour" {
  set_time_limit(20m)
  bench = open_drawn_bench("Still air", window: nook)
  bench.drag(from: (-20, 0), to: (-19, 0))
  bench.tab.type("Draft strength", "100")
  bench.tab.lose_gpu(missing_for: 1s)
  bench.skip(3s)
  expect bench.tab.texts(css(".draft b")) == ["still"]

  skip_until_out(bench)
  expect hint_text(bench.tab) == "The fire is out. The next sheet is on its way."
}

test "an ember that was asked for on one sheet isn't lit on the next" {
  set_time_limit(20m)
  bench = open_drawn_bench("Blank sheet", window: slot)
  bench.tab.lose_gpu(missing_for: 1s)
  wait(100ms)
  bench.tab.press("e")
  bench.tab.press("r")
  bench.skip(6s)
  expect bench.tab.texts(css(".tally")) == ["Char 0% · Fresh air 100%"]
}
