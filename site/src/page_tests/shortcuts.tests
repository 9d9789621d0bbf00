// The keyboard's shortcuts. Moving and pressing a tool by the keys is in hand.tests.
import test_tabs { BrowserTab, becomes_true, css, open_tab, wait }
import ../commands { commands }
import ../hand { Tool }
import ../study { Study }
import ../test_helpers/benches { nook, open_bench, open_drawn_bench }
import ../test_helpers/readouts { hint_says, hint_text, sheet_title }

with test_tabs

test "the number keys pick the tools, each with its own hint" {
  tab = open_tab("/")
  for k, tool in Tool.all {
    tab.press("{k + 1}")
    expect tab.attribute(tool.label, "aria-pressed") == "true"
    expect hint_text(tab) == tool.hint
  }
}

test "keys work the switches and change the sheet" {
  set_time_limit(5m)
  tab = open_tab("/")
  tab.press("o")
  expect tab.attribute("Show the oxygen", "aria-pressed") == "true"
  expect tab.attribute("Dim the lamp", "aria-pressed") == "false"
  tab.press("l")
  expect tab.attribute("Dim the lamp", "aria-pressed") == "true"

  for key in ["n", "r"] {
    tab.press(key)
    wait(1s)
    expect sheet_title(tab) == "Dying wind"
  }
}

test "each press of N goes one sheet further, even while the bench is fading" {
  set_time_limit(5m)
  tab = open_tab("/")
  for key in ["n", "n", "r"] {
    tab.press(key)
    wait(200ms)
  }

  wait(1s)
  expect sheet_title(tab) == "Pinhole spiral"
}

type Stride = next | again

type Strides = List<(Stride, u8)> where it.size <= 6

test "the same keys lead to the same sheet, however quickly they're pressed" (strides: Strides) {
  set_time_limit(20m)
  tab = open_tab("/")
  var expected = Study.lace
  for (stride, gap) in strides {
    tab.press(if stride == :next { "n" } else { "r" })
    if stride == :next { expected = expected.next() }
    wait(3ms * Int(gap))
  }

  wait(500ms)
  expect sheet_title(tab) == expected.title
}

test "an ember can be lit without a pointer" {
  set_time_limit(20m)
  bench = open_drawn_bench("Blank sheet", window: (820, 190))
  bench.tab.press("e")
  bench.skip(4s)
  expect not bench.tab.has_text(css(".tally"), "Char 0%")
    and bench.tab.has_text(css(".tally"), "Char")
}

fn hold(tab: BrowserTab, key: Str, repeats: Int) {
  tab.key_down(key)
  for _ in 0..repeats {
    wait(30ms)
    tab.key_repeat(key)
  }

  tab.key_up(key)
}

// The attendant would take about a minute to drill an ember for each repeat.
test "holding E down asks for one ember" {
  set_time_limit(20m)
  bench = open_bench("Blank sheet", window: nook)
  bench.tab.set_frame_rate(30)
  bench.tab.type("Draft strength", "0")
  hold(bench.tab, "e", repeats: 45)
  expect becomes_true(30s, () => hint_says(bench.tab, "The fire is out."))
}

test "holding any key down does the same as pressing it once" {
  set_time_limit(5m)
  key = each(commands).keys
  (pressed, held) = (open_tab("/"), open_tab("/"))
  pressed.press(key)
  hold(held, key, repeats: each(1, 2))
  wait(1s)
  expect held.screen() == pressed.screen()
}
