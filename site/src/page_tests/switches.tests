// The tool, the oxygen map and the lamp, which belong to the viewer and not to a sheet.
import test_tabs { BrowserTab, role, wait }
import ../inspector { Inspector, NoInspector }
import ../test_helpers/benches { bench_in, choose_sheet, open_bench }
import ../test_helpers/readouts { sheet_title }
import ../test_helpers/snapshots { last_hand }

with test_tabs, Inspector = NoInspector {}

fn expect_still_set(tab: BrowserTab, title: Str) {
  expect sheet_title(tab) == title
  for button in ["Show the oxygen", "Dim the lamp", "Air holes"] {
    expect tab.attribute(role(:button, button), "aria-pressed") == "true"
  }

  bench = bench_in(tab)
  bench.point_at(0, 0)
  expect last_hand().tool == :awl

  // Fresh paper is dark with the lamp dim, and blue under the oxygen map.
  bench.skip(0s)
  paper = bench.color_at(-20, -20)
  tab.set_gpu_drawing(false)
  expect paper.r < 25 and paper.b > paper.r + 30
}

test "the oxygen map, the lamp and the tool stay as they are from sheet to sheet, and after a lost GPU" {
  set_time_limit(20m)
  tab = open_bench("Blank sheet", window: (360, 400)).tab
  for button in ["Show the oxygen", "Dim the lamp", "Air holes"] { tab.click(button) }

  for (key, title) in [("r", "Blank sheet"), ("n", "Lace")] {
    tab.press(key)
    wait(600ms)
    expect_still_set(tab, title)
  }

  choose_sheet(tab, "Crosswind")
  expect_still_set(tab, "Crosswind")

  tab.lose_gpu(missing_for: 1s)
  wait(2500ms)
  expect_still_set(tab, "Crosswind")
}
