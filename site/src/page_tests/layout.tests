// That the controls and a trial's panel are in view, and don't cover each other.
import test_tabs { BrowserTab, css, open_blank_tab, open_tab, wait }
import ../test_helpers/benches { choose_sheet, open_bench }
import ../test_helpers/boxes { expect_in_view_and_apart }
import ../test_helpers/games { play_firebreak }
import ../test_helpers/readouts { counts, verdict_text, wait_for_verdict }

with test_tabs

test "the controls fit a phone" {
  set_time_limit(5m)
  tab = open_tab("/")
  tab.resize(360, 700)
  boxes = ["Help", "Drill", "Fresh sheet", "Draft strength"].map(it => tab.bounding_box(it))
  expect_in_view_and_apart(boxes, 360, 700)
}

test "Take back is in view, and covers nothing else, in any window" {
  set_time_limit(20m)
  tab = open_blank_tab()
  if each("mouse", "finger") == "finger" { tab.add_touch_screen() }
  tab.visit("/")
  choose_sheet(tab, each("Firebreak", "Blank sheet"))
  for (width, height) in [(320, 568), (375, 667), (667, 375), (1280, 800)] {
    tab.resize(width, height)
    others = ["header", ".stage", ".hint", ".segmented", ".draft"].map(it => css(it))
    boxes = (["Take back", "Fresh sheet"] + others).map(part => tab.bounding_box(part))
    expect min(boxes[0].width, boxes[0].height) > 30
    expect_in_view_and_apart(boxes, width, height)
  }
}

test "the sheet, the aim, the counts, the verdict and its buttons are all in view, and the sheet stays put" {
  set_time_limit(20m)
  tab = open_bench("Firebreak").tab
  before = tab.bounding_box(css("#room"))
  expect counts(tab) == ["0 of 1", "8", "0"] and tab.count(css(".outcome [role=status]")) == 1
  tab.press("e")
  expect wait_for_verdict(tab) == "You lost. A flower burned."
  expect tab.bounding_box(css("#room")) == before

  for (width, height) in [(1280, 800), (375, 667), (667, 375), (320, 568), (800, 800)] {
    tab.resize(width, height)
    parts = ["header", "#room", ".aim", ".counts", ".outcome p", "main > footer"].map(it => css(it))
    boxes = (parts + ["Try again", "Next trial"]).map(part => tab.bounding_box(part))
    expect min(boxes[1].width, boxes[1].height) > F64(min(width, height)) / 2
    expect not tab.overflows_horizontally(css(".counts"))
    expect_in_view_and_apart(boxes, width, height)
  }
}

// Each part is inside the window and clear of the others, and the whole footer is below the
// trial's.
fn expect_verdict_fits(tab: BrowserTab, width: Int, height: Int) {
  tab.resize(width, height)
  panel = tab.bounding_boxes(css(".aim, .counts div, .outcome p, .outcome button"))
  others = tab.bounding_boxes(css("header, #room, main > footer > :not([popover])"))
  expect panel.size == 7 and others.size == 7

  expect_in_view_and_apart(panel + others, width, height)

  footer = tab.bounding_box(css("main > footer"))
  expect (width, height, panel.filter(box => box.y + box.height > footer.y)) == (width, height, [])
}

test "on a small touch screen, nothing covers a lost trial's buttons, and Try again takes a tap" {
  set_time_limit(20m)
  tab = open_bench("Stepping stones", by_touch: true).tab
  tab.set_frame_rate(15)
  tab.press("e")
  expect wait_for_verdict(tab).starts_with("You lost.")
  for (width, height) in [(568, 280), (770, 280), (780, 300), (800, 280), (320, 568), (780, 280)] {
    expect_verdict_fits(tab, width, height)
  }

  tab.tap("Try again")
  wait(600ms)
  expect verdict_text(tab) == "" and counts(tab) == ["0 of 3", "0", "12"]
}

// These have each side of each size at which the styles change.
const widths: List<Int> = [320, 367, 368, 480, 568, 639, 640, 691, 692, 768, 769, 991, 992, 1920]
const heights: List<Int> = [280, 300, 351, 352, 400, 473, 474, 533, 568, 575, 576, 800, 1200]

test "the longest aim and verdict are in view and uncovered in any window, by touch or by mouse" {
  set_time_limit(20m)
  bench = open_bench("Firebreak", by_touch: each(false, true))
  tab = bench.tab
  tab.store(:local, "best-scores", `{"scores":{"stepping_stones":289}}`)
  tab.set_storage_full(true)
  _ = play_firebreak(bench, -18)
  choose_sheet(tab, "Stepping stones")
  tab.set_frame_rate(15)
  tab.press("e")
  expect wait_for_verdict(tab).ends_with("still to reach. Best: 28.9% (not saved)")

  // The verdict stays till the GPU is back, and each step is much quicker without one.
  tab.lose_gpu(missing_for: 1h)
  tab.hover(css("h1"))
  for width in widths {
    for height in heights {
      if width >= 568 or height >= 568 { expect_verdict_fits(tab, width, height) }
    }
  }

  // A row can wrap at any width, and that matters most in the lowest windows.
  for width in 568..1100 by 4 {
    for height in [280, 352] { expect_verdict_fits(tab, width, height) }
  }
}
