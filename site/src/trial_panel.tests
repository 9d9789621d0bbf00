import test_tabs { BoundingBox, BrowserTab, becomes_true, css, role, wait }
import ./helpers { open_trial }

with test_tabs

pub fn counts(tab: BrowserTab) -> List<Text> { tab.texts(css(".counts dd")) }

pub fn status(tab: BrowserTab) -> Text { tab.texts(css(".outcome [role=status]")).join("") }

pub fn wait_for_verdict(tab: BrowserTab) -> Text {
  expect becomes_true(40s, () => status(tab) != "")
  status(tab)
}

pub fn are_apart(a: BoundingBox, b: BoundingBox) -> Bool {
  a.x + a.width <= b.x + 0.5
    or b.x + b.width <= a.x + 0.5
    or a.y + a.height <= b.y + 0.5
    or b.y + b.height <= a.y + 0.5
}

test "the sheet, the aim, the counts, the verdict and its buttons are all in view, and the sheet stays put" {
  set_time_limit(20m)
  tab = open_trial("Firebreak").tab
  before = tab.bounding_box(css("#room"))
  expect counts(tab) == ["0 of 1", "8", "0"] and tab.count(css(".outcome [role=status]")) == 1
  tab.press("e")
  expect wait_for_verdict(tab) == "You lost. A flower burned."
  expect tab.bounding_box(css("#room")) == before

  for (width, height) in [(1280, 800), (375, 667), (667, 375), (320, 568), (800, 800)] {
    tab.resize(width, height)
    parts = ["header", "#room", ".aim", ".counts", ".outcome p", "main > footer"].map(it => css(it))
    boxes = (parts + ["Try again", "Next trial"]).map(part => tab.bounding_box(part))
    expect min(boxes[1].width, boxes[1].height) > F64(min(width, height)) / 2
    expect not tab.overflows_horizontally(css(".counts"))
    for k, box in boxes {
      expect 0 <= box.x and box.x + box.width <= F64(width) and box.y + box.height <= F64(height)
      expect boxes[..k].all(other => are_apart(box, other))
    }
  }
}

test "the counts follow the tools, and R or a lost GPU supplies the trial afresh" {
  set_time_limit(20m)
  bench = open_trial("Needle's eye")
  tab = bench.tab
  for way in ["r", "lost"] {
    expect counts(tab) == ["0 of 2", "2", "4"]
    tab.press("2")
    bench.drag(from: (0, 0), to: (0, 0))
    tab.press("3")
    bench.drag(from: (0, 40), to: (20, 40))
    tab.press("4")
    bench.drag(from: (0, 0), to: (0, 40))
    expect counts(tab) == ["0 of 2", "1", "1"]
    if way == "r" { tab.press("r") } else { tab.lose_gpu(missing_for: 1s) }
    wait(if way == "r" { 600ms } else { 2500ms })
  }

  expect counts(tab) == ["0 of 2", "2", "4"] and tab.texts(css(".caption b")) == ["Needle's eye"]
  tab.press("e")
  expect wait_for_verdict(tab) == "You lost. A flower burned."

  tab.press("1")
  expect tab.has_text(css(".hint"), "This try is over.")
  tab.click("Try again")
  wait(600ms)
  expect status(tab) == "" and counts(tab) == ["0 of 2", "2", "4"]
  expect tab.is_focused(css("canvas")) and tab.count(role(:button, "Try again")) == 0
}
