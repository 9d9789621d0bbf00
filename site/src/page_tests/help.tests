// The help dialog.
import test_tabs { css, open_tab, role }

with test_tabs

test "the help explains the fingers, and lists the keys" {
  tab = open_tab("/")
  tab.click("Help")
  expect tab.has_text(role(:dialog), "Why does it branch?")
  expect tab.has_text(role(:dialog), "Light an ember somewhere")
  tab.click("Back to the fire")
  expect tab.count(role(:dialog)) == 0
}

test "the help explains trials" {
  tab = open_tab("/")
  tab.click("Help")
  for words in ["start mark", "every ring", "any flower", "10 cells", "lower is better"] {
    expect tab.has_text(role(:dialog), words)
  }
}

test "the help lists Take back" {
  tab = open_tab("/")
  tab.click("Help")
  expect tab.has_text(role(:dialog), "Take back the latest stroke")
}

test "the help opens at its beginning, in a window of any height" {
  set_time_limit(5m)
  tab = open_tab("/")
  tab.resize(1280, each(320, 600, 1000))
  tab.click("Help")
  expect tab.bounding_box(css(".help h2")).y >= tab.bounding_box(role(:dialog)).y
}
