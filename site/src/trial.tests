import test_tabs { css, open_tab, role, wait }
import ./inspector { Inspector, NoInspector }
import ./test_helpers/benches { open_bench }
import ./test_helpers/readouts { dial_degrees, sheet_title }
import ./test_helpers/snapshots { take_snapshot }

with test_tabs, Inspector = NoInspector {}

test "each trial has the marks and supplies that it should, and its marks lie apart on the paper" {
  expect Trial.all.map(it => (it.rings().size, it.flowers().size, it.drops, it.holes))
    == [(1, 0, 0, 0), (1, 3, 8, 0), (3, 0, 0, 12), (2, 4, 2, 4)]

  marks = each(Trial.all).marks()
  for k, mark in marks {
    expect mark.radius <= min(mark.x, mark.y) and Int(max(mark.x, mark.y)) + mark.radius <= side
    for other in marks[..k] {
      expect (mark.center() - other.center()).length() > F32(mark.radius + other.radius)
    }
  }
}

test "the menu lists the trials under their own heading, and N goes round them" {
  tab = open_tab("/")
  tab.click("Fresh sheet")
  expect tab.is_visible(role(:group, "Trials"))
  expect tab.count(css(".sheets [role=group] [role=menuitem]")) == 4
  tab.click("Crosswind")
  for title in ["Crosswind", "Firebreak", "Stepping stones", "Needle's eye", "Crosswind"] {
    wait(1s)
    expect sheet_title(tab) == title
    tab.press("n")
  }
}

test "a locked draft says so, and can't be set by pointer or by key" {
  set_time_limit(20m)
  (title, strength, speed) = each(("Firebreak", "100", 512), ("Stepping stones", "0", 0))
  tab = open_bench(title).tab
  expect tab.texts(css(".draft span", text: "Draft: locked")).size == 1
  expect tab.is_disabled("Draft strength") and tab.count(css(".padlock")) == 1

  // A test isn't let point at a disabled control, so this points at where they are in their box.
  around = tab.bounding_box(css(".draft"))
  for control in [css(".dial"), css(".draft input")] {
    box = tab.bounding_box(control)
    (x, y) = (box.x - around.x + box.width / 2, box.y - around.y + box.height / 2 + 1)
    tab.point_at(css(".draft"), x, y)
    tab.pointer_down()
    tab.pointer_up()
    for key in ["left", "left", "right"] { tab.press(key) }
  }

  wait(500ms)
  expect tab.value("Draft strength") == strength
  expect dial_degrees(tab) == 0
  draft = Inspector.hear_tick.calls.last()?.args.draft
  expect draft?.across == speed and draft?.down == 0
}

test "a trial's own draft comes back with each try, and the keys go on working once it's locked" {
  set_time_limit(20m)
  tab = open_bench("Crosswind").tab
  tab.type("Draft strength", "20")
  wait(100ms)
  expect tab.value("Draft strength") == "20" and tab.count(css(".padlock")) == 0

  tab.focus("Draft strength")
  for (key, strength) in [("r", "50"), ("n", "100"), ("n", "0"), ("n", "70")] {
    tab.press(key)
    wait(600ms)
    expect tab.value("Draft strength") == strength
  }
}

test "a trial is laid cold, and E gives the same fire in any window" {
  set_time_limit(20m)
  fires = [(1280, 800), (375, 667)].map(window => {
    tab = open_bench("Firebreak", window: window).tab
    expect take_snapshot().cells.all(here => here.heat == 0)
    tab.press("e")
    pressed_at = Inspector.hear_tick.calls.size
    wait(2s)
    fire = take_snapshot()
    tab.close()
    (fire.ticks - pressed_at, fire.cells)
  })

  expect fires[0].1.size == 160 * 160 and fires[0].1[40 * 160 + 140].is_char()
  expect fires[0].0 == fires[1].0
  expect fires[0].1 == fires[1].1
}
