// The draft's slider and dial, and which draft each sheet has.
import test_tabs { BrowserTab, css, open_tab, wait }
import ../draft { Draft }
import ../inspector { Inspector, NoInspector }
import ../test_helpers/benches { choose_sheet, open_bench, open_drawn_bench }
import ../test_helpers/readouts { dial_degrees, sheet_title }

with test_tabs, Inspector = NoInspector {}

// A point of the dial that's this many quarter turns clockwise from its right.
fn rim(tab: BrowserTab, quarters: Int) -> (F64, F64) {
  dial = tab.bounding_box(css(".dial"))
  (x, y) = [(15.0, 0.0), (0.0, 15.0), (-15.0, 0.0), (0.0, -15.0)][quarters % 4]
  (dial.width / 2 + x, dial.height / 2 + y)
}

fn put_finger(tab: BrowserTab, finger: Int, quarters: Int) {
  (x, y) = rim(tab, quarters)
  tab.finger_down(css(".dial"), x, y, finger: finger)
}

fn slide_finger(tab: BrowserTab, finger: Int, quarters: Int) {
  (x, y) = rim(tab, quarters)
  tab.finger_move(css(".dial"), x, y, finger: finger)
}

test "the draft is named by its strength, and the dial turns by keys and by the pointer" {
  set_time_limit(5m)
  tab = open_tab("/")
  for (percent, name) in [("0", "still"), ("20", "faint"), ("45", "gentle"), ("100", "strong")] {
    tab.type("Draft strength", percent)
    expect tab.texts(css(".draft span")) == ["Draft: {name}"]
  }

  tab.press_in(css(".dial"), "left")
  expect dial_degrees(tab) == 345

  dial = tab.bounding_box(css(".dial"))
  tab.point_at(css(".dial"), dial.width / 2, dial.height - 4)
  tab.pointer_down()
  expect dial_degrees(tab) == 90
}

test "the draft's name changes at strengths of 35, 55 and 80" {
  set_time_limit(5m)
  tab = open_tab("/")
  choose_sheet(tab, "Blank sheet")
  for (strength, name) in [
    (1, "faint"),
    (34, "faint"),
    (35, "gentle"),
    (54, "gentle"),
    (55, "steady"),
    (79, "steady"),
    (80, "strong"),
  ] {
    tab.type("Draft strength", "{strength}")
    expect (strength, tab.texts(css(".draft b"))) == (strength, [name])
  }
}

test "a study works the dial until the viewer takes it over" {
  set_time_limit(20m)
  bench = open_drawn_bench("Dying wind")
  expect bench.tab.texts(css(".draft b")) == ["strong"]
  bench.tab.type("Draft strength", "0")
  bench.skip(200ms)
  expect bench.tab.texts(css(".draft b")) == ["still"]
}

test "a right click doesn't turn the dial" {
  set_time_limit(5m)
  tab = open_tab("/")
  (x, y) = rim(tab, 1)
  tab.point_at(css(".dial"), x, y)
  tab.right_click(css(".dial"))
  expect dial_degrees(tab) == 0
}

test "a second finger that brushes the dial doesn't take it from the first" {
  set_time_limit(5m)
  tab = open_tab("/")
  put_finger(tab, 1, quarters: 1)
  put_finger(tab, 2, quarters: 3)
  tab.finger_up(finger: 2)
  slide_finger(tab, 1, quarters: 2)
  expect dial_degrees(tab) == 180
}

type Move = slide_first | put_or_lift_second | slide_second

test "whatever a second finger does, the dial points to the first" {
  set_time_limit(10m)
  tab = open_tab("/")
  var first = 0, has_second = false
  put_finger(tab, 1, first)
  for move in Move.all.flat_map(a => Move.all.flat_map(b => [a, b])) {
    second = first + 2
    match move {
      :slide_first => {
        first += 1
        slide_finger(tab, 1, first)
      }
      :put_or_lift_second => {
        has_second = not has_second
        if has_second { put_finger(tab, 2, second) } else { tab.finger_up(finger: 2) }
      }
      :slide_second => if has_second { slide_finger(tab, 2, second + 1) }
    }

    expect dial_degrees(tab) == first % 4 * 90
  }
}

// ## On a trial

test "a locked draft says so, and can't be set by pointer or by key" {
  set_time_limit(20m)
  (title, strength, speed) = each(("Firebreak", "100", 512), ("Stepping stones", "0", 0))
  tab = open_bench(title).tab
  expect tab.texts(css(".draft span", text: "Draft: locked")).size == 1
  expect tab.is_disabled("Draft strength") and tab.count(css(".padlock")) == 1

  // A test isn't let point at a disabled control, so this points at where they are in their box.
  around = tab.bounding_box(css(".draft"))
  for control in [css(".dial"), css(".draft input")] {
    box = tab.bounding_box(control)
    (x, y) = (box.x - around.x + box.width / 2, box.y - around.y + box.height / 2 + 1)
    tab.point_at(css(".draft"), x, y)
    tab.pointer_down()
    tab.pointer_up()
    for key in ["left", "left", "right"] { tab.press(key) }
  }

  wait(500ms)
  expect tab.value("Draft strength") == strength
  expect dial_degrees(tab) == 0
  draft = Inspector.hear_tick.calls.last()?.args.draft
  expect draft?.across == speed and draft?.down == 0
}

test "a trial's own draft comes back with each try, and the keys go on working once it's locked" {
  set_time_limit(20m)
  tab = open_bench("Crosswind").tab
  tab.type("Draft strength", "20")
  wait(100ms)
  expect tab.value("Draft strength") == "20" and tab.count(css(".padlock")) == 0

  tab.focus("Draft strength")
  for (key, strength) in [("r", "50"), ("n", "100"), ("n", "0"), ("n", "70")] {
    tab.press(key)
    wait(600ms)
    expect tab.value("Draft strength") == strength
  }
}

// ## Steering while a sheet is laid
// These tabs have no GPU, so a new sheet never gets as far as its first frame.

fn draft_of(tab: BrowserTab) -> (Text, Int) { (tab.value("Draft strength"), dial_degrees(tab)) }

fn set_draft(tab: BrowserTab, strength: Str, degrees: Int) {
  tab.type("Draft strength", strength)
  while dial_degrees(tab) != degrees { tab.press_in(css(".dial"), "right") }
}

// Presses N or R, and steers until the new sheet has been there for half a second.
fn steer_through(tab: BrowserTab, key: Str, steer: fn(Int)) {
  tab.press(key)
  for k in 1..=30 {
    wait(30ms)
    steer(k)
  }
}

test "dragging the slider while Crosswind is laid leaves its dial the wrong way" {
  set_time_limit(5m)
  tab = open_tab("/")
  choose_sheet(tab, "Needle's eye")
  set_draft(tab, "70", 135)
  slider = tab.bounding_box("Draft strength")
  tab.point_at("Draft strength", slider.width / 2, slider.height / 2)
  tab.pointer_down()
  steer_through(tab, "n", k => {
    tab.point_at("Draft strength", slider.width * F64(k) / 31, slider.height / 2)
  })

  tab.pointer_up()
  expect sheet_title(tab) == "Crosswind" and draft_of(tab) == ("100", 0)
}

test "holding an arrow on the slider while a trial starts again keeps nothing of the last try's draft" {
  set_time_limit(5m)
  tab = open_tab("/")
  choose_sheet(tab, "Crosswind")
  set_draft(tab, "0", 90)

  // The last 17 presses come after the fade's 400 ms, and count up from Crosswind's own 50.
  steer_through(tab, "r", _ => tab.press_in("Draft strength", "right"))
  expect draft_of(tab) == ("67", 0)
}

test "turning the dial while a sheet is laid leaves it its own strength" {
  set_time_limit(5m)
  (from, to, strength) =
    each(("Still air", "Wet maze", "30"), ("Stepping stones", "Needle's eye", "70"))
  tab = open_tab("/")
  choose_sheet(tab, from)
  put_finger(tab, 1, quarters: 0)
  steer_through(tab, "n", k => slide_finger(tab, 1, quarters: k))
  tab.finger_up()
  expect sheet_title(tab) == to and draft_of(tab) == (strength, 180)
}

// A study's draft is turned on its side if its sheet is taller than it's wide. A trial's room is
// another shape, and the last room here is square to within a cell.
test "a study that follows a trial is laid with the draft that suits its own sheet" {
  set_time_limit(5m)
  tab = open_tab("/")
  tab.resize(700, 700)
  bars = 700 - tab.bounding_box(css(".stage")).height.floor().to_int_clamped()
  width = tab.bounding_box(css(".stage")).width.floor().to_int_clamped()
  for (taller_by, degrees) in [(-40, 0), (40, 90), (0, 0)] {
    tab.resize(700, bars + width + taller_by)
    choose_sheet(tab, "Needle's eye")
    choose_sheet(tab, "Wet maze")
    expect draft_of(tab) == ("30", degrees)
  }
}
