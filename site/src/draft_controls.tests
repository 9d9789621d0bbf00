import test_tabs { BrowserTab, css, open_tab }

with test_tabs

fn degrees_of(tab: BrowserTab) -> Int {
  tab.attribute(css(".dial"), "aria-valuenow")?.to_int() else panic("the dial has a number")
}

// A point of the dial that's this many quarter turns clockwise from its right.
fn rim(tab: BrowserTab, quarters: Int) -> (F64, F64) {
  dial = tab.bounding_box(css(".dial"))
  (x, y) = [(15.0, 0.0), (0.0, 15.0), (-15.0, 0.0), (0.0, -15.0)][quarters % 4]
  (dial.width / 2 + x, dial.height / 2 + y)
}

fn put_finger(tab: BrowserTab, finger: Int, quarters: Int) {
  (x, y) = rim(tab, quarters)
  tab.finger_down(css(".dial"), x, y, finger: finger)
}

fn slide_finger(tab: BrowserTab, finger: Int, quarters: Int) {
  (x, y) = rim(tab, quarters)
  tab.finger_move(css(".dial"), x, y, finger: finger)
}

test "a right click doesn't turn the dial" {
  set_time_limit(5m)
  tab = open_tab("/")
  (x, y) = rim(tab, 1)
  tab.point_at(css(".dial"), x, y)
  tab.right_click(css(".dial"))
  expect degrees_of(tab) == 0
}

test "a second finger that brushes the dial doesn't take it from the first" {
  set_time_limit(5m)
  tab = open_tab("/")
  put_finger(tab, 1, quarters: 1)
  put_finger(tab, 2, quarters: 3)
  tab.finger_up(finger: 2)
  slide_finger(tab, 1, quarters: 2)
  expect degrees_of(tab) == 180
}

type Move = slide_first | put_or_lift_second | slide_second

test "whatever a second finger does, the dial points to the first" {
  set_time_limit(10m)
  tab = open_tab("/")
  var first = 0, has_second = false
  put_finger(tab, 1, first)
  for move in Move.all.flat_map(a => Move.all.flat_map(b => [a, b])) {
    second = first + 2
    match move {
      :slide_first => {
        first += 1
        slide_finger(tab, 1, first)
      }
      :put_or_lift_second => {
        has_second = not has_second
        if has_second { put_finger(tab, 2, second) } else { tab.finger_up(finger: 2) }
      }
      :slide_second => if has_second { slide_finger(tab, 2, second + 1) }
    }

    expect degrees_of(tab) == first % 4 * 90
  }
}
