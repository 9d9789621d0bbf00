// The viewer's hand, which a mouse, a finger or the keys can move and press.
import test_tabs { css, wait }
import ../hand { Tool }
import ../inspector { Inspector, NoInspector }
import ../test_helpers/benches { nook, open_bench, open_drawn_bench }
import ../test_helpers/readouts { drops_left }
import ../test_helpers/snapshots { last_hand }

with test_tabs, Inspector = NoInspector {}

// ## By pointer

test "a second finger doesn't drag the first one's stroke about" {
  set_time_limit(20m)
  bench = open_drawn_bench("Blank sheet")
  bench.tab.click("Water")
  (x, y) = bench.center
  bench.tab.finger_down(css("canvas"), x - 60, y - 40)
  bench.tab.finger_down(css("canvas"), x + 60, y + 40, finger: 2)
  bench.tab.finger_move(css("canvas"), x + 50, y + 40, finger: 2)
  bench.tab.finger_up(finger: 2)
  bench.tab.finger_move(css("canvas"), x + 60, y - 40)
  bench.tab.finger_up()
  wait(40ms)
  expect bench.look_at(0, -40 / bench.scale) == :damp
  expect bench.look_at(0, 0) == :paper
    and bench.look_at(55 / bench.scale, 40 / bench.scale) == :paper
}

test "changing from the drill to water in the middle of a press stops the drilling" {
  set_time_limit(20m)
  bench = open_drawn_bench("Blank sheet")
  bench.press_at(0, 0)
  wait(40ms)
  bench.tab.press("2")
  bench.skip(2s)
  expect bench.look_at(0, 0) == :damp
}

test "a drill that's held still while the sheet is changed lights the new one" {
  set_time_limit(20m)
  bench = open_drawn_bench("Blank sheet")
  bench.tab.press("r")
  bench.press_at(0, 0)
  bench.skip(2s)
  bench.tab.pointer_up()
  bench.skip(2s)
  expect bench.sees_near(:ember, 0, 0, 30)
}

type Step = move | press_or_lift | next_tool | new_sheet | lose_gpu

test "after any two steps, the world's hand is where the viewer's is, and does what theirs does" {
  set_time_limit(20m)
  bench = open_bench("Blank sheet", window: nook)
  bench.tab.set_frame_rate(15)
  var x = 10.0, tool = 0, is_pressed = false
  bench.point_at(x, 0)

  for step in Step.all.flat_map(first => Step.all.flat_map(second => [first, second])) {
    match step {
      :move => {
        x = -x
        bench.point_at(x, 0)
      }
      :press_or_lift => {
        is_pressed = not is_pressed
        if is_pressed { bench.tab.pointer_down() } else { bench.tab.pointer_up() }
      }
      :next_tool => {
        tool = (tool + 1) % 4
        bench.tab.press("{tool + 1}")
      }
      :new_sheet => {
        bench.tab.press("r")
        wait(400ms)
      }
      :lose_gpu => {
        bench.tab.lose_gpu(missing_for: 1s)
        wait(2s)
      }
    }

    wait(200ms)
    hand = Inspector.hear_tick.calls.last()?.args.hand
    expect hand?.tool == Tool.all[tool] and hand?.is_pressed == is_pressed
    expect hand is some(touch) and (F64(touch.at.x) - bench.width / 2 - x).abs() < 1
  }
}

// ## By the keys

test "water can be painted without a pointer" {
  set_time_limit(20m)
  bench = open_drawn_bench(none)
  bench.tab.press("2")
  bench.tab.press("tab")
  bench.tab.key_down("space")
  for _ in 0..8 { bench.tab.press("left") }
  bench.tab.key_up("space")
  for _ in 0..8 { bench.tab.press("up") }
  wait(40ms)
  expect bench.look_at(0, 0) == :damp and bench.look_at(-60 / bench.scale, 0) == :damp
  expect bench.look_at(-64 / bench.scale, -40 / bench.scale) == :paper
}

test "the keys alone can press any tool in any corner of the sheet" {
  set_time_limit(20m)
  bench = open_bench(none, window: nook)
  bench.tab.press("tab")
  corners = [("left", "up"), ("right", "up"), ("right", "down"), ("left", "down")]
  for k, tool in Tool.all {
    (across, along) = corners[k % 4]
    bench.tab.press("{k + 1}")
    for _ in 0..30 {
      bench.tab.press(across)
      bench.tab.press(along)
    }

    bench.tab.key_down("space")
    hand = last_hand()
    expect hand.tool == tool and hand.is_pressed

    // The hand gets past the paper's edge, but can't be lost far beyond it.
    past_side = if across == "left" { -F64(hand.at.x) } else { F64(hand.at.x) - bench.width }
    past_end = if along == "up" { -F64(hand.at.y) } else { F64(hand.at.y) - bench.height }
    expect 0 <= past_side < 20 and 0 <= past_end < 20

    bench.tab.key_up("space")
    expect not last_hand().is_pressed
  }
}

test "the space bar and the mouse don't take the hand from each other, and leaving the sheet lifts it" {
  set_time_limit(20m)
  bench = open_bench("Blank sheet", window: nook)
  bench.press_at(-10, 0)
  by_mouse = last_hand()
  for key in ["space", "right"] { bench.tab.press(key) }
  expect last_hand() == by_mouse and by_mouse.is_pressed
  bench.tab.pointer_up()

  bench.tab.key_down("space")
  bench.drag(from: (10, 10), to: (20, 10))
  expect last_hand() == by_mouse
  bench.tab.press("tab")
  expect not last_hand().is_pressed
}

test "a right click presses nothing, and an arrow with Ctrl doesn't move the hand" {
  set_time_limit(20m)
  bench = open_bench("Firebreak", window: (375, 667))
  tab = bench.tab
  tab.press("2")
  bench.point_at(0, 0)
  tab.right_click(css("canvas"))
  expect (last_hand().at - 80).length() < 1
  expect drops_left(tab) == "8" and tab.is_disabled("Take back")

  tab.focus(css("canvas"))
  tab.key_down("space")
  wait(40ms)
  expect drops_left(tab) == "7"

  for _ in 0..10 { tab.press("ctrl+right") }
  wait(40ms)
  expect drops_left(tab) == "7"

  // Ten arrows come to about 41 cells, so the stroke has cost five drops in all.
  for _ in 0..10 { tab.press("right") }
  wait(40ms)
  expect drops_left(tab) == "3"
}

test "a tool that's picked while the space bar is held is pressed, even if that's let go at once" {
  set_time_limit(20m)
  tab = open_bench("Firebreak").tab
  tab.focus(css("canvas"))
  tab.key_down("space")
  wait(40ms)
  tab.press("2")
  tab.key_up("space")
  wait(40ms)
  expect drops_left(tab) == "7"
}
