// What the picture shows of the bench, the tools and the fire.
import test_tabs { css, wait }
import ../test_helpers/benches { OpenBench, darkening, open_bench, open_drawn_bench }
import ../test_helpers/readouts { hint_says, sheet_title }

with test_tabs

test "the paper lies on a bench, under glass that's held by brass screws" {
  set_time_limit(20m)
  bench = open_drawn_bench("Blank sheet")
  expect bench.look_at(0, 0) == :paper
  (right, bottom) = (bench.width / 2, bench.height / 2)
  expect bench.look_at(right - 3, 0) == :paper and bench.look_at(right + 9, 0) == :wood
  expect bench.sees_near(:brass, -right - 2, -bottom - 2, 4)
  expect bench.sees_near(:brass, right + 2, bottom + 2, 4)
}

// The middle of each edge of the glass, and the pixels on either side of it.
fn middles_of_edges(bench: OpenBench) -> List<(F64, F64)> {
  var places = List<(F64, F64)>()
  for side in [-1.0, 1.0] {
    for pixels in -1..=1 {
      along = F64(pixels) / bench.scale
      places.push((along, side * (bench.height / 2 + 3)))
      places.push((side * (bench.width / 2 + 3), along))
    }
  }

  places
}

// A line showed where a pixel's center was just halfway between two screws.
test "the glass's edges show no brass but the four screws" {
  set_time_limit(20m)
  window = each((320, 568), (375, 667), (667, 375), (1280, 800))
  title = each("Firebreak", "Blank sheet")
  bench = open_bench(title, window: window)
  bench.tab.set_gpu_drawing(true)
  wait(40ms)

  for (x, y) in middles_of_edges(bench) { expect bench.look_at(x, y) != :brass }
  for x in [-1.0, 1.0] {
    for y in [-1.0, 1.0] {
      expect bench.sees_near(:brass, x * (bench.width / 2 + 2), y * (bench.height / 2 + 2), 4)
    }
  }
}

test "the drill appears where it's pressed, and starts an ember that leaves char behind it" {
  set_time_limit(20m)
  bench = open_drawn_bench("Blank sheet")
  bench.press_at(10, 20)
  bench.skip(300ms)
  expect bench.look_at(29, -35) == :stone  // This is the cap on top of the spindle.
  expect bench.look_at(10, 23) == :paper

  bench.skip(1100ms)
  bench.tab.pointer_up()
  bench.skip(2500ms)
  expect bench.look_at(29, -35) == :paper
  expect bench.look_at(10, 20) == :char and bench.sees_near(:ember, 10, 20, 30)
}

test "fire spreads into the draft that the viewer sets, and its smoke blows the other way" {
  set_time_limit(20m)
  bench = open_drawn_bench("Blank sheet")
  bench.tab.type("Draft strength", "100")
  for _ in 0..6 { bench.tab.press_in(css(".dial"), "right") }
  without_smoke = bench.row(10, 40, y: 50)
  bench.light(0, 20)
  bench.skip(3s)
  expect bench.sees_near(:ember, 0, -25, 15) and bench.sees_near(:afterglow, 0, -5, 10)
  expect not bench.sees_near(:char, 0, 45, 12)

  // The front is an unbroken band, where the afterglow behind it only has bright cracks.
  expect any y in -40..-10 {
    bench.row(-5, 5, y: F64(y)).all(color => color.r > 245 and color.g > 150)
  }

  // A ribbon of smoke trails downwind from each end of the front.
  expect darkening(without_smoke, bench.row(10, 40, y: 50)) > 10
}

test "water leaves a blue stain along the stroke" {
  set_time_limit(20m)
  bench = open_drawn_bench("Blank sheet")
  bench.tab.click("Water")
  expect hint_says(bench.tab, "Paint damp patches.")
  bench.drag(from: (-40, -20), to: (10, -20))
  expect bench.look_at(-15, -20) == :damp
  expect bench.look_at(-15, 20) == :paper and bench.look_at(30, -20) == :paper
}

test "air holes show along a stroke, and the cloth takes away holes and water" {
  set_time_limit(20m)
  bench = open_drawn_bench("Blank sheet")
  bench.tab.click("Air holes")
  bench.drag(from: (-40, 0), to: (40, 0))
  expect bench.sees_near(:hole, -24, 0, 5) and bench.sees_near(:hole, 24, 0, 5)
  expect not bench.sees_near(:hole, 0, 20, 5)

  bench.tab.click("Water")
  bench.drag(from: (-40, -25), to: (40, -25))
  bench.tab.click("Cloth")
  bench.drag(from: (-24, -40), to: (-24, 20))
  expect not bench.sees_near(:hole, -24, 0, 5) and bench.sees_near(:hole, 24, 0, 5)
  expect bench.look_at(-24, -25) == :paper and bench.look_at(24, -25) == :damp
}

test "the cloth's outline follows the pointer, and goes when the pointer leaves" {
  set_time_limit(20m)
  bench = open_drawn_bench("Blank sheet")
  bench.tab.click("Cloth")
  plain = bench.row(10, 16, y: 0)
  bench.point_at(0, 0)
  wait(40ms)
  expect darkening(plain, bench.row(10, 16, y: 0)) > 20

  bench.tab.hover("Water")
  wait(40ms)
  expect darkening(plain, bench.row(10, 16, y: 0)) < 5
}

test "the keys have no cursor, so they show even the awl's outline" {
  set_time_limit(20m)
  bench = open_drawn_bench("Blank sheet")
  bench.tab.click("Air holes")
  plain = bench.row(1, 5, y: 0)
  bench.point_at(0, 0)
  wait(40ms)
  expect darkening(plain, bench.row(1, 5, y: 0)) < 5

  for key in ["left", "right"] { bench.tab.press_in(css("canvas"), key) }
  wait(40ms)
  expect darkening(plain, bench.row(1, 5, y: 0)) > 20
}

test "the oxygen shows as a blue tint, which is missing where an ember has used it" {
  set_time_limit(20m)
  bench = open_drawn_bench("Blank sheet")
  bench.tab.type("Draft strength", "0")
  bench.tab.click("Show the oxygen")
  bench.light(40, 0)
  bench.skip(1s)
  (fresh, stale) = (bench.color_at(-44, 4), bench.color_at(20, 4))
  expect fresh.b - fresh.r > 35 and stale.b - stale.r < 10
}

test "pale motes drift in fresh air, and the lamp can be dimmed" {
  set_time_limit(20m)
  bench = open_drawn_bench("Blank sheet")
  bench.tab.type("Draft strength", "100")
  bench.tab.click("Dim the lamp")
  bench.skip(1s)
  expect bench.color_at(0, 0).r < 60
  expect any y in -15..15 { bench.row(-60, 60, y: F64(y * 3)).any(color => color.b > 75) }
}

test "the first sheet lights itself, and a fresh one is clean" {
  set_time_limit(20m)
  bench = open_drawn_bench(none)
  expect sheet_title(bench.tab) == "Lace"
  bench.skip(500ms)
  expect bench.look_at(bench.width * 0.26 + 19, -55) == :stone
  bench.skip(1s)
  expect bench.sees_near(:ember, bench.width * 0.26, 0, 14)

  bench.tab.click("Fresh sheet")
  bench.tab.click("Blank sheet")
  bench.skip(1s)
  expect sheet_title(bench.tab) == "Blank sheet"
  expect bench.look_at(bench.width * 0.26, 0) == :paper
}

test "sparks fly downwind of a new ember" {
  set_time_limit(20m)
  bench = open_drawn_bench("Blank sheet")
  bench.tab.type("Draft strength", "100")
  bench.light(-20, 0)
  bench.tab.set_gpu_drawing(false)
  wait(1s)
  bench.skip(0s)

  // Nothing else is so bright this far from the ember.
  expect any y in -12..12 { bench.row(-6, 12, y: F64(y)).any(color => color.r > 235) }
}
