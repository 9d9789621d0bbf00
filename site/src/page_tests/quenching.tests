// How water darkens the embers and the afterglow in the picture.
import test_tabs { TestColor, wait }
import ../inspector { Inspector, NoInspector }
import ../test_helpers/benches { OpenBench, open_drawn_bench }

with test_tabs, Inspector = NoInspector {}

// Three seconds on, its front is an arc through (-27, 0), with fresh char as far back as x = 0.
fn open_broad_fire(is_lamp_low: Bool = false) -> OpenBench {
  bench = open_drawn_bench("Blank sheet")
  if is_lamp_low { bench.tab.click("Dim the lamp") }
  bench.tab.type("Draft strength", "100")
  bench.light(30, 0)
  bench.skip(3s)
  bench
}

// Goes over all of the fire that's above `bottom` with a tool, and lets no time pass.
fn sweep(bench: OpenBench, tool: Str, bottom: Int = 48) {
  bench.tab.click(tool)
  bench.press_at(-50, -48)
  for y in -48..=bottom by 6 {
    bench.point_at(-50, F64(y))
    bench.point_at(50, F64(y))
  }

  bench.tab.pointer_up()
}

// This takes in all of fire's colors, from a dull red to a pale yellow.
fn is_fiery(color: TestColor) -> Bool { color.r > 225 or (color.r > 70 and color.r > color.g * 2) }

// How much of the fresh char between two rows looks as if it's glowing, in percent.
fn percent_aglow(bench: OpenBench, top: Int, bottom: Int) -> Int {
  colors = List
    .filled_by(8, k => F64(top) + F64((bottom - top) * k) / 7)
    .flat_map(y => bench.row(-16, -1, y))
  colors.count(is_fiery) * 100 / colors.size
}

// A spark is too thin to light three rows.
fn has_burning_edge(bench: OpenBench, y: F64) -> Bool {
  rows = [y - 2, y, y + 2].map(row => bench.row(-36, -21, row))
  any k in 0..rows[0].size { rows.all(row => row[k].r > 245 and row[k].g > 150) }
}

// The sparks that are still in the air cover a little of the char.
const most_sparks_percent = 5

test "soaked char is dark a tenth of a second later, with the lamp bright or dim" {
  set_time_limit(20m)
  bench = open_broad_fire(is_lamp_low: each(false, true))
  expect percent_aglow(bench, -24, 24) > 80
  sweep(bench, "Water")
  wait(100ms)
  expect percent_aglow(bench, -24, 24) <= most_sparks_percent
}

test "quenched char stays dark when it's wiped dry" {
  set_time_limit(20m)
  bench = open_broad_fire()
  sweep(bench, "Water")
  wait(200ms)
  expect bench.look_at(-45, 0) == :damp
  sweep(bench, "Cloth")
  wait(40ms)
  expect bench.look_at(-45, 0) == :paper
  expect percent_aglow(bench, -24, 24) <= most_sparks_percent
}

test "soaking half of a fire leaves the other half its burning edge and its afterglow" {
  set_time_limit(20m)
  bench = open_broad_fire()
  sweep(bench, "Water", bottom: -6)
  wait(100ms)
  expect has_burning_edge(bench, y: 16) and not has_burning_edge(bench, y: -16)
  expect percent_aglow(bench, 10, 24) > 80
  expect percent_aglow(bench, -24, -10) <= most_sparks_percent
}

fn wait_for_tick() {
  ticks = Inspector.hear_tick.calls.size
  while Inspector.hear_tick.calls.size == ticks { wait(1ms) }
}

// On a slow screen, water can come and go between two frames. On a fast one, it can be drawn before
// any tick has put the cells out.
test "what was wetted is dark in every frame, at any frame rate and however soon it's wiped" {
  set_time_limit(20m)
  rate = each(15, 60, 144)
  bench = open_broad_fire()
  bench.tab.set_frame_rate(rate)
  for _ in 0..2 { wait_for_tick() }
  expect has_burning_edge(bench, y: 0) and percent_aglow(bench, -24, 24) > 80

  // Before each frame, the cloth dries another patch of the char.
  sweep(bench, "Water")
  bench.tab.click("Cloth")
  for y in [-16.0, 16.0, 0.0] {
    bench.press_at(-2, y)
    bench.tab.pointer_up()
    wait(1s / rate + 1ms)
    expect not has_burning_edge(bench, y: 0)
    expect percent_aglow(bench, -24, 24) <= most_sparks_percent
  }
}
