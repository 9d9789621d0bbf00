import test_tabs { wait }
import ./test_helpers/benches { OpenBench, open_bench }

with test_tabs

// The middle of each edge of the glass, and the pixels on either side of it.
fn middles_of_edges(bench: OpenBench) -> List<(F64, F64)> {
  var places = List<(F64, F64)>()
  for side in [-1.0, 1.0] {
    for pixels in -1..=1 {
      along = F64(pixels) / bench.scale
      places.push((along, side * (bench.height / 2 + 3)))
      places.push((side * (bench.width / 2 + 3), along))
    }
  }

  places
}

// A line showed where a pixel's center was just halfway between two screws.
test "the glass's edges show no brass but the four screws" {
  set_time_limit(20m)
  window = each((320, 568), (375, 667), (667, 375), (1280, 800))
  title = each("Firebreak", "Blank sheet")
  bench = open_bench(title, window: window)
  bench.tab.set_gpu_drawing(true)
  wait(40ms)

  for (x, y) in middles_of_edges(bench) { expect bench.look_at(x, y) != :brass }
  for x in [-1.0, 1.0] {
    for y in [-1.0, 1.0] {
      expect bench.sees_near(:brass, x * (bench.width / 2 + 2), y * (bench.height / 2 + 2), 4)
    }
  }
}
