// How a trial's marks look in the picture.
import test_tabs { TestColor }
import ../mark { Mark }
import ../test_helpers/benches { OpenBench, open_bench }
import ../trial { Trial }

with test_tabs

// Colors from all over a mark.
fn colors_in(bench: OpenBench, mark: Mark) -> List<TestColor> {
  List.filled_by(60, k => {
    (distance, angle) = (F64(mark.radius) * (F64(k) / 60).sqrt(), F64(k) * 2.4)
    bench.color_at(
      F64(mark.x) - 80 + angle.cos() * distance,
      F64(mark.y) - 80 + angle.sin() * distance,
    )
  })
}

type Hue = vermilion | verdigris | gold | rose | ash

fn is_hue(color: TestColor, hue: Hue) -> Bool {
  TestColor { r, g, b, .. } = color
  match hue {
    :vermilion => r > 120 and r > g + 50 and g >= b
    :verdigris => g > 110 and g > r + 45 and (g - b).abs() < 20
    :gold => r > 130 and g > 110 and g > b + 50
    :rose => r > 130 and r > g + 30 and b > g + 10
    :ash => min(r, min(g, b)) > 120 and (r - b).abs() < 30
  }
}

fn shows(bench: OpenBench, mark: Mark, hue: Hue) -> Bool {
  colors_in(bench, mark).count(color => is_hue(color, hue)) >= 5
}

test "the marks show on paper and on char in any light, and change when they burn" {
  set_time_limit(20m)
  bench = open_bench("Firebreak")
  (start, ring) = (Trial.firebreak.start(), Trial.firebreak.rings()[0])
  flower = Trial.firebreak.flowers()[1]

  // These keys give the lamp dim, the oxygen map in the dark, the map in the light, and neither.
  keys = ["l", "o", "l", "o"]
  for key in keys {
    bench.tab.press(key)
    bench.skip(600ms)
    expect shows(bench, start, :vermilion) and not shows(bench, start, :gold)
    expect shows(bench, ring, :verdigris) and not shows(bench, ring, :gold)
    expect shows(bench, flower, :rose) and not shows(bench, flower, :vermilion)
  }

  bench.tab.press("e")
  bench.skip(12s)
  expect bench.look_at(-56, -26) == :char and bench.look_at(-20, 12) == :char
  for key in keys {
    bench.tab.press(key)
    bench.skip(600ms)
    expect shows(bench, start, :vermilion) and is_hue(bench.color_at(60, -38.5), :gold)
    expect shows(bench, ring, :gold) and not shows(bench, ring, :verdigris)
    expect shows(bench, flower, :ash) and not shows(bench, flower, :rose)
  }
}
