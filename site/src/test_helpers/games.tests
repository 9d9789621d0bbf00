// How to win each trial, and a judge to compare the referee with.
import shading { Vec2, vec2 }
import test_tabs { wait }
import ../cell { Cell }
import ../hand { Tool }
import ../mark { Mark }
import ../ruling { Verdict }
import ../trial { Trial }
import ./benches { OpenBench }
import ./readouts { wait_for_verdict }

// The presses that prepare a trial to be won.
pub fn winning_presses(trial: Trial) -> List<(Tool, List<Vec2>)> {
  match trial {
    :crosswind => []
    :firebreak => [(:water, [vec2(155, 64), vec2(76, 64)])]
    :stepping_stones => pricks(vec2(116, 44), vec2(150, 10))
      + pricks(vec2(46, 72), vec2(10, 65))
      + pricks(vec2(80, 114), vec2(80, 150))
    :needles_eye =>
      pricks(vec2(80, 80), vec2(116, 44)) + [(:water, [vec2(57, 73)]), (:water, [vec2(87, 103)])]
  }
}

fn pricks(from: Vec2, to: Vec2) -> List<(Tool, List<Vec2>)> {
  List.filled_by(4, k => (Tool.awl, [from.mix(to, F32(k) / 3)]))
}

// Starts Firebreak again, paints a wall of water at this height, lights it and gives the verdict.
// The nearer the wall is to the start mark, at -40, the less paper burns.
pub fn play_firebreak(bench: OpenBench, wall: F64?) -> Text {
  bench.tab.set_frame_rate(30)
  bench.tab.press("r")
  wait(600ms)
  bench.tab.press("2")
  if wall is some(y) { bench.drag(from: (75, y), to: (-4, y)) }
  bench.tab.press("e")
  wait_for_verdict(bench.tab)
}

// A slow, plain judge of one tick, written from the rules in README.md. It's meant to be a second
// copy, so it mustn't call the referee's code.
pub fn plain_verdict(trial: Trial, laid: [Cell], now: [Cell], is_drilled: Bool) -> Verdict? {
  burned = List
    .filled_by(now.size, k => k)
    .filter(k => now[k].fuel != laid[k].fuel)
    .map(k => vec2(F32(k % 160), F32(k / 160)) + 0.5)
  char = now.count(here => here.fuel < 500 and here.glow == 0)
  if trial.flowers().any(flower => touches(burned, flower)) { return :flower_burned }
  if trial.rings().all(ring => touches(burned, ring)) {
    return :won(i32((F64(char) / 25.6).round().to_int_clamped()))
  }

  if char > 0 and now.all(here => here.glow == 0) and not is_drilled { :fire_out } else { none }
}

fn touches(burned: [Vec2], mark: Mark) -> Bool {
  burned.any(at => (at - mark.center()).length() < F32(mark.radius))
}
