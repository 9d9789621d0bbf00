// An unseen hand that prepares each sheet and lights it. It has only the viewer's own tools.
import shading { Vec2, vec2 }
import ./hand { Hand, Tool, Touch }
import ./ration { Ration }
import ./sheet { Sheet, has_no_new_holes, has_no_new_share, has_same_heat, has_same_paper_and_air }

// One press of a tool, which passes the points of its path at even intervals.
pub data Gesture { tool: Tool, path: List<Vec2>, seconds: F32 } where path.size >= 2

// Plants the drill, and rubs it to and fro for long enough to start an ember.
pub fn drill(at: Vec2) -> Gesture {
  path = List.filled_by(10, k => at + vec2(F32(k % 2) * 9, 0))
  Gesture { tool: :drill, path, seconds: 1.1 }
}

// `elapsed` is the time that has been spent on the first gesture that's left.
pub type Attendant { pub readonly hand: Hand, to_do: List<Gesture>, elapsed: F32 = 0 }

// The hand rests this long after each gesture, which gives the drill time to lift away.
const pause_seconds: F32 = 0.25

pub fn Attendant.new(gestures: List<Gesture>, ration: Ration? = none) -> Attendant {
  Attendant { hand: Hand(ration: ration), to_do: gestures }
}

pub fn Attendant.add(edit self, gesture: Gesture) { @to_do.push(gesture) }

pub fn Attendant.is_done(self) -> Bool { @to_do.is_empty() }

pub fn Attendant.tick(edit self, seconds: F32, edit sheet: Sheet) {
  claim sheet.follows_from(old sheet)
  claim has_same_paper_and_air(sheet, old sheet) and has_no_new_share(sheet, old sheet)
  claim if old (@is_done() and not @hand.is_using(:drill)) { has_same_heat(sheet, old sheet) }
  claim if not @hand.is_using(:awl) { has_no_new_holes(sheet, old sheet) }

  if @to_do.first() is some(gesture) {
    @hand.move(gesture.touch_at(@elapsed), edit sheet, :permanent)
    prove @hand.is_using(:awl) or has_no_new_holes(sheet, old sheet)
    @elapsed += seconds
    if @elapsed > gesture.seconds + pause_seconds {
      _ = @to_do.remove(0)
      @elapsed = 0
    }
  }

  @hand.tick(seconds, edit sheet)
}

// The hand stays down for a moment at the end, so that it's sure to reach the last point.
fn Gesture.touch_at(self, elapsed: F32) -> Touch {
  progress = min(elapsed / @seconds, 1) * F32(@path.size - 1)
  k = progress.to_int_clamped(0, @path.size - 2)
  at = @path[k].mix(@path[k + 1], progress - F32(k))
  Touch { at, tool: @tool, is_pressed: elapsed < @seconds + 0.05 }
}
