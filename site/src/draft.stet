// The draft that blows through the gap between the paper and the glass.
import shading { Vec2, direction }
import ./cell { Wind, top_speed }

// A draft as the viewer sets it. `strength` runs from 0 to 1, and `angle` is where it blows to, in
// radians clockwise from the right.
pub data Breeze { strength: F32 = 0, angle: F32 = 0 }

pub fn Breeze.vector(self) -> Vec2 { direction(@angle) * @strength }

pub fn Breeze.name(self) -> Str {
  if @strength == 0 { return "still" }
  if @strength < 0.35 { return "faint" }
  if @strength < 0.55 { return "gentle" }
  if @strength < 0.8 { "steady" } else { "strong" }
}

// A draft as the cells feel it: how fast it blows toward the right, and toward the bottom.
pub data Draft { across: Wind = 0, down: Wind = 0 }

// The most interesting drafts are the faintest, so those take up most of a breeze's range.
pub fn Draft.of(breeze: Vec2) -> Draft {
  velocity = breeze * ((0.12 + breeze.length().powi(3) * 0.88) * top_speed)
  Draft { across: to_wind(velocity.x), down: to_wind(velocity.y) }
}

fn to_wind(speed: F32) -> Wind { i32(speed.round().to_int_clamped(-top_speed, top_speed)) }
