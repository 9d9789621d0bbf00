// The draft that blows through the gap between the paper and the glass.
import ./cell { Wind, top_speed }

// How fast it blows toward the right, and toward the bottom.
pub data Draft { across: Wind = 0, down: Wind = 0 }

// `strength` runs from 0 to 1, and `angle` is where it blows to, clockwise from the right. The most
// interesting drafts are the faintest, so those take up most of the range.
pub fn Draft.of(strength: F32, angle: F32) -> Draft {
  speed = (strength * 0.15 + strength.powi(4) * 0.85) * top_speed
  Draft { across: to_wind(speed * angle.cos()), down: to_wind(speed * angle.sin()) }
}

fn to_wind(speed: F32) -> Wind { i32(speed.round().to_int_clamped(-top_speed, top_speed)) }
