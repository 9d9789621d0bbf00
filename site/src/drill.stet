// A bow drill. Its tip stays where it's planted, and heats the paper as it spins.
import math { tau }
import shading { Vec2, modulo, saturate }

const fastest_spin: F32 = 1.5

// `spin` settles at 1 if the drill is only held, and goes higher if it's rubbed. `bow_angle` is
// how far the bow has got in its cycle, and `presence` falls to 0 as the drill is lifted away.
pub data Drill { tip: Vec2 = Vec2.zero(), spin: F32 = 0, bow_angle: F32 = 0, presence: F32 = 0 }

// Each fresh start loses the speed that the drill had.
pub fn Drill.plant(edit self, tip: Vec2) { (@tip, @spin) = (tip, 0) }

// `distance` is how far the hand has moved, in cells.
pub fn Drill.rub(edit self, distance: F32) { @spin = min(@spin + distance * 0.01, fastest_spin) }

pub fn Drill.tick(edit self, seconds: F32, is_held: Bool) {
  @spin += (if is_held { 1 - @spin } else { @spin * -8 }) * seconds
  @bow_angle = modulo(@bow_angle + @spin * seconds * 19, tau)
  @presence = saturate(@presence + (if is_held { 9 } else { -4 }) * seconds)
}

// The heat that its tip makes in a second.
pub fn Drill.friction(self) -> F32 { @spin * @spin * 140_000 }
