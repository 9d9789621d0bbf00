// The trials: what's printed on each sheet, and what the viewer is given to win it with.
import math { tau }
import ./draft { Breeze }
import ./mark { Mark }

// Every trial's sheet has this many cells on a side, in any window.
pub const side = 160

// `seed` picks the paper.
pub table Trial   | title: Str        | drops: u8 | holes: u8 | is_draft_locked: Bool | seed: u16 {
  crosswind       | "Crosswind"       | 0         | 0         | false                 | 1
  firebreak       | "Firebreak"       | 8         | 0         | true                  | 2
  stepping_stones | "Stepping stones" | 0         | 12        | true                  | 3
  needles_eye     | "Needle's eye"    | 2         | 4         | false                 | 4
}

pub table Trial.aim(self) -> Str {
  :crosswind       => "Turn the draft, and coax the ember to the ring."
  :firebreak       => "Reach the ring, and keep the fire from the flowers."
  :stepping_stones => "Lay trails of air holes, and reach all three rings."
  :needles_eye     => "Reach both rings, and spare all four flowers."
}

pub fn Trial.next(self) -> Trial { Trial.all[(Int(self) + 1) % Trial.all.size] }

// The draft that it's laid with. One that's much stronger would win Crosswind by itself, since its
// fire creeps back downwind.
pub table Trial.breeze(self) -> Breeze {
  :crosswind       => Breeze { strength: 0.5 }
  :firebreak       => Breeze { strength: 1 }
  :stepping_stones => Breeze {}
  :needles_eye     => Breeze { strength: 0.7, angle: tau * 3 / 8 }
}

pub table Trial.start(self) -> Mark {
  :crosswind       => Mark { kind: :start, x: 44, y: 116, radius: 8 }
  :firebreak       => Mark { kind: :start, x: 140, y: 40, radius: 8 }
  :stepping_stones => Mark { kind: :start, x: 80, y: 80, radius: 8 }
  :needles_eye     => Mark { kind: :start, x: 24, y: 136, radius: 8 }
}

// In still air, a fire that's left alone gets nearly everywhere but the very edges.
pub fn Trial.rings(self) -> List<Mark> {
  match self {
    :crosswind => [ring(136, 32, 8)]
    :firebreak => [ring(24, 40, 8)]
    :stepping_stones => [ring(153, 7, 5), ring(7, 64, 5), ring(80, 153, 5)]
    :needles_eye => [ring(72, 88, 7), ring(124, 36, 7)]
  }
}

// A dab of water covers one of the small flowers, but not one of the large.
pub fn Trial.flowers(self) -> List<Mark> {
  match self {
    :crosswind | :stepping_stones => []
    :firebreak => [flower(108, 96, 10), flower(76, 92, 10), flower(88, 124, 10)]
    :needles_eye => [flower(57, 73, 6), flower(87, 103, 6), flower(84, 28, 6), flower(132, 76, 6)]
  }
}

pub fn Trial.marks(self) -> List<Mark> { [@start()] + @rings() + @flowers() }

fn ring(x: u8, y: u8, radius: u8) -> Mark { Mark { kind: :ring, x, y, radius } }

fn flower(x: u8, y: u8, radius: u8) -> Mark { Mark { kind: :flower, x, y, radius } }
