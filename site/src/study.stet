// The sheets that can be laid on the bench. Each is planned for a sheet that's wider than it's
// tall, and is turned on its side for one that isn't.
import math { pi, tau }
import shading { Vec2, direction, mix, noise, random, sin, smoothstep, vec2 }
import ./attendant { Gesture, drill }
import ./draft { Breeze }

pub table Study | title: Str       | caption: Str {
  lace          | "Lace"           | "In a faint draft, each finger starves its neighbors."
  dying_wind    | "Dying wind"     | "One broad front splits up as its draft fails."
  spiral        | "Pinhole spiral" | "The fire follows the air that leaks in."
  islands       | "Damp islands"   | "The fingers feel their way around wet paper."
  weathervane   | "Weathervane"    | "Embers crawl into the wind, wherever it turns."
  still_air     | "Still air"      | "No fresh air is coming, so it's a race for what's left."
  maze          | "Wet maze"       | "An ember slips through each gap, and starts a new tree."
  blank         | "Blank sheet"    | "This one is all yours."
}

// The studies come round in order, leaving out the blank sheet.
pub fn Study.next(self) -> Study {
  shown = Study.all.filter(study => study != :blank)
  shown.first_where(study => Int(study) > Int(self)) else :lace
}

// ## The draft

// The draft that's set this many seconds after the sheet was laid. The fire has farther to go on a
// larger sheet, so the changes take longer there.
pub fn Study.breeze(self, size: Vec2, seconds: F32) -> Breeze {
  planned = @planned_breeze(seconds * 9 / max(size.x, size.y))
  if is_upright(size) { Breeze { ..planned, angle: pi / 2 - planned.angle } } else { planned }
}

// `progress` is about 1 when a fire would have crossed the sheet.
fn Study.planned_breeze(self, progress: F32) -> Breeze {
  match self {
    :lace | :blank => Breeze { strength: 0.25 }
    :dying_wind => Breeze { strength: mix(0.9, 0.12, smoothstep(0.1, 0.55, progress)) }
    :islands => Breeze { strength: 0.36 }
    :weathervane => Breeze { strength: 0.52, angle: sin(progress * tau * 2.5) * 1.5 }
    :maze => Breeze { strength: 0.3 }
    :spiral | :still_air => Breeze {}
  }
}

fn is_upright(size: Vec2) -> Bool { size.y > size.x }

// ## What the attendant does

pub fn Study.gestures(self, size: Vec2, seed: u16) -> List<Gesture> {
  if not is_upright(size) { return @planned_gestures(size, seed) }
  @planned_gestures(transposed(size), seed)
    .map(gesture => Gesture { ..gesture, path: gesture.path.map(transposed) })
}

fn transposed(point: Vec2) -> Vec2 { vec2(point.y, point.x) }

fn Study.planned_gestures(self, size: Vec2, seed: u16) -> List<Gesture> {
  downwind = size * vec2(0.9, 0.5)
  match self {
    :lace => [drill(size * vec2(0.76, 0.5))]
    :dying_wind => [drill(size * vec2(0.95, 0.3)), drill(size * vec2(0.95, 0.7))]
    :spiral => [spiral(size), drill(size / 2)]
    :islands => [drill(downwind)] + List.filled_by(7, k => island(size, k, seed))
    :weathervane => [drill(downwind)]
    :still_air => [drill(size / 2)]
    :maze => [drill(downwind)] + List.filled_by(3, k => wall(size, k))
    :blank => []
  }
}

fn spiral(size: Vec2) -> Gesture {
  path = List.filled_by(200, k => {
    outward = (F32(k) / 199).sqrt()
    size / 2 + direction(outward * tau * 2.25) * size * (outward * 0.46)
  })

  Gesture { tool: :awl, path, seconds: 2.5 }
}

// The islands are spread along the sheet, high and low by turns. Each is painted from its middle
// outward, in a spiral that bulges here and there.
fn island(size: Vec2, number: Int, seed: u16) -> Gesture {
  luck = Int(seed) * 32 + number * 2
  center =
    size * vec2(0.7 - F32(number) * 0.095, 0.16 + F32(number * 2 % 3) * 0.29 + random(luck) * 0.1)
  radius = size.y * (0.03 + random(luck + 1) * 0.07)
  path = List.filled_by(49, k => {
    outward = direction(F32(k) / 12 * tau)
    bulge = 0.3 + noise(outward * 0.9 + random(luck) * 99)
    center + outward * (radius * bulge * min(F32(k) / 36, 1))
  })

  Gesture { tool: :water, path, seconds: 0.6 }
}

// The walls come from the top and the bottom by turns.
fn wall(size: Vec2, number: Int) -> Gesture {
  path = List.filled_by(25, k => {
    reach = F32(k) / 24 * 0.72
    bend = sin(reach * 7 + F32(number)) * 0.015
    size * vec2(0.72 - F32(number) * 0.24 + bend, if number % 2 == 0 { reach } else { 1 - reach })
  })

  Gesture { tool: :water, path, seconds: 0.7 }
}
