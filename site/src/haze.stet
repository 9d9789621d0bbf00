// What lingers after an ember has passed: a dull glow in the char, and smoke that drifts with the
// draft. They're only for looks, and the cells never feel them.
import graphics { Texture, create_writable_texture }
import shading { Rgba, Vec2, exp, noise, rgba, saturate, smoothstep, vec2 }
import ./cell { Cell }
import ./sheet { Sheet, center_of }

// How many cells a second the strongest draft seems to carry things.
pub const drift_speed: F32 = 42

// The texture's red is the afterglow, and its green is the smoke.
pub type Haze { pub readonly texture: Texture, spare: Texture }

pub fn Haze.new(sheet: Sheet) -> Haze {
  (width, height) = (sheet.grid.width, sheet.grid.height)
  Haze {
    texture: create_writable_texture(width, height),
    spare: create_writable_texture(width, height),
  }
}

pub fn Haze.advance(edit self, sheet: Sheet, breeze: Vec2, time: F32, seconds: F32) {
  (grid, size, before) = (sheet.grid, sheet.size(), @texture)
  @spare.fill((x, y) => {
    (here, at) = (grid.at(x, y), center_of(x, y))
    afterglow = max(before.load(x, y).r * exp(seconds * -0.75), saturate(F32(here.glow) / 9))

    // The smoke that's here now is what was a little way upwind.
    source = at - (breeze * drift_speed + eddies(at, time)) * seconds
    carried = before.sample(source / size).g * smoothstep(-1, 2, min_edge_distance(source, size))
    haze_over(here, afterglow, min(carried * exp(seconds * -0.55) + fumes(here) * seconds, 2))
  })

  swap(edit @texture, edit @spare)
}

// Puts out the afterglow wherever the sheet is damp, and lets no time pass.
pub fn Haze.quench(edit self, sheet: Sheet) {
  (grid, before) = (sheet.grid, @texture)
  @spare.fill((x, y) => {
    was = before.load(x, y)
    haze_over(grid.at(x, y), was.r, was.g)
  })

  swap(edit @texture, edit @spare)
}

// A damp cell keeps no afterglow, so there's none to come back when it dries.
fn haze_over(here: Cell, afterglow: F32, smoke: F32) -> Rgba {
  rgba(if here.water > 0 { 0 } else { afterglow }, smoke, 0, 0)
}

fn min_edge_distance(at: Vec2, size: Vec2) -> F32 {
  nearest = at.min(size - at)
  min(nearest.x, nearest.y)
}

// Embers smoke, and so does paper under the drill before it catches. Damp paper steams.
fn fumes(here: Cell) -> F32 {
  if here.is_char() { return 0 }
  if here.water > 0 { return smoothstep(1000, 2000, F32(here.heat)) * 5 }
  smoothstep(2500, 6000, F32(here.heat)) * 4
}

// Flowing along the contours of a noise stirs the smoke without piling it up anywhere.
fn eddies(at: Vec2, time: F32) -> Vec2 {
  place = at * 0.07 + vec2(time * 0.21, time * -0.17)
  level = noise(place)
  slope = vec2(noise(place + vec2(0.1, 0)) - level, noise(place + vec2(0, 0.1)) - level)
  slope.perpendicular() * 130
}
