// How the sheet looks: paper, char, and the embers between them.
import shading { Rgb, Vec2, fract, noise, rgb, saturate, smoothstep, vec2, white }
import ./bench { Bench }
import ./layers { Spot }

const cream = rgb(0.92, 0.86, 0.72)
const ink = rgb(0.3, 0.2, 0.14)
const wet = rgb(0.3, 0.52, 0.85)
const toast = rgb(0.5, 0.24, 0.06)
const umber = rgb(0.075, 0.025, 0.008)
const soot = rgb(0.008, 0.007, 0.007)
const ash = rgb(0.05, 0.052, 0.06)

// Fibers lie every way in the paper. Rotating by a short vector also scales.
fn fibers(at: Vec2) -> F32 {
  (
    noise(at.rotate(vec2(0.8, 0.6)) * vec2(0.4, 2.2))
      + noise(at.rotate(vec2(0.5, -0.86)) * vec2(0.4, 2.2)) + noise(at * 0.12) * 0.6
  ) / 2.6
}

// It's squared paper from a laboratory notebook, with every fifth line a little bolder.
fn squares(at: Vec2, bench: Bench) -> F32 {
  from_center = at - bench.size / 2
  max(grid_lines(from_center, 8, bench) * 0.13, grid_lines(from_center, 40, bench) * 0.3)
}

fn grid_lines(at: Vec2, spacing: F32, bench: Bench) -> F32 {
  from_line = ((at / spacing + 0.5).map(fract) - 0.5).abs() * spacing
  bench.coverage(min(from_line.x, from_line.y) - bench.pixel * 0.5)
}

// Char shrinks into scales. This is 1 in the cracks between them.
fn cracks(at: Vec2) -> F32 {
  (1 - (noise(at * 0.55) - noise(at.rotate(vec2(0.45, 0.4)) + 31)).abs()).powi(12)
}

// Noise at three scales, each turned a different way so that its grid doesn't show.
fn drifts(at: Vec2) -> F32 {
  noise(at.rotate(vec2(0.05, 0.03))) * 0.45
    + noise(at.rotate(vec2(0.06, -0.15))) * 0.3
    + noise(at.rotate(vec2(0.4, 0.17))) * 0.25
}

// The color of the sheet under a white light.
pub fn color(spot: Spot, at: Vec2, bench: Bench) -> Rgb {
  grain = fibers(at)

  // Paper browns beside char, and just ahead of an ember.
  browning = saturate((spot.scorch + spot.bloom * 1.6) * (0.9 + grain * 0.9))
  paper = (cream.mix(ink, squares(at, bench)) * (0.82 + grain * 0.34) * stain(spot.damp, grain))
    .mix(toast, smoothstep(0, 0.7, browning))
    .mix(umber, smoothstep(0.05, 0.6, spot.charred + spot.bloom * 0.9))

  // Ash gathers along the middle of a trail.
  ashen = smoothstep(0.7, 1, spot.scorch) * smoothstep(0.25, 0.8, drifts(at)) * (1 - cracks(at))
  paper.mix(soot.mix(ash, ashen), smoothstep(0.55, 0.95, spot.charred))
}

// Damp paper is darker and bluer, and darkest along the tide line where the water stopped.
fn stain(damp: F32, grain: F32) -> Rgb {
  tide_line = smoothstep(0.45, 0.1, damp) * 0.35
  white.mix(wet, smoothstep(0, 0.14, damp) * (0.35 + damp * 0.35 + grain * 0.4 + tide_line))
}

// The light that the embers give off.
pub fn embers(spot: Spot, at: Vec2, bench: Bench) -> Rgb {
  flicker =
    noise(at * 0.8 + vec2(bench.time * 1.7, 0)) + noise(at * 0.3 - vec2(0, bench.time * 2.3))

  // The afterglow stays longest in the cracks.
  lingering =
    spot.afterglow * (0.1 + spot.afterglow.powi(2) * 0.35 + cracks(at) * 0.5) * spot.charred
  fire_color(max(spot.glow * 1.4, lingering) * (0.55 + flicker * 0.5))
}

// As something gets hotter, it goes from dull red through orange to a pale yellow.
pub fn fire_color(heat: F32) -> Rgb {
  rgb(heat * 3.2, heat.powi(2) * 0.75, heat.powi(4) * 0.07) * saturate(heat * 3)
}
