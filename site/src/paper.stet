// How the sheet looks: paper, char, and the embers between them.
import shading { Rgb, Vec2, noise, rgb, saturate, smoothstep, vec2, white }
import ./bench { Bench }
import ./layers { Spot }

const cream = rgb(0.88, 0.8, 0.66)
const wet = rgb(0.3, 0.52, 0.85)
const toast = rgb(0.5, 0.24, 0.06)
const umber = rgb(0.075, 0.025, 0.008)
const soot = rgb(0.008, 0.007, 0.007)
const ash = rgb(0.05, 0.052, 0.06)

// Looking up each place a little way off makes the edges ragged, and hides the cells' squares.
pub fn frayed(at: Vec2) -> Vec2 {
  at + (vec2(noise(at * 1.1), noise(at * 1.1 + 71)) - 0.5) * 1.1
}

// Fibers lie every way in the paper. Rotating by a short vector also scales.
fn fibers(at: Vec2) -> F32 {
  (
    noise(at.rotate(vec2(0.8, 0.6)) * vec2(0.4, 2.2))
      + noise(at.rotate(vec2(0.5, -0.86)) * vec2(0.4, 2.2)) + noise(at * 0.12) * 0.6
  ) / 2.6
}

// Char shrinks into scales. This is 1 in the cracks between them.
fn cracks(at: Vec2) -> F32 {
  (1 - (noise(at * 0.55) - noise(at.rotate(vec2(0.45, 0.4)) + 31)).abs()).powi(12)
}

// The color of the sheet under a white light.
pub fn color(spot: Spot, at: Vec2) -> Rgb {
  grain = fibers(at)
  browning = saturate(spot.scorch * (0.9 + grain * 0.9))
  paper = (cream * (0.86 + grain * 0.26) * stain(spot.damp, grain))
    .mix(toast, smoothstep(0, 0.7, browning))
    .mix(umber, smoothstep(0.05, 0.6, spot.charred))

  // Ash gathers along the middle of a trail.
  ashen = smoothstep(0.7, 1, spot.scorch) * smoothstep(0.25, 0.9, noise(at * 0.17) + grain * 0.2)
    * (1 - cracks(at))
  paper.mix(soot.mix(ash, ashen), smoothstep(0.55, 0.95, spot.charred))
}

// Damp paper is darker and bluer, and darkest along the tide line where the water stopped.
fn stain(damp: F32, grain: F32) -> Rgb {
  tide_line = smoothstep(0.45, 0.1, damp) * 0.35
  white.mix(wet, smoothstep(0, 0.14, damp) * (0.35 + damp * 0.35 + grain * 0.4 + tide_line))
}

// The light that the embers give off.
pub fn embers(spot: Spot, at: Vec2, bench: Bench) -> Rgb {
  flicker =
    noise(at * 0.8 + vec2(bench.time * 1.7, 0)) + noise(at * 0.3 - vec2(0, bench.time * 2.3))
  fire_color(spot.glow * (0.55 + flicker * 0.5))
}

// As something gets hotter, it goes from dull red through orange to a pale yellow.
pub fn fire_color(heat: F32) -> Rgb {
  rgb(heat * 3.2, heat.powi(2) * 0.75, heat.powi(4) * 0.07) * saturate(heat * 3)
}
