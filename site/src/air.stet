// Two ways to see the oxygen: specks that drift with the draft, and a map of how much is left.
import gpu
import shading {
  Quad, Rgb, Rgba, Vec2, direction, fract, random, rgb, saturate, sin, smoothstep, vec2, white,
}
import ./bench { Bench }
import ./sheet { Sheet }

const fresh_tint = rgb(0.26, 0.72, 1.9)
const contour_ink = rgb(0.03, 0.12, 0.36)
const mote_color = rgb(0.7, 1.15, 1.9)

const contour_count = 12

// Fresh air is tinted blue, with a contour line at each twelfth of it. The lines crowd together
// where an ember is drawing breath. `slope` is how much the oxygen changes across a pixel.
pub fn map(below: Rgb, oxygen: F32, slope: F32) -> Rgb {
  from_line = (fract(oxygen * contour_count) - 0.5).abs() / contour_count
  line = saturate(1.1 - from_line / max(slope, 0.00001))
  (below * white.mix(fresh_tint, oxygen) + contour_ink * (oxygen * 0.12)).mix(
    contour_ink,
    line * 0.7,
  )
}

// `home` runs from (0, 0) to (1, 1) across the sheet, and `phase` from 0 to 1.
pub data Mote { home: Vec2, phase: F32 }

pub fn motes(sheet: Sheet) -> gpu.Buffer<Mote> {
  gpu.Buffer.filled_by(sheet.grid.cells.size / 110 + 1, k => Mote {
    home: vec2(random(k * 3), random(k * 3 + 1)),
    phase: random(k * 3 + 2),
  })
}

// `drift` is how far the draft has carried things, in sheets. A mote that leaves by one edge comes
// back at the other, and in a stronger `breeze` it's a longer streak.
pub fn Mote.quad(self, bench: Bench, drift: Vec2, breeze: Vec2) -> Quad {
  wander = direction(bench.time * (@phase - 0.5) + @phase * 90) * 2.5
  at = (@home + drift + wander / bench.size).map(fract) * bench.size
  Quad.stroke(at - breeze * (3 + @phase * 5) - 0.01, at, 0.45 + @phase * 0.25)
}

// Motes fade where the oxygen has been used, so each ember has a clearing around it.
pub fn Mote.color(self, uv: Vec2, bench: Bench, oxygen: F32) -> Rgba {
  twinkle = smoothstep(-0.6, 1, sin(bench.time * 0.9 + @phase * 200))
  shape = smoothstep(0.5, 0.1, (uv - 0.5).length())
  mote_color.with_alpha(shape * twinkle * smoothstep(0.25, 1, oxygen) * 0.8)
}
