// The workbench, the pane of glass and the lamp, and where they all are in the window. Lengths are
// in cells, from the top left corner of the paper.
import shading { Camera2d, Rgb, Vec2, exp, floor, fract, noise, rgb, saturate, smoothstep, vec2 }

// The glass reaches this far past the paper, and its clips a little farther.
const overhang: F32 = 6
const margin: F32 = 11

const lamp_color = rgb(1, 0.77, 0.5)
const brass = rgb(0.75, 0.48, 0.16)

// The lamp stands beyond the top left corner, so shadows fall this way.
pub const shadow_direction = vec2(0.6, 0.8)

// Where things are in the window, in CSS pixels. `room` is the part that the controls leave free.
pub data Layout { window: Vec2, room_at: Vec2, room: Vec2 }

// The part of the world that the window shows, if a sheet of this size is to fill its room.
pub fn Layout.camera(self, sheet_size: Vec2) -> Camera2d {
  needed = (sheet_size + margin * 2) / @room.max(vec2(1, 1))
  cells_per_pixel = max(needed.x, needed.y)
  Camera2d {
    top_left: sheet_size / 2 - (@room_at + @room / 2) * cells_per_pixel,
    size: @window * cells_per_pixel,
  }
}

// The place on the sheet that's under a point of the window.
pub fn Layout.to_sheet(self, point: Vec2, sheet_size: Vec2) -> Vec2 {
  camera = @camera(sheet_size)
  camera.top_left + point / @window.max(vec2(1, 1)) * camera.size
}

// What every shader needs to know. `size` is the sheet's, and `pixel` is how wide a pixel is.
// `lamp` runs from 0, at its lowest, to 1.
pub data Bench { size: Vec2, pixel: F32, time: F32, lamp: F32 }

// How much of a pixel a shape covers, if the pixel is this far outside it.
pub fn Bench.coverage(self, distance: F32) -> F32 { saturate(0.5 - distance / @pixel) }

// How far a point is outside a box with round corners, whose center is at the origin.
pub fn outside_box(at: Vec2, half_size: Vec2, rounding: F32) -> F32 {
  past = at.abs() - half_size + rounding
  past.max(Vec2.zero()).length() + min(max(past.x, past.y), 0) - rounding
}

pub fn Bench.outside_paper(self, at: Vec2) -> F32 { outside_box(at - @size / 2, @size / 2, 0.5) }

fn Bench.outside_glass(self, at: Vec2) -> F32 {
  outside_box(at - @size / 2, @size / 2 + overhang, 3)
}

// The lamp is kept low, so that the embers outshine the paper.
pub fn Bench.lamplight(self, at: Vec2) -> Rgb {
  from_pool = (at - @size * vec2(0.44, 0.4)) / @size
  lamp_color * (0.6 * (0.014 + @lamp.powi(2)) * exp(from_pool.length_squared() * -3.2))
    + rgb(0.014, 0.02, 0.04)
}

// Walnut planks, with the shadows of the paper and the glass on them.
pub fn Bench.wood(self, at: Vec2) -> Rgb {
  plank = floor(at.y / 61)
  along = vec2(at.x + plank * 313, at.y)
  growth_lines = fract(noise(along * vec2(0.004, 0.05)) * 7)
  grain = growth_lines * 0.45 + noise(along * vec2(0.04, 1.4)) * 0.55
  seam = smoothstep(0, 0.012, fract(at.y / 61))
  under_paper = smoothstep(2.5, -1, @outside_paper(at - shadow_direction))
  under_rim = smoothstep(3.5, 0, (@outside_glass(at - shadow_direction * 2.5) + 1).abs())
  rgb(0.075, 0.04, 0.024).mix(rgb(0.2, 0.11, 0.055), grain)
    * ((0.4 + seam * 0.6) * (1 - under_paper * 0.7) * (1 - under_rim * 0.6))
}

// How `below` looks through the glass, whose ground edge is green and catches the `light`.
pub fn Bench.through_glass(self, below: Rgb, at: Vec2, light: Rgb) -> Rgb {
  outside = @outside_glass(at)
  toward_lamp = saturate((@outside_glass(at - shadow_direction) - outside) * 0.6 + 0.45)
  edge = rgb(0.2, 0.5, 0.42) * (smoothstep(-2.2, 0, outside).powi(2) * (0.3 + toward_lamp))

  slant = (at.x + at.y * 0.7) / (@size.x + @size.y * 0.7)
  gleam = smoothstep(0.1, 0.03, (slant - 0.27).abs()) + smoothstep(0.025, 0.01, (slant - 0.4).abs())
  sheen = rgb(0.7, 0.95, 1) * (gleam * 0.011 + smoothstep(0, 1, @outside_paper(at)) * 0.035)
  @under_clips(below + (edge + sheen) * light * @coverage(outside), at, light)
}

// A brass screw holds down each corner of the glass.
fn Bench.under_clips(self, below: Rgb, at: Vec2, light: Rgb) -> Rgb {
  // A point that's just halfway between two corners has to be given to one of them.
  corner = (at - @size / 2).map(past_middle => shading.step(0, past_middle))
  from_center = at - corner * (@size + 4) + 2
  distance = from_center.length()
  shadow = smoothstep(8.5, 4, (from_center - shadow_direction * 2).length())
  dome = 0.9 - from_center.dot(shadow_direction) * 0.14 + noise(vec2(distance * 5, 0)) * 0.3
  slot =
    smoothstep(0.4, 0.8, from_center.dot(shading.direction(corner.x * 2 + corner.y + 0.4)).abs())
  (below * (1 - shadow * 0.7)).mix(
    brass * (light + 0.1 * light.map(shading.sqrt)) * (dome * (0.15 + slot)),
    @coverage(distance - 5.5),
  )
}
