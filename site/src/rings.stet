// The round things on top of the glass: its air holes, and the outline of the viewer's brush.
import shading { Quad, Rgba, Vec2, rgb, saturate, smoothstep }
import ./bench { Bench, shadow_direction }

const hole_radius: F32 = 2.1

pub fn hole_quad(center: Vec2) -> Quad { Quad.square(center, hole_radius + 2) }

// A hole has a frosted rim, which is brightest on the side that faces the lamp.
pub fn hole_color(from_center: Vec2, bench: Bench) -> Rgba {
  distance = from_center.length()
  facing = saturate(from_center.dot(shadow_direction) / hole_radius * 0.5 + 0.5)
  rim = bench.coverage((distance - hole_radius).abs() - 0.55)
  shadow =
    smoothstep(hole_radius + 1.6, hole_radius - 1, (from_center - shadow_direction * 0.5).length())
  frost = rgb(0.03, 0.25, 0.25).mix(rgb(0.75, 1.5, 1.7), facing.powi(2))
  rgb(0.01, 0.06, 0.07).mix(frost, rim).with_alpha(max(rim, shadow * 0.6))
}

pub data Brush { center: Vec2, radius: F32 }

pub fn Brush.quad(self) -> Quad { Quad.square(@center, @radius + 2) }

// A pale line beside a dark one shows on both paper and char.
pub fn Brush.color(self, at: Vec2, bench: Bench) -> Rgba {
  outside = (at - @center).length() - @radius
  shade = if outside < 0 { rgb(0.9, 0.85, 0.75) } else { rgb(0.02, 0.015, 0.01) }
  shade.with_alpha(bench.coverage(outside.abs() - bench.pixel) * 0.6)
}
