// How an air hole in the glass looks.
import shading { Quad, Rgba, Vec2, rgb, saturate, smoothstep }
import ./bench { Bench, shadow_direction }

const radius: F32 = 2.1

pub fn quad(center: Vec2) -> Quad { Quad.square(center, radius + 2) }

// A hole has a frosted rim, which is brightest on the side that faces the lamp.
pub fn color(from_center: Vec2, bench: Bench) -> Rgba {
  distance = from_center.length()
  facing = saturate(from_center.dot(shadow_direction) / radius * 0.5 + 0.5)
  rim = bench.coverage((distance - radius).abs() - 0.55)
  shadow = smoothstep(radius + 1.6, radius - 1, (from_center - shadow_direction * 0.5).length())
  frost = rgb(0.03, 0.25, 0.25).mix(rgb(0.75, 1.5, 1.7), facing.powi(2))
  rgb(0.01, 0.06, 0.07).mix(frost, rim).with_alpha(max(rim, shadow * 0.6))
}
