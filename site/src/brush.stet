// The outline that shows how far the viewer's tool reaches.
import shading { Quad, Rgba, Vec2, rgb }
import ./bench { Bench }

pub data Brush { center: Vec2, radius: F32 }

pub fn Brush.quad(self) -> Quad { Quad.square(@center, @radius + 2) }

// A pale line beside a dark one shows on both paper and char.
pub fn Brush.color(self, at: Vec2, bench: Bench) -> Rgba {
  outside = (at - @center).length() - @radius
  shade = if outside < 0 { rgb(0.9, 0.85, 0.75) } else { rgb(0.02, 0.015, 0.01) }
  shade.with_alpha(bench.coverage(outside.abs() - bench.pixel) * 0.6)
}
