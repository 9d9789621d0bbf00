// How a trial's marks look: a dark engraved line, colored in by hand. The line shows on paper, and
// the color on char. Each mark's outermost line is the edge of the paper that counts for it.
import math { tau }
import shading {
  Quad, Rgb, Rgba, Vec2, direction, noise, rgb, round, sin, smoothstep, transparent, vec2,
}
import ./bench { Bench }
import ./referee { Watch }

const sepia = rgb(0.02, 0.009, 0.007)
const vermilion = rgb(1, 0.14, 0.06)
const verdigris = rgb(0.07, 0.75, 0.85)
const gold = rgb(1.5, 0.95, 0.14)
const rose = rgb(1, 0.13, 0.4)
const blush = rgb(1.3, 0.85, 1.05)
const leaf = rgb(0.14, 0.5, 0.16)
const ashen = rgb(1, 1.1, 1.35)

pub fn quad(watch: Watch) -> Quad { Quad.square(watch.mark.center(), F32(watch.mark.radius) + 2) }

// A mark under a white light.
pub fn color(watch: Watch, at: Vec2, bench: Bench) -> Rgba {
  radius = F32(watch.mark.radius)
  var plate = Plate { pixel: bench.pixel / radius, line: max(0.26, bench.pixel * 0.75) / radius }
  from_center = (at - watch.mark.center()) / radius
  match watch.mark.kind {
    :start => plate.print_start(from_center, watch.has_burned)
    :ring => plate.print_ring(from_center, watch.has_burned)
    :flower => plate.print_flower(from_center, watch.has_burned)
  }

  // The paper's grain shows through.
  Rgba { a, .. } = plate.paint
  (plate.paint.rgb() / max(a, 0.001)).with_alpha(a * (0.84 + noise(at * 1.9) * 0.16))
}

// One pixel of a mark, as it's built up. Lengths are in radii, and `paint` is scaled by its alpha.
data Plate { pixel: F32, line: F32, paint: Rgba = transparent }

fn Plate.wash(edit self, outside: F32, color: Rgb) {
  @paint = @paint.mix(color.opaque(), smoothstep(@pixel, -@pixel, outside * 1.5))
}

// Prints a shape that this pixel is so far outside, with a dark line around it.
fn Plate.print(edit self, outside: F32, color: Rgb) {
  // On a small screen, the shape is fattened so that its color isn't lost between the pixels.
  fattened = outside - @pixel * 0.25
  @wash(fattened - @line, sepia)
  @wash(fattened, color)
}

// Turns a place to within half a step of the right, so that one shape is repeated all the way
// round.
fn folded(at: Vec2, count: F32) -> Vec2 {
  step = tau / count
  at.rotate(direction(round(at.y.atan2(at.x + 0.00001) / step) * -step))
}

// A flame in a beaded rim. It's hollow until it's been lit.
fn Plate.print_start(edit self, at: Vec2, has_burned: Bool) {
  @print((at.length() - 0.94).abs() - 0.045, vermilion)
  @print((folded(at, 16) - vec2(0.75, 0)).length() - 0.035, vermilion)

  flame = outside_flame(at)
  @print(if has_burned { flame } else { (flame + 0.04).abs() - 0.04 }, vermilion)
  if has_burned { @wash(outside_flame((at - vec2(0, 0.2)) * 1.8) / 1.8, gold) }
}

// A disc that's drawn up into a wavering point.
fn outside_flame(at: Vec2) -> F32 {
  height = max(0.16 - at.y, 0)
  across = (at.x - sin(height * 8) * height * 0.16).abs()
  if height == 0 { return (at - vec2(0, 0.16)).length() - 0.32 }
  max((across - smoothstep(0.85, 0, height) * 0.32) * 0.85, height - 0.74)
}

// A target, which is gilded and given a star once it's been reached.
fn Plate.print_ring(edit self, at: Vec2, has_burned: Bool) {
  @print((at.length() - 0.89).abs() - 0.095, if has_burned { gold } else { verdigris })
  if has_burned {
    @print((folded(at.perpendicular(), 5).abs() - vec2(0.66, 0)).dot(vec2(0.36, 0.93)), gold)
  } else {
    @print((at.length() - 0.5).abs() - 0.035, verdigris)
    @print(at.length() - 0.13, verdigris)
  }
}

// A dog rose, which shrivels and is struck out when it burns.
fn Plate.print_flower(edit self, at: Vec2, has_burned: Bool) {
  @print((at.length() - 0.975).abs() - 0.012, if has_burned { ashen } else { leaf })
  bloom = at.perpendicular() * (if has_burned { 1.25 } else { 1 })

  sepal = folded(-bloom, 5).abs()
  @print((sepal - vec2(0.55, -0.33)).length() - 0.5, if has_burned { ashen * 0.5 } else { leaf })

  petal = folded(bloom, 5).abs()
  lobe = (petal - vec2(0.55, 0.08)).length() - 0.27
  outside = min(lobe, max(petal.x - 0.5, petal.dot(vec2(-0.53, 0.85))))
  veins = sin(petal.y / max(petal.x, 0.05) * 24) * 0.05
  tint = blush.mix(rose, smoothstep(0.15, 0.75, bloom.length() + veins))
  @print(outside, if has_burned { ashen } else { tint })
  @print(bloom.length() - 0.13, if has_burned { ashen } else { gold })

  if has_burned {
    @print(max((at.x.abs() - at.y.abs()).abs() * 0.707 - 0.07, at.length() - 0.93), vermilion)
  } else {
    @wash((folded(bloom, 10) - vec2(0.25, 0)).length() - 0.028, sepia)
  }
}
