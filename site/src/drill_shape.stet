// How a drill looks: a leaning spindle with a stone cap, and a bow whose cord is wound around it.
import shading {
  Quad, Rgb, Rgba, Vec2, black, clamp, fract, noise, rgb, saturate, sin, smoothstep, vec2,
}
import ./bench { Bench, shadow_direction }
import ./drill { Drill }

// The spindle points this way from its tip.
const lean = vec2(0.33, -0.944)
const spindle_length: F32 = 58
const cord_height: F32 = 30
const half_bow: F32 = 46

const cedar = rgb(0.62, 0.3, 0.1)
const hazel = rgb(0.25, 0.09, 0.03)
const leather = rgb(0.16, 0.025, 0.015)
const slate = rgb(0.13, 0.15, 0.17)

pub fn quad(drill: Drill) -> Quad { Quad.square(drill.tip + vec2(22, -12), 105) }

// The drill and its shadow, under a white light.
pub fn color(drill: Drill, at: Vec2, bench: Bench) -> Rgba {
  lift = lean * ((1 - drill.presence).powi(2) * 26)
  from_tip = at - drill.tip

  // The higher a part is, the farther its shadow falls from it, and the softer that is.
  height = max(from_tip.dot(lean), 0)
  shaded = from_tip - lift * 0.5 - shadow_direction * (height * 0.32)
  shadow = parts(drill, upright(shaded), blur: 1 + height * 0.09).a * 0.5
  both = over(black.with_alpha(shadow), parts(drill, upright(from_tip - lift), bench.pixel))
  (both.rgb() / max(both.a, 0.001)).with_alpha(both.a * drill.presence)
}

// Measures a place across the spindle, and up it.
fn upright(from_tip: Vec2) -> Vec2 { vec2(from_tip.dot(lean.perpendicular()), from_tip.dot(lean)) }

// From here on, colors are scaled by their alpha, which makes them simple to lay over each other.
fn parts(drill: Drill, at: Vec2, blur: F32) -> Rgba {
  slide = sin(drill.bow_angle) * 22
  on_bow = vec2(at.x - slide, at.y - cord_height)
  behind = over(bow(on_bow, blur), spindle(at, turn: slide * 0.2, blur))
  over(over(behind, cord(at, on_bow, blur)), cap(at, blur))
}

fn over(below: Rgba, above: Rgba) -> Rgba { below * (1 - above.a) + above }

// A part's color at a pixel that's this far outside it.
fn shape(paint: Rgb, outside: F32, blur: F32) -> Rgba {
  paint.opaque() * saturate(0.5 - outside / blur)
}

// How brightly a round part is lit, as `side` goes from -1 on the lamp's side to 1 on the other.
fn rounded(side: F32) -> F32 { 0.25 + saturate(1 - (side + 0.35).powi(2) * 0.6) }

// A spiral groove runs up the spindle, and shows it turning. Its tip is burned black.
fn spindle(at: Vec2, turn: F32, blur: F32) -> Rgba {
  radius = clamp(at.y * 0.42 + 0.5, 0.5, 3.4)
  side = clamp(at.x / radius, -1, 1)
  groove = smoothstep(0.1, 0.22, (fract(side * 0.3 + at.y * 0.09 + turn * 0.3) - 0.5).abs())
  grain = noise(vec2(side * 3 + turn * 3, at.y * 0.1))
  paint = cedar * (rounded(side) * (0.4 + groove * 0.45 + grain * 0.3) * smoothstep(-1, 13, at.y))
  shape(paint, max(at.x.abs() - radius, max(-at.y, at.y - spindle_length)), blur)
}

fn bow(at: Vec2, blur: F32) -> Rgba {
  along = at.x / half_bow
  radius = 1.9 + along * 0.4
  off_center = at.y - (1 - along * along) * 13
  paint = hazel * (
    rounded(clamp(-off_center / radius, -1, 1)) * (0.7 + noise(vec2(at.x * 0.2, off_center)) * 0.7)
  )
  shape(paint, max(off_center.abs() * 0.9 - radius, at.x.abs() - half_bow - 4), blur)
}

// The cord runs from one end of the bow to the other, and loops around the spindle on its way.
fn cord(at: Vec2, on_bow: Vec2, blur: F32) -> Rgba {
  straight = max(on_bow.y.abs() - 0.45, on_bow.x.abs() - half_bow)
  loops = max(((on_bow.y + at.x * 0.15).abs() - 1.3).abs() - 0.5, at.x.abs() - 3.9)
  shape(leather * (0.8 + sin(on_bow.x * 3 + on_bow.y * 4) * 0.2), min(straight, loops), blur)
}

fn cap(at: Vec2, blur: F32) -> Rgba {
  on_cap = vec2(at.x / 8.5, (at.y - spindle_length) / 6.5)
  paint = slate * (rounded((on_cap.x - on_cap.y) * 0.7).powi(2) * (0.8 + noise(at * 0.9) * 0.5))
  shape(paint, (on_cap.length() - 1) * 7, blur)
}
