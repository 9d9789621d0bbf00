// How the lamp and the embers light the bench, and how that light becomes the screen's colors.
import shading { Rgb, Rgba, Vec2, exp, noise, rgb, smoothstep, sqrt, white }
import ./air
import ./bench { Bench }
import ./layers { Layers, Spot }
import ./paper

const firelight_color = rgb(1, 0.3, 0.02)
const smoke_color = rgb(0.16, 0.21, 0.32)

// All the light that comes up from one place on the bench. `oxygen_map` is how strongly to show the
// oxygen, from 0 to 1.
pub fn light_from(
  at: Vec2,
  bench: Bench,
  layers: Layers,
  oxygen_map: F32,
  oxygen_slope: F32,
) -> Rgb {
  spot = layers.spot(at)
  fire = firelight(spot, at, bench)
  light = bench.lamplight(at) + fire
  on_paper = bench.coverage(bench.outside_paper(at) + noise(at * 0.6) * 0.7)

  // Smoke is thinned over char, which it would otherwise turn milky.
  veil = (1 - exp(spot.smoke * -1.3)) * (0.75 - spot.charred * 0.55)
  smoky = paper.color(spot, at, bench).mix(smoke_color, veil)
  sheet = smoky.mix(air.map(smoky, layers.oxygen_at(at), oxygen_slope), oxygen_map)

  lit = bench.wood(at).mix(sheet, on_paper) * light
  glowing = paper.embers(spot, at, bench) * on_paper + fire * 0.03
  bench.through_glass(lit + glowing, at, light)
}

// The square root lets a lone ember light its surroundings, without a broad front being blinding.
fn firelight(spot: Spot, at: Vec2, bench: Bench) -> Rgb {
  amount = (sqrt(max(spot.firelight, 0) + 0.04) - 0.2) * 3.8 + spot.bloom * 1.6
  firelight_color * (amount * smoothstep(14, 0, bench.outside_paper(at)))
}

// The light that falls on something above the glass.
pub fn light_on_top(at: Vec2, bench: Bench, layers: Layers) -> Rgb {
  bench.lamplight(at) * 1.2 + firelight(layers.spot(at), at, bench) * 0.6 + 0.03
}

// Ink is never left in the dark, so that a trial can be read with the lamp dim.
pub fn light_on_ink(at: Vec2, bench: Bench, layers: Layers) -> Rgb {
  bench.lamplight(at) * 0.4 + firelight(layers.spot(at), at, bench) * 0.15 + 0.36
}

// Deepens the shadows, and lets bright colors fade gently to white, as they do on film.
pub fn develop(light: Rgb) -> Rgb {
  light.map(amount => max(1 - exp(amount * -1.75), 0).pow(1.25))
}

pub fn develop_paint(paint: Rgba, light: Rgb = white) -> Rgba {
  develop(paint.rgb() * light).with_alpha(paint.a)
}
