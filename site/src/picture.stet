// Draws the world, from the bench upward.
import browser
import graphics { Frame }
import shading { Rgb, Vec2, black, exp, noise, rgb, smoothstep }
import ./bench { Bench, Layout }
import ./layers { Layers }
import ./paper
import ./world { World }

const firelight_color = rgb(1, 0.27, 0.04)

// Shaders' floats lose their precision as they grow, so their clock starts again this often.
const clock_seconds = 3600.0

pub fn draw(world: World, layout: Layout, canvas: HTMLCanvasElement) {
  var frame = Frame.new(canvas)
  camera = layout.camera(world.sheet.size())
  bench = Bench {
    size: world.sheet.size(),
    pixel: camera.size.y / F32(frame.height),
    time: F32(world.time % clock_seconds),
  }

  layers = Layers.render(edit frame, world.sheet)
  frame.render_to_screen(black, (edit pass) => {
    pass.camera = camera
    pass.fill(pixel => develop(light_from(pixel.position_2d(), bench, layers)))
  })
}

// All the light that comes up from one place on the bench.
fn light_from(at: Vec2, bench: Bench, layers: Layers) -> Rgb {
  spot = layers.spot(paper.frayed(at))
  outside = bench.outside_paper(at)
  on_paper = bench.coverage(outside + noise(at * 0.6) * 0.7)
  near_paper = smoothstep(14, 0, outside)
  fire = firelight_color * ((spot.firelight * 5 + spot.bloom * 1.2) * near_paper)
  light = bench.lamplight(at) + fire

  lit = bench.wood(at).mix(paper.color(spot, at), on_paper) * light
  glowing = paper.embers(spot, at, bench) * on_paper + fire * 0.07
  bench.through_glass(lit + glowing, at, light)
}

// Lets bright colors fade gently to white, as they do on film.
fn develop(light: Rgb) -> Rgb { light.map(amount => 1 - exp(amount * -1.25)) }
