// Draws the world, from the bench upward.
import browser
import gpu
import graphics { Frame, RenderPass }
import shading { Rgb, Vec2, black, exp, noise, rgb, smoothstep, sqrt }
import ./bench { Bench, Layout }
import ./drill { Drill }
import ./drill_shape
import ./hand { Hand }
import ./haze { Haze }
import ./layers { Layers }
import ./paper
import ./rings { Brush }
import ./sparks { Spark }
import ./world { World }

const firelight_color = rgb(1, 0.24, 0.03)
const smoke_color = rgb(0.16, 0.21, 0.32)

// Shaders' floats lose their precision as they grow, so their clock starts again this often.
const clock_seconds = 3600.0

// The viewer's choices that only change the picture.
pub data Viewing { shows_brush: Bool }

// What's kept from frame to frame only for the sake of the picture.
pub type Picture { haze: Haze, sparks: gpu.Buffer<Spark>, drawn_at: F64 }

pub fn Picture.new(world: World) -> Picture {
  Picture { haze: Haze(world.sheet), sparks: sparks.new(world.sheet), drawn_at: world.time }
}

// Moves on by the time that has passed in the world since the last frame.
fn Picture.catch_up(edit self, world: World, time: F32) {
  seconds = F32(world.time - replace(edit @drawn_at, world.time))
  if seconds == 0 { return }
  @haze.advance(world.sheet, world.breeze, time, seconds)
  sparks.advance(edit @sparks, world.sheet, world.breeze, seconds)
}

pub fn Picture.draw(
  edit self,
  world: World,
  layout: Layout,
  viewing: Viewing,
  canvas: HTMLCanvasElement,
) {
  var frame = Frame.new(canvas)
  camera = layout.camera(world.sheet.size())
  bench = Bench {
    size: world.sheet.size(),
    pixel: camera.size.y / F32(frame.height),
    time: F32(world.time % clock_seconds),
  }

  @catch_up(world, bench.time)
  layers = Layers.render(edit frame, world.sheet, @haze)
  frame.render_to_screen(black, (edit pass) => {
    pass.camera = camera
    pass.fill(pixel => develop(light_from(pixel.position_2d(), bench, layers)))
    draw_sparks(edit pass, @sparks)
    draw_holes(edit pass, world.sheet.holes, bench)
    if viewing.shows_brush { draw_brush(edit pass, world.viewer, bench) }
    draw_drills(edit pass, [world.viewer.drill], bench, layers)
  })
}

fn draw_sparks(edit pass: RenderPass, flying: gpu.Buffer<Spark>) {
  pass.draw_quads(
    flying,
    :alpha,
    spark => spark.quad(),
    (pixel, spark) => {
      paint = spark.color(pixel.uv)
      develop(paint.rgb()).with_alpha(paint.a)
    },
  )
}

fn draw_holes(edit pass: RenderPass, holes: [Vec2], bench: Bench) {
  pass.draw_quads(
    gpu.Buffer.of(holes),
    :alpha,
    hole => rings.hole_quad(hole),
    (pixel, hole) => {
      paint = rings.hole_color(pixel.position_2d() - hole, bench)
      develop(paint.rgb() * bench.lamplight(hole)).with_alpha(paint.a)
    },
  )
}

// The wide tools show how far they reach.
fn draw_brush(edit pass: RenderPass, hand: Hand, bench: Bench) {
  touch = hand.last else return
  if touch.tool is :drill | :awl { return }
  pass.draw_quads(
    gpu.Buffer.of([Brush { center: touch.at, radius: touch.tool.reach }]),
    :alpha,
    brush => brush.quad(),
    (pixel, brush) => brush.color(pixel.position_2d(), bench),
  )
}

fn draw_drills(edit pass: RenderPass, drills: [Drill], bench: Bench, layers: Layers) {
  pass.draw_quads(
    gpu.Buffer.of(drills.filter(drill => drill.presence > 0)),
    :alpha,
    drill => drill_shape.quad(drill),
    (pixel, drill) => {
      at = pixel.position_2d()
      paint = drill_shape.color(drill, at, bench)
      light = bench.lamplight(at) * 1.3 + firelight_color * (layers.spot(at).firelight * 8)
      develop(paint.rgb() / max(paint.a, 0.001) * light).with_alpha(paint.a)
    },
  )
}

// All the light that comes up from one place on the bench.
fn light_from(at: Vec2, bench: Bench, layers: Layers) -> Rgb {
  spot = layers.spot(at)
  outside = bench.outside_paper(at)
  on_paper = bench.coverage(outside + noise(at * 0.6) * 0.7)
  near_paper = smoothstep(14, 0, outside)
  fire = firelight_color
    * ((sqrt(max(spot.firelight, 0) + 0.01) * 2.4 - 0.24 + spot.bloom * 2.2) * near_paper)
  light = bench.lamplight(at) + fire

  lit = bench.wood(at).mix(paper.color(spot, at, bench), on_paper) * light
  // Smoke is thinned over char, which it would otherwise turn milky.
  veil = (1 - exp(spot.smoke * -1.3)) * on_paper * (0.75 - spot.charred * 0.55)
  smoky = lit.mix(smoke_color * light, veil)
  glowing = paper.embers(spot, at, bench) * on_paper + fire * 0.035
  bench.through_glass(smoky + glowing, at, light)
}

// Lets bright colors fade gently to white, as they do on film.
fn develop(light: Rgb) -> Rgb { light.map(amount => 1 - exp(amount * -1.25)) }
