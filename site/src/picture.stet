// Draws the world, from the bench upward.
import browser
import gpu
import graphics { Frame, RenderPass }
import shading { Vec2, black, exp, fract, mix }
import ./air { Mote }
import ./bench { Bench, Layout }
import ./brush { Brush }
import ./drill { Drill }
import ./drill_shape
import ./hand { Hand }
import ./haze { Haze, drift_speed }
import ./hole_shape
import ./ink
import ./layers { Layers }
import ./lighting { develop, develop_paint }
import ./referee { Watch }
import ./sparks { Spark }
import ./world { World }

// Shaders' floats lose their precision as they grow, so their clock starts again this often.
const clock_seconds = 3600.0

// The viewer's choices that only change the picture.
pub data Viewing { shows_brush: Bool, shows_oxygen: Bool, is_lamp_low: Bool }

// What's kept from frame to frame only for the sake of the picture. `lamp` and `oxygen_map` fade
// between 0 and 1, and `drift` is how far the motes have been blown.
pub type Picture {
  haze: Haze,
  sparks: gpu.Buffer<Spark>,
  motes: gpu.Buffer<Mote>,
  drift: Vec2 = Vec2.zero(),
  lamp: F32,
  oxygen_map: F32,
  drawn_at: F64,
}

pub fn Picture.new(world: World, viewing: Viewing) -> Picture {
  Picture {
    haze: Haze(world.sheet),
    sparks: sparks.new(world.sheet),
    motes: air.motes(world.sheet),
    lamp: level(not viewing.is_lamp_low),
    oxygen_map: level(viewing.shows_oxygen),
    drawn_at: world.time,
  }
}

fn level(is_on: Bool) -> F32 {
  if is_on { 1 } else { 0 }
}

// Moves on by the time that has passed in the world since the last frame.
fn Picture.catch_up(edit self, world: World, viewing: Viewing, time: F32) {
  seconds = F32(world.time - replace(edit @drawn_at, world.time))
  if seconds == 0 { return }
  @haze.advance(world.sheet, world.breeze, time, seconds)
  sparks.advance(edit @sparks, world.sheet, world.breeze, seconds)
  @drift = (@drift + world.breeze * (drift_speed * seconds) / world.sheet.size()).map(fract)
  @lamp = mix(level(not viewing.is_lamp_low), @lamp, exp(seconds * -6))
  @oxygen_map = mix(level(viewing.shows_oxygen), @oxygen_map, exp(seconds * -6))
}

pub fn Picture.quench(edit self, world: World) { @haze.quench(world.sheet) }

pub fn Picture.draw(
  edit self,
  world: World,
  layout: Layout,
  viewing: Viewing,
  canvas: HTMLCanvasElement,
) {
  time = F32(world.time % clock_seconds)
  @catch_up(world, viewing, time)

  var frame = Frame.new(canvas)
  size = world.sheet.size()
  camera = layout.camera(size)
  bench = Bench { size, pixel: camera.size.y / F32(frame.height), time, lamp: @lamp }
  layers = Layers.render(edit frame, world.sheet, @haze)
  frame.render_to_screen(black, (edit pass) => {
    pass.camera = camera
    @draw_bench(edit pass, bench, layers)
    if world.referee is some(referee) { draw_marks(edit pass, referee.watches, bench, layers) }
    @draw_specks(edit pass, bench, layers, world.breeze)
    draw_holes(edit pass, world.sheet.holes, bench, layers)
    if viewing.shows_brush { draw_brush(edit pass, world.viewer, bench) }
    draw_drills(edit pass, [world.attendant.hand.drill, world.viewer.drill], bench, layers)
  })
}

fn Picture.draw_bench(self, edit pass: RenderPass, bench: Bench, layers: Layers) {
  oxygen_map = @oxygen_map
  pass.fill(pixel => {
    oxygen_slope = pixel.derivative(nearby => layers.oxygen_at(nearby.position_2d())).length()
    develop(lighting.light_from(pixel.position_2d(), bench, layers, oxygen_map, oxygen_slope))
  })
}

fn Picture.draw_specks(self, edit pass: RenderPass, bench: Bench, layers: Layers, breeze: Vec2) {
  drift = @drift
  pass.draw_quads(
    @motes,
    :alpha,
    mote => mote.quad(bench, drift, breeze),
    (pixel, mote) => {
      at = pixel.position_2d()
      develop_paint(mote.color(pixel.uv, bench, layers.oxygen_at(at)), bench.lamplight(at) + 0.06)
    },
  )

  pass.draw_quads(
    @sparks,
    :alpha,
    spark => spark.quad(),
    (pixel, spark) => develop_paint(spark.color(pixel.uv)),
  )
}

fn draw_marks(edit pass: RenderPass, watches: gpu.Buffer<Watch>, bench: Bench, layers: Layers) {
  pass.draw_quads(
    watches,
    :alpha,
    watch => ink.quad(watch),
    (pixel, watch) => {
      at = pixel.position_2d()
      develop_paint(ink.color(watch, at, bench), lighting.light_on_ink(at, bench, layers))
    },
  )
}

fn draw_holes(edit pass: RenderPass, holes: [Vec2], bench: Bench, layers: Layers) {
  pass.draw_quads(
    gpu.Buffer.of(holes),
    :alpha,
    hole => hole_shape.quad(hole),
    (pixel, hole) => {
      paint = hole_shape.color(pixel.position_2d() - hole, bench)
      develop_paint(paint, lighting.light_on_top(hole, bench, layers))
    },
  )
}

fn draw_brush(edit pass: RenderPass, hand: Hand, bench: Bench) {
  touch = hand.last else return
  pass.draw_quads(
    gpu.Buffer.of([Brush { center: touch.at, radius: touch.tool.reach }]),
    :alpha,
    brush => brush.quad(),
    (pixel, brush) => brush.color(pixel.position_2d(), bench),
  )
}

fn draw_drills(edit pass: RenderPass, drills: [Drill], bench: Bench, layers: Layers) {
  present = gpu.Buffer.of(drills.filter(drill => drill.presence > 0))
  pass.draw_quads(
    present,
    :alpha,
    drill => drill_shape.quad(drill),
    (pixel, drill) => {
      at = pixel.position_2d()
      develop_paint(drill_shape.color(drill, at, bench), lighting.light_on_top(at, bench, layers))
    },
  )
}
