// What happens on each frame, for as long as one sheet is on the bench.
import browser
import graphics
import shading { vec2 }
import ./controls
import ./hand { Touch }
import ./inspector
import ./measure
import ./pacer { Pacer }
import ./picture { Picture, Viewing }
import ./reports { Reporter }
import ./session
import ./sheet { Sheet }
import ./viewer_hand
import ./world { World }

pub fn run(edit world: World, canvas: HTMLCanvasElement, laid_at: F64) {
  // Neither the world nor its sheet is swapped for a new one while it's on the bench.
  claim never uses World.new
  claim never uses Sheet.new

  var pacer = Pacer(laid_at), reporter = Reporter(), picture = Picture(world, viewing())
  loop {
    now = await Window.next_frame()
    reporter.send(:planned_breeze(world.planned_breeze()))
    await pass_input(edit world, edit picture, reporter)
    await advance(edit world, pacer.take_ticks(now))
    await reporter.report_on(edit world)
    draw(edit picture, world, canvas)
  }
}

fn pass_input(edit world: World, edit picture: Picture, reporter: Reporter) {
  for move in viewer_hand.take_moves() {
    match move {
      :touch(touch, layout) =>
        await world.touch(Touch { ..touch, at: layout.to_sheet(touch.at, world.sheet.size()) })
      :take_back =>
        reporter.send(if await world.take_back() { :took_back } else { :refused_to_take_back })
      :light => world.light(vec2(F32(Random.below(80) + 10), F32(Random.below(80) + 10)) / 100)
    }

    // The water may be wiped off, taken back or boiled away before the next frame is drawn.
    if world.viewer.is_using(:water) { picture.quench(world) }
  }
}

fn advance(edit world: World, ticks: Int) {
  for _ in 0..ticks {
    world.tick(session.breeze)
    await inspector.report_tick(world)
  }
}

fn draw(edit picture: Picture, world: World, canvas: HTMLCanvasElement) {
  graphics.resize_to_display(canvas, most_pixels: 3_000_000)
  picture.draw(world, measure.layout(), viewing(), canvas)
}

// The wide tools show how far they reach. The keys have no cursor, so with those every tool does.
fn viewing() -> Viewing {
  Viewing {
    shows_brush: viewer_hand.is_aiming
      or (viewer_hand.is_pointing and controls.tool is :water | :cloth),
    shows_oxygen: controls.shows_oxygen,
    is_lamp_low: controls.is_lamp_low,
  }
}
