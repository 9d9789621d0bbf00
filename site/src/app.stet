// The page: it ticks the world 60 times a second, and draws it on each frame.
import browser
import gpu
import graphics
import shading { vec2 }
import ./arrows
import ./commands
import ./controls
import ./draft_controls { DraftControls }
import ./hand { Touch }
import ./heading { Heading }
import ./help { Help }
import ./hint
import ./inspector { Inspector, NoInspector }
import ./measure
import ./picture { Picture, Viewing }
import ./reports { Reporter }
import ./session
import ./sheet { Sheet }
import ./sheet_menu { SheetMenu }
import ./take_back { TakeBack }
import ./tool_picker { ToolPicker }
import ./trial_panel { Brief, Outcome }
import ./viewer_hand
import ./world { World, tick_seconds }

with Inspector = NoInspector {}

var screen: HTMLCanvasElement? = none
var has_gpu: Bool? = none

// A browser may take its GPU away, as after a long sleep, and then have none for a while.
task find_gpu {
  loop {
    @has_gpu = await gpu.start()
    if @has_gpu == true {
      session.start_again()  // Nothing that was done without a GPU belongs on its sheet.
      await gpu.lost()
      @has_gpu = none
      session.lose_sheet()
    }

    await sleep(2s)
  }
}

task play {
  run while @has_gpu == true and @screen is some(canvas)
  restart on session.sheet

  laid_at = await Window.next_frame()
  var world = World(measure.layout().room, session.plan, u16.wrap(Random.below(65_536)))
  await run_frames(edit world, canvas, laid_at)
}

fn run_frames(edit world: World, canvas: HTMLCanvasElement, laid_at: F64) {
  // Neither the world nor its sheet is swapped for a new one while it's on the bench.
  claim never uses World.new
  claim never uses Sheet.new

  var last_frame = laid_at, unspent = tick_seconds / 4
  var picture = Picture(world, viewing()), reporter = Reporter()
  loop {
    now = await Window.next_frame()
    reporter.send(:planned_breeze(world.planned_breeze()))
    await pass_input(edit world, edit picture, reporter)

    // Ticks are all the same length. On a slow GPU the fire slows down, and doesn't fall behind.
    unspent = min(unspent + F32(now - last_frame) / 1000, 4.25 * tick_seconds)
    last_frame = now
    while unspent >= tick_seconds {
      world.tick(session.breeze)
      await inspector.report_tick(world)
      unspent -= tick_seconds
    }

    await reporter.report_on(edit world)
    graphics.resize_to_display(canvas, most_pixels: 3_000_000)
    picture.draw(world, measure.layout(), viewing(), canvas)
  }
}

fn pass_input(edit world: World, edit picture: Picture, reporter: Reporter) {
  for move in viewer_hand.take_moves() {
    match move {
      :touch(touch, layout) =>
        await world.touch(Touch { ..touch, at: layout.to_sheet(touch.at, world.sheet.size()) })
      :take_back =>
        reporter.send(if await world.take_back() { :took_back } else { :refused_to_take_back })
      :light => world.light(vec2(F32(Random.below(80) + 10), F32(Random.below(80) + 10)) / 100)
    }

    // The water may be wiped off, taken back or boiled away before the next frame is drawn.
    if world.viewer.is_using(:water) { picture.quench(world) }
  }
}

// The wide tools show how far they reach. The keys have no cursor, so with those every tool does.
fn viewing() -> Viewing {
  Viewing {
    shows_brush: viewer_hand.is_aiming
      or (viewer_hand.is_pointing and controls.tool is :water | :cloth),
    shows_oxygen: controls.shows_oxygen,
    is_lamp_low: controls.is_lamp_low,
  }
}

view Page() {
  <main class="dark" on.keydown={commands.hear(event)}>
    <canvas
      id="sheet"
      role="application"
      tabindex="0"
      aria-label="A sheet of paper under glass, where embers leave branching trails of char."
      class.changing={session.is_changing_sheet}
      on.mount={@screen = element}
      on.pointerdown={viewer_hand.press(event)}
      on.pointermove={viewer_hand.follow(event)}
      on.pointerup={viewer_hand.lift(event)}
      on.pointerleave={viewer_hand.leave()}
      on.pointercancel={viewer_hand.lift(event)}
      on.keydown={arrows.press(event)}
      on.keyup={arrows.release(event)}
      on.blur={viewer_hand.stop_aiming()}
    ></canvas>
    <Heading/>
    <div class="stage" class.trial={session.plan is :trial(_)}>
      if session.plan is :trial(trial) { <Brief trial={trial}/> }
      <div id="room">
        if @has_gpu == false {
          <p role="alert">"This page needs a browser that has WebGPU."</p>
        }
      </div>
      if session.plan is :trial(trial) { <Outcome trial={trial}/> }
    </div>
    <footer>
      <p class="hint">{hint.text}</p>
      <TakeBack/>
      <ToolPicker/>
      <DraftControls/>
      <SheetMenu/>
    </footer>
    if controls.shows_help { <Help/> }
  </main>
}
