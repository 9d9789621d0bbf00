// The page: it finds a GPU, makes a world for each sheet that's laid, and lays out the views.
import browser
import gpu
import ./arrows
import ./commands
import ./controls
import ./draft_controls { DraftControls }
import ./frames
import ./heading { Heading }
import ./help { Help }
import ./hint
import ./inspector { Inspector, NoInspector }
import ./measure
import ./session
import ./sheet_menu { SheetMenu }
import ./take_back { TakeBack }
import ./tool_picker { ToolPicker }
import ./trial_panel { Brief, Outcome }
import ./viewer_hand
import ./world { World }

with Inspector = NoInspector {}

var screen: HTMLCanvasElement? = none
var has_gpu: Bool? = none

// A browser may take its GPU away, as after a long sleep, and then have none for a while.
task find_gpu {
  loop {
    @has_gpu = await gpu.start()
    if @has_gpu == true {
      session.start_again()  // Nothing that was done without a GPU belongs on its sheet.
      await gpu.lost()
      @has_gpu = none
      session.lose_sheet()
    }

    await sleep(2s)
  }
}

task play {
  run while @has_gpu == true and @screen is some(canvas)
  restart on session.sheet

  laid_at = await Window.next_frame()
  var world = World(measure.layout().room, session.plan, u16.wrap(Random.below(65_536)))
  await frames.run(edit world, canvas, laid_at)
}

view Page() {
  <main class="dark" on.keydown={commands.hear(event)}>
    <canvas
      id="sheet"
      role="application"
      tabindex="0"
      aria-label="A sheet of paper under glass, where embers leave branching trails of char."
      class.changing={session.is_changing_sheet}
      on.mount={@screen = element}
      on.pointerdown={viewer_hand.press(event)}
      on.pointermove={viewer_hand.follow(event)}
      on.pointerup={viewer_hand.lift(event)}
      on.pointerleave={viewer_hand.leave()}
      on.pointercancel={viewer_hand.lift(event)}
      on.keydown={arrows.press(event)}
      on.keyup={arrows.release(event)}
      on.blur={viewer_hand.stop_aiming()}
    ></canvas>
    <Heading/>
    <div class="stage" class.trial={session.plan is :trial(_)}>
      if session.plan is :trial(trial) { <Brief trial={trial}/> }
      <div id="room">
        if @has_gpu == false {
          <p role="alert">"This page needs a browser that has WebGPU."</p>
        }
      </div>
      if session.plan is :trial(trial) { <Outcome trial={trial}/> }
    </div>
    <footer>
      <p class="hint">{hint.text}</p>
      <TakeBack/>
      <ToolPicker/>
      <DraftControls/>
      <SheetMenu/>
    </footer>
    if controls.shows_help { <Help/> }
  </main>
}
