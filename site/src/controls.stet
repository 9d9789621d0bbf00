// What the viewer has asked for. The views change these, and the page's loop passes them to the
// world on each frame.
import shading { Vec2, vec2 }
import ./agenda { Agenda, Move, Steering }
import ./draft { Breeze }
import ./grip { Grip }
import ./hand { Hand, Tool, Touch }
import ./latest { Latest }
import ./measure
import ./plan { Plan }
import ./ruling { Ruling }
import ./tally { Tally }

pub var tool = Tool.drill
pub var shows_oxygen = false
pub var is_lamp_low = false
pub var shows_help = false

pub fn pick(wanted: Tool) {
  @tool = wanted
  want_reason(false)
}

pub fn toggle_oxygen() { @shows_oxygen = not @shows_oxygen }

pub fn toggle_lamp() { @is_lamp_low = not @is_lamp_low }

pub fn show_help(is_shown: Bool) { @shows_help = is_shown }

// ## The sheet

var agenda = Agenda()

pub live plan = @agenda.plan
pub live wanted_plan = @agenda.wanted()
pub live sheets_laid = @agenda.sheets_laid
pub live is_on_tour = @agenda.is_on_tour()
pub live tally = @agenda.sitting.tally
pub live is_changing_sheet = @agenda.change is not none

pub fn choose(wanted: Plan) { @agenda.choose(wanted) }

pub fn move_on() { @agenda.move_on() }

pub fn start_again() { @agenda.start_again(measure.study_size()) }

pub fn note_tally(counted: Tally, sheet_number: Int) { @agenda.note_tally(counted, sheet_number) }

// The bench fades out before its sheet is changed.
task change_sheet {
  run while @is_changing_sheet
  restart on @agenda.change

  await sleep(400ms)
  @agenda.lay(measure.study_size())
}

// The attendant drills it, in a trial's start mark, or else at a place of its own choosing.
pub fn ask_for_ember() { @agenda.ask_for_ember() }

// ## A trial

pub live ration = @agenda.sitting.ration
pub live missed = @agenda.sitting.missed
pub live rings_left = @agenda.sitting.rings_left
pub live verdict = @agenda.sitting.verdict

pub fn note_viewer(hand: Hand) { @agenda.note_viewer(hand) }

pub fn note_ruling(ruling: Ruling, sheet_number: Int) { @agenda.note_ruling(ruling, sheet_number) }

// ## The draft

pub live breeze = @agenda.sitting.breeze
pub live is_draft_locked = @plan.is_draft_locked()

pub fn steer(steering: Steering) {
  if not @is_draft_locked { @agenda.steer(steering) }
}

pub fn suggest_breeze(planned: Breeze, sheet_number: Int) {
  @agenda.suggest_breeze(planned, sheet_number)
}

// ## The hand

// These say whether the pointer is over the bench, and whether the keys moved the hand last.
pub var is_pointing = false
pub var is_aiming = false

// This is in CSS pixels, and so are the touches.
pub var hand_at: Vec2? = none

// Whichever of a pointer and the space bar presses first has the hand until it lifts.
var grip = Grip()
var is_held_by_key = false

// This is the window's size when the hand was last noted.
var window = Vec2.zero()

live is_pressing = @grip.is_held() or @is_held_by_key

pub fn press(event: PointerEvent) {
  note_hand()  // If the window has just changed, that ends the last press, and not this one.
  if not @is_held_by_key { @grip.press(event) }
  follow(event)
}

pub fn lift(event: PointerEvent) {
  @grip.lift(event)
  follow(event)
}

pub fn follow(event: PointerEvent) {
  if @is_held_by_key or (@grip.is_held() and not @grip.is_held_by(event)) { return }
  (@is_pointing, @is_aiming) = (true, false)
  @hand_at = vec2(F32(event.x), F32(event.y))
  note_hand()
}

pub fn leave() { @is_pointing = false }

pub fn aim(at: Vec2) {
  if @grip.is_held() { return }
  (@hand_at, @is_aiming) = (at, true)
  note_hand()
}

pub fn hold_by_key(is_down: Bool) {
  note_hand()  // This is first for the same reason as in `press`.
  @is_held_by_key = is_down and not @grip.is_held()
  note_hand()
}

// A key that's let go once the focus has left is never reported.
pub fn stop_aiming() {
  @is_aiming = false
  hold_by_key(false)
}

// The sheet moves under the hand when the window changes size, so that ends any press. Every touch
// checks for it here, since a browser may report a move before it reports the change.
fn note_hand() {
  layout = measure.layout()
  if layout.window != @window {
    (@window, @grip, @is_held_by_key) = (layout.window, Grip(), false)
  }

  at = @hand_at else return
  @agenda.touch(Touch { at, tool: @tool, is_pressed: @is_pressing }, layout)
}

// The window could otherwise change and change back unnoticed, while there are no frames.
task watch_window {
  loop {
    await Window.wait_for(["resize"])
    note_hand()
  }
}

// Every move since the last frame is kept, so that a quick tap isn't missed. The last touch is
// always the hand as it is now, since the tool or the sheet can change while it keeps still.
pub fn take_moves() -> List<Move> {
  note_hand()
  @agenda.take_moves()
}

// ## Taking back

pub live can_take_back = @agenda.sitting.latest == :lifted and not @is_pressing

pub live reason = if @agenda.sitting.wants_reason { @agenda.sitting.latest.why_not() } else { none }

// The world decides, since the page may not have heard yet how the latest stroke stands.
pub action take_back() {
  restart if running

  if @is_pressing { return }
  @agenda.ask_to_take_back()
  await sleep(5s)
  want_reason(false)
}

pub fn want_reason(is_wanted: Bool) { @agenda.want_reason(is_wanted) }

pub fn note_latest(latest: Latest) { @agenda.note_latest(latest) }
