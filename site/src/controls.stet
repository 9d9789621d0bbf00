// What the viewer has asked for. The views change these, and the page's loop passes them to the
// world on each frame.
import shading { Vec2, vec2 }
import ./agenda { Agenda }
import ./draft { Breeze }
import ./grip { Grip }
import ./hand { Tool, Touch }
import ./study { Study }
import ./tally { Tally }

pub var tool = Tool.drill
pub var shows_oxygen = false
pub var is_lamp_low = false
pub var shows_help = false

pub fn pick(wanted: Tool) { @tool = wanted }

pub fn toggle_oxygen() { @shows_oxygen = not @shows_oxygen }

pub fn toggle_lamp() { @is_lamp_low = not @is_lamp_low }

pub fn show_help(is_shown: Bool) { @shows_help = is_shown }

// ## The sheet

var agenda = Agenda()

pub live study = @agenda.study
pub live wanted_study = @agenda.wanted()
pub live sheets_laid = @agenda.sheets_laid
pub live is_sheet_touched = @agenda.sitting.is_touched
pub live tally = @agenda.sitting.tally
pub live is_changing_sheet = @agenda.change is not none

pub fn choose(wanted: Study) { @agenda.choose(wanted) }

pub fn move_on() { @agenda.move_on() }

pub fn start_again() { @agenda.start_again() }

pub fn note_tally(counted: Tally, counted_at: Int) { @agenda.note_tally(counted, counted_at) }

// The bench fades out before its sheet is changed.
task change_sheet {
  run while @is_changing_sheet
  restart on @agenda.change

  await sleep(400ms)
  @agenda.lay()
}

// Someone who has no pointer can ask the attendant to do the drilling.
pub fn ask_for_ember() { @agenda.ask_for_ember() }

pub fn take_wish_for_ember() -> Bool { @agenda.take_wish_for_ember() }

// ## The draft

pub var breeze = Breeze {}

pub fn set_breeze(wanted: Breeze) {
  @breeze = wanted
  @agenda.take_over_breeze()
}

pub fn suggest_breeze(planned: Breeze) {
  if not @agenda.sitting.is_breeze_chosen { @breeze = planned }
}

// ## The pointer

pub var is_pointing = false

// This is in CSS pixels, and so are the touches.
var hand_at: Vec2? = none
var grip = Grip()

pub fn press(event: PointerEvent) {
  @grip.press(event)
  follow(event)
}

pub fn lift(event: PointerEvent) {
  @grip.lift(event)
  follow(event)
}

pub fn follow(event: PointerEvent) {
  if @grip.is_held() and not @grip.is_held_by(event) { return }
  @is_pointing = true
  @hand_at = vec2(F32(event.x), F32(event.y))
  note_hand()
}

pub fn leave() { @is_pointing = false }

fn note_hand() {
  at = @hand_at else return
  @agenda.touch(Touch { at, tool: @tool, is_pressed: @grip.is_held() })
}

// Every move since the last frame is kept, so that a quick tap isn't missed. The last touch is
// always the hand as it is now, since the tool or the sheet can change while it keeps still.
pub fn take_touches() -> List<Touch> {
  note_hand()
  @agenda.take_touches()
}
