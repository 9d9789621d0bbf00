// What the viewer has asked for. The views change these, and the page's loop passes them to the
// world on each frame.
import shading { vec2 }
import ./agenda { Agenda }
import ./draft { Breeze }
import ./hand { Tool, Touch }
import ./study { Study }

pub var tool = Tool.drill
pub var shows_oxygen = false
pub var is_lamp_low = false
pub var shows_help = false

pub fn pick(wanted: Tool) { @tool = wanted }

pub fn toggle_oxygen() { @shows_oxygen = not @shows_oxygen }

pub fn toggle_lamp() { @is_lamp_low = not @is_lamp_low }

pub fn show_help(is_shown: Bool) { @shows_help = is_shown }

// ## The sheet

var agenda = Agenda()

pub live study = @agenda.study
pub live wanted_study = @agenda.wanted()
pub live sheets_laid = @agenda.sheets_laid
pub live is_sheet_touched = @agenda.is_touched
pub live is_changing_sheet = @agenda.change is not none

pub fn choose(wanted: Study) { @agenda.choose(wanted) }

pub fn move_on() { @agenda.move_on() }

// The bench fades out before its sheet is changed.
task change_sheet {
  run while @is_changing_sheet
  restart on @agenda.change

  await sleep(400ms)
  @agenda.lay()
  @is_breeze_chosen = false
}

// Someone who has no pointer can ask the attendant to do the drilling.
var wants_ember = false

pub fn ask_for_ember() {
  @wants_ember = true
  @agenda.touch()
}

pub fn take_wish_for_ember() -> Bool { replace(edit @wants_ember, false) }

// ## The draft

pub var breeze = Breeze {}

// The study works the dial until the viewer takes it over.
var is_breeze_chosen = false

pub fn set_breeze(wanted: Breeze) { (@breeze, @is_breeze_chosen) = (wanted, true) }

pub fn suggest_breeze(planned: Breeze) {
  if not @is_breeze_chosen { @breeze = planned }
}

// ## The pointer

// Every move since the last frame is kept, so that a quick tap isn't missed. These are in CSS
// pixels.
var touches: List<Touch> = []
const most_touches = 500

pub var is_pointing = false

// The finger or mouse that's pressing. Any others are ignored until it lifts.
var pressing_id: Int? = none

pub fn press(event: PointerEvent) {
  if @pressing_id is none and event.button == 0 { @pressing_id = event.id }
  follow(event)
}

pub fn lift(event: PointerEvent) {
  if @pressing_id == event.id { @pressing_id = none }
  follow(event)
}

pub fn follow(event: PointerEvent) {
  if @pressing_id is some(id) and id != event.id { return }
  @is_pointing = true

  // A press may have begun on an earlier sheet, so each of its moves counts.
  if @pressing_id is not none { @agenda.touch() }

  // Nothing takes the touches while there's no GPU, so they mustn't pile up.
  if @touches.size >= most_touches { _ = @touches.remove(0) }
  @touches.push(Touch {
    at: vec2(F32(event.x), F32(event.y)),
    tool: @tool,
    is_pressed: @pressing_id is not none,
  })
}

pub fn leave() { @is_pointing = false }

pub fn take_touches() -> List<Touch> { replace(edit @touches, []) }
