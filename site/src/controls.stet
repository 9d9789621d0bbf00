// What the viewer has asked for. The views change these, and the page's loop passes them to the
// world on each frame.
import shading { vec2 }
import ./draft { Breeze }
import ./hand { Tool, Touch }

pub var tool = Tool.drill
pub var breeze = Breeze { strength: 0.3 }
pub var shows_oxygen = false
pub var is_lamp_low = false

pub fn pick(wanted: Tool) { @tool = wanted }

pub fn set_breeze(wanted: Breeze) { @breeze = wanted }

pub fn toggle_oxygen() { @shows_oxygen = not @shows_oxygen }

pub fn toggle_lamp() { @is_lamp_low = not @is_lamp_low }

// ## The pointer

// Every move since the last frame is kept, so that a quick tap isn't missed. These are in CSS
// pixels.
var touches: List<Touch> = []

pub var is_pointing = false

// The finger or mouse that's pressing. Any others are ignored until it lifts.
var pressing_id: Int? = none

pub fn press(event: PointerEvent) {
  if @pressing_id is none and event.button == 0 { @pressing_id = event.id }
  follow(event)
}

pub fn lift(event: PointerEvent) {
  if @pressing_id == event.id { @pressing_id = none }
  follow(event)
}

pub fn follow(event: PointerEvent) {
  if @pressing_id is some(id) and id != event.id { return }
  @is_pointing = true
  @touches.push(Touch {
    at: vec2(F32(event.x), F32(event.y)),
    tool: @tool,
    is_pressed: @pressing_id is not none,
  })
}

pub fn leave() { @is_pointing = false }

pub fn take_touches() -> List<Touch> { replace(edit @touches, []) }
