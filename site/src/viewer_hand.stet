// Where the viewer's hand is in the window, and whether it's pressing. A pointer or the keys can
// work it, and each change is sent on to the world as a touch.
import shading { Vec2, vec2 }
import ./agenda { Move }
import ./controls
import ./grip { Grip }
import ./hand { Touch }
import ./measure
import ./session

// These say whether the pointer is over the bench, and whether the keys moved the hand last.
pub var is_pointing = false
pub var is_aiming = false

// This is in CSS pixels, and so are the touches.
pub var hand_at: Vec2? = none

// Whichever of a pointer and the space bar presses first has the hand until it lifts.
var grip = Grip()
var is_held_by_key = false

// This is the window's size when the hand was last noted.
var window = Vec2.zero()

pub live is_pressing = @grip.is_held() or @is_held_by_key

pub fn press(event: PointerEvent) {
  note_hand()  // If the window has just changed, that ends the last press, and not this one.
  if not @is_held_by_key { @grip.press(event) }
  follow(event)
}

pub fn lift(event: PointerEvent) {
  @grip.lift(event)
  follow(event)
}

pub fn follow(event: PointerEvent) {
  if @is_held_by_key or (@grip.is_held() and not @grip.is_held_by(event)) { return }
  (@is_pointing, @is_aiming) = (true, false)
  @hand_at = vec2(F32(event.x), F32(event.y))
  note_hand()
}

pub fn leave() { @is_pointing = false }

pub fn aim(at: Vec2) {
  if @grip.is_held() { return }
  (@hand_at, @is_aiming) = (at, true)
  note_hand()
}

pub fn hold_by_key(is_down: Bool) {
  note_hand()  // This is first for the same reason as in `press`.
  @is_held_by_key = is_down and not @grip.is_held()
  note_hand()
}

// A key that's let go once the focus has left is never reported.
pub fn stop_aiming() {
  @is_aiming = false
  hold_by_key(false)
}

// The sheet moves under the hand when the window changes size, so that ends any press. Every touch
// checks for it here, since a browser may report a move before it reports the change.
fn note_hand() {
  layout = measure.layout()
  if layout.window != @window {
    (@window, @grip, @is_held_by_key) = (layout.window, Grip(), false)
  }

  at = @hand_at else return
  session.touch(Touch { at, tool: controls.tool, is_pressed: @is_pressing }, layout)
}

// The window could otherwise change and change back unnoticed, while there are no frames.
task watch_window {
  loop {
    await Window.wait_for(["resize"])
    note_hand()
  }
}

// Every move since the last frame is kept, so that a quick tap isn't missed. The last touch is
// always the hand as it is now, since the tool or the sheet can change while it keeps still.
pub fn take_moves() -> List<Move> {
  note_hand()
  session.take_moves()
}
