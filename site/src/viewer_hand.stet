// Where the viewer's hand is in the window, and whether it's pressing. A pointer or the keys can
// work it, and each change is sent on to the world as a touch.
import shading { Vec2, vec2 }
import ./agenda { Move }
import ./controls
import ./grip { Grip }
import ./hand { Touch }
import ./measure
import ./session

// This is in CSS pixels, and so are the touches.
pub var at: Vec2? = none

// These say whether the pointer is over the bench, and whether the keys moved the hand last.
pub var is_pointing = false
pub var is_aiming = false

var grip = Grip()

pub live is_pressing = @grip.is_held()

// Every move since the last frame is kept, so that a quick tap isn't missed. The last touch is
// always the hand as it is now, since the tool or the sheet can change while it keeps still.
pub fn take_moves() -> List<Move> {
  end_press_if_resized()
  send_touch()
  session.take_moves()
}

fn send_touch() {
  place = @at else return
  touch = Touch { at: place, tool: controls.tool, is_pressed: @is_pressing }
  session.touch(touch, measure.layout())
}

// ## By pointer

pub fn press(event: PointerEvent) {
  end_press_if_resized()
  @grip.press_pointer(event)
  move_to_pointer(event)
}

pub fn follow(event: PointerEvent) {
  end_press_if_resized()
  move_to_pointer(event)
}

pub fn lift(event: PointerEvent) {
  end_press_if_resized()
  @grip.lift(:pointer(event.id))
  move_to_pointer(event)
}

pub fn leave() { @is_pointing = false }

fn move_to_pointer(event: PointerEvent) {
  if @grip.ignores(:pointer(event.id)) { return }
  (@is_pointing, @is_aiming) = (true, false)
  @at = vec2(F32(event.x), F32(event.y))
  send_touch()
}

// ## By the keys

pub fn aim(place: Vec2) {
  end_press_if_resized()
  if @grip.ignores(:space_bar) { return }
  (@at, @is_aiming) = (place, true)
  send_touch()
}

pub fn press_space_bar() {
  end_press_if_resized()
  @grip.press(:space_bar)
  send_touch()
}

// The press lasts right up to the lift, so it reaches a tool or a sheet that has only just come.
pub fn lift_space_bar() {
  end_press_if_resized()
  if not @grip.is_held_by(:space_bar) { return }
  send_touch()
  @grip.lift(:space_bar)
  send_touch()
}

// A key that's let go once the focus has left is never reported.
pub fn stop_aiming() {
  @is_aiming = false
  lift_space_bar()
}

// ## When the window changes size

var known_window = Vec2.zero()

// The sheet moves under the hand when the window changes size, so that ends any press. Whatever
// moves the hand begins with this, since a browser may report a move before it reports the change.
fn end_press_if_resized() {
  window = measure.window()
  if window == @known_window { return }
  (@known_window, @grip) = (window, Grip())
  send_touch()
}

// The window could otherwise change and change back unnoticed, while there are no frames.
task watch_window {
  loop {
    await Window.wait_for(["resize"])
    end_press_if_resized()
  }
}
