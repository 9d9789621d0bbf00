// While the sheet has the focus, the arrow keys move the viewer's hand, and the space bar presses.
import page
import shading { Vec2, vec2 }
import ./viewer_hand

// An arrow moves the hand by this many CSS pixels.
const stride = 8

pub fn press(event: KeyEvent) {
  if event.ctrl or event.alt or event.meta { return }
  match event.key {
    "ArrowLeft" => move_by(vec2(-stride, 0))
    "ArrowRight" => move_by(vec2(stride, 0))
    "ArrowUp" => move_by(vec2(0, -stride))
    "ArrowDown" => move_by(vec2(0, stride))
    " " => {
      move_by(Vec2.zero())

      // A key that repeats isn't pressed afresh, so it doesn't revive a press that has been ended.
      if not event.repeat { viewer_hand.press_space_bar() }
    }
    else => return
  }

  event.prevent_default()
}

pub fn release(event: KeyEvent) {
  if event.key == " " { viewer_hand.lift_space_bar() }
}

// The hand starts in the middle of the sheet's room, and stays inside it.
fn move_by(step: Vec2) {
  room = page.rect("#room") else panic("the page always has a room")
  (corner, size) = (vec2(F32(room.x), F32(room.y)), vec2(F32(room.width), F32(room.height)))
  from = viewer_hand.at else (corner + size / 2)
  viewer_hand.aim((from + step).max(corner).min(corner + size))
}
