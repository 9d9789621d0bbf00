// Which finger or mouse is holding something, such as the sheet or the dial. Any others are ignored
// until it lifts.

pub type Grip { holder: Int? = none }

pub fn Grip.new() -> Grip { Grip {} }

pub fn Grip.is_held(self) -> Bool { @holder is not none }

pub fn Grip.is_held_by(self, event: PointerEvent) -> Bool { @holder == event.id }

// Only a mouse's main button takes hold.
pub fn Grip.press(edit self, event: PointerEvent) {
  if not @is_held() and event.button == 0 { @holder = event.id }
}

pub fn Grip.lift(edit self, event: PointerEvent) {
  if @is_held_by(event) { @holder = none }
}
