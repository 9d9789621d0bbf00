// Who is holding something, such as the viewer's hand or the dial. Whoever presses first has it,
// and any others are ignored until they lift.

// A pointer is a mouse, a pen or one finger, and is known by the id in its events.
pub type Holder = pointer(Int) | space_bar

pub type Grip { holder: Holder? = none }

pub fn Grip.new() -> Grip { Grip {} }

pub fn Grip.is_held(self) -> Bool { @holder is not none }

pub fn Grip.is_held_by(self, holder: Holder) -> Bool { @holder == holder }

pub fn Grip.ignores(self, holder: Holder) -> Bool { @is_held() and not @is_held_by(holder) }

pub fn Grip.press(edit self, holder: Holder) {
  if not @is_held() { @holder = holder }
}

// Only a mouse's main button takes hold.
pub fn Grip.press_pointer(edit self, event: PointerEvent) {
  if event.button == 0 { @press(:pointer(event.id)) }
}

pub fn Grip.lift(edit self, holder: Holder) {
  if @is_held_by(holder) { @holder = none }
}
