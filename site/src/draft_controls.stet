// The slider that sets the draft's strength, and the dial that turns it.
import icons { Icon }
import math { tau }
import ./grip { Grip }
import ./session

// The arrow keys turn the dial by this many degrees.
const notch = 15

live degrees = (session.breeze.angle * 360 / tau).round().to_int_clamped().floor_mod(360)
live percent = (session.breeze.strength * 100).round().to_int_clamped()

fn turn_to(angle: F32) { session.steer(:angle(angle)) }

fn turn_by(change: Int) { turn_to(F32(@degrees + change) * tau / 360) }

fn turn_toward(event: PointerEvent) {
  turn_to(F32((event.y - event.height / 2).atan2(event.x - event.width / 2)))
}

pub view DraftControls() {
  <div class="draft" class.locked={session.is_draft_locked}>
    <Dial/>
    <label>
      <span>
        "Draft: "
        <b>
          if session.is_draft_locked { "locked" } else { {session.breeze.name()} }
        </b>
      </span>
      // The key replaces a slider that's locked while it has the focus, so the shortcuts still
      // work.
      <input
        key={session.is_draft_locked}
        disabled={session.is_draft_locked}
        type="range"
        aria-label="Draft strength"
        min="0"
        max="100"
        value={@percent}
        on.input={session.steer(:strength(F32(value) / 100))}
      />
    </label>
  </div>
}

view Dial() {
  var grip = Grip()

  fn follow(event: PointerEvent) {
    if @grip.is_held_by(:pointer(event.id)) { turn_toward(event) }
  }

  <div
    class="dial"
    role="slider"
    tabindex="0"
    aria-label="Draft direction"
    aria-valuemin="0"
    aria-valuemax="359"
    aria-valuenow={@degrees}
    aria-disabled={session.is_draft_locked}
    on.pointerdown={
      @grip.press_pointer(event)
      follow(event)
    }
    on.pointermove={follow(event)}
    on.pointerup={@grip.lift(:pointer(event.id))}
    on.pointercancel={@grip.lift(:pointer(event.id))}
    on.keydown.left={turn_by(-notch)}
    on.keydown.right={turn_by(notch)}
  >
    <svg viewBox="-10 -10 20 20" aria-hidden="true">
      <path
        transform="rotate({@degrees})"
        d="M-6.5 0H6.5M2.5 -3.5L6.5 0L2.5 3.5M-5 -3.5H-1M-5 3.5H-1"
      />
    </svg>
    if session.is_draft_locked { <span class="padlock"><Icon name={icons.lock}/></span> }
  </div>
}
