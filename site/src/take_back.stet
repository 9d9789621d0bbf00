// The button and the key that take back a stroke, and the reason that's given if they can't.
import icons { Icon }
import ./reports
import ./session
import ./viewer_hand

live is_possible = reports.stroke_status == :lifted and not viewer_hand.is_pressing

pub live reason = if session.wants_reason { reports.stroke_status.why_not() } else { none }

// The world decides, since the page may not have heard yet how the latest stroke stands.
pub action ask() {
  restart if running

  if viewer_hand.is_pressing { return }
  session.ask_to_take_back()
  await sleep(5s)
  session.drop_reason()
}

// The key replaces a button that's disabled while it has the focus, so the shortcuts still work.
pub view TakeBack() {
  <button
    key={@is_possible}
    disabled={not @is_possible}
    class="take-back"
    aria-label="Take back"
    data-tip="Take back"
    on.click={ask()}
  >
    <Icon name={icons.undo_2}/>
    <span>"Take back"</span>
  </button>
}
