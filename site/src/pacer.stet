// How many ticks each frame gets. Ticks are all the same length, whatever the screen's rate.
import ./world { tick_seconds }

// Most screens' frames are a whole or a half number of ticks long, give or take a little. If they
// ended just as a tick fell due, that little would give one frame no tick and the next one two. So
// this much time is kept in hand, which is as far as can be from both a whole tick and a half.
const slack = tick_seconds / 4

// On a GPU that can't keep up with this, the fire slows down, and doesn't fall behind.
const most_ticks = 4

// `last_frame` is in milliseconds, as a frame's time is, and `unspent` is in seconds.
pub type Pacer { last_frame: F64, unspent: F32 = slack }

pub fn Pacer.new(now: F64) -> Pacer { Pacer { last_frame: now } }

// Returns how many ticks have fallen due since the last frame.
pub fn Pacer.take_ticks(edit self, now: F64) -> Int {
  @unspent = min(@unspent + F32(now - @last_frame) / 1000, most_ticks * tick_seconds + slack)
  @last_frame = now

  var ticks = 0
  while @unspent >= tick_seconds {
    @unspent -= tick_seconds
    ticks += 1
  }

  ticks
}
