// The ticks that each frame gets, if frames come at this rate, a millisecond early and late by
// turns.
fn ticks_by_frame(edit pacer: Pacer, rate: Int) -> List<Int> {
  start = pacer.last_frame
  var ticks = List<Int>()
  for k in 1..=rate {
    ticks.push(pacer.take_ticks(start + F64(k) * 1000 / F64(rate) + F64(k % 2 * 2 - 1)))
  }

  ticks
}

test "frames that come a little early or late still get their ticks evenly" {
  (rate, pattern) = each((30, [2, 2]), (60, [1, 1]), (120, [0, 1]))
  var pacer = Pacer(0)
  expect ticks_by_frame(edit pacer, rate) == List.filled_by(rate, k => pattern[k % 2])
}

test "a slow frame gets four ticks, and those after it don't make up for the rest" {
  var pacer = Pacer(0)
  expect pacer.take_ticks(5000) == 4
  expect ticks_by_frame(edit pacer, 60) == List.filled(60, 1)
}
