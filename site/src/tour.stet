// Lays the next study when the one that's on the bench has burned out.
import ./reports
import ./session

// There's this long to look at the finished lace.
const pause = 7s

pub live is_out = reports.tally?.is_out == true

pub live is_moving_on = @is_out and session.is_on_tour

task move_on {
  run while @is_moving_on

  await sleep(pause)
  session.move_on()
}
