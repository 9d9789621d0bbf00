// Keeps the tally of the sheet that's on the bench, and lays the next study when it has burned out.
import ./session
import ./tally { Count }

// There's this long to look at the finished lace.
const pause = 7s

pub live is_out = session.tally?.is_out == true

pub live is_moving_on = @is_out and session.is_on_tour

// `sheet_number` is what `sheets_laid` was when the counted sheet was laid. A read that never comes
// back from a lost GPU doesn't hold up the next sheet's.
pub action take_tally(count: Count, sheet_number: Int) {
  skip if running for sheet_number

  counted = await count.read()
  session.note_tally(counted, sheet_number)
}

task move_on {
  run while @is_moving_on

  await sleep(pause)
  session.move_on()
}
