// Keeps the tally of the sheet that's on the bench, and lays the next study when it has burned out.
import ./controls
import ./tally { Count }

// There's this long to look at the finished lace.
const pause = 7s

pub live is_out = controls.tally?.is_out == true

// A sheet that the viewer has worked on is theirs, so the tour stops there.
pub live is_moving_on = @is_out and not controls.is_sheet_touched

pub action take_tally(count: Count) {
  skip if running

  counted_at = controls.sheets_laid
  counted = await count.read()
  controls.note_tally(counted, counted_at)
}

task move_on {
  run while @is_moving_on

  await sleep(pause)
  controls.move_on()
}
