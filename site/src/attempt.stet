// Follows the viewer's try at a trial as the page hears of it from the referee, and keeps their
// best.
import gpu
import storage
import ./bests { Bests }
import ./ruling { Ruling, Score }
import ./session
import ./trial { Trial }

live kept = storage.slot("best-scores", Bests(), shows_notice: false)

pub live is_unsaved = @kept.has_failed

pub fn best_of(trial: Trial) -> Score? { @kept.value.of(trial) }

// `sheet_number` is what `sheets_laid` was when this ruling's sheet was laid. A read that never
// comes back from a lost GPU doesn't hold up the next try's.
pub action hear(ruling: gpu.Buffer<Ruling>, trial: Trial, sheet_number: Int) {
  skip if running for sheet_number

  heard = (await ruling.read())[0]

  // A win counts toward the best even if its sheet has gone by the time that it's heard of.
  is_news = session.verdict is none or sheet_number != session.sheets_laid
  session.note_ruling(heard, sheet_number)
  if is_news and heard.verdict is some(verdict) and verdict is :won(_) {
    @kept.change(bests => bests.note(trial, verdict))
  }
}
