// The viewer's best scores, which the browser keeps between visits.
import storage
import ./bests { Bests }
import ./ruling { Score }
import ./trial { Trial }

live kept = storage.slot("best-scores", Bests(), shows_notice: false)

pub live is_unsaved = @kept.has_failed

pub fn best_of(trial: Trial) -> Score? { @kept.value.of(trial) }

pub fn note_win(trial: Trial, score: Score) {
  @kept.change(bests => bests.note(trial, :won(score)))
}
