// Follows the viewer's try at a trial, as the page hears of it from the referee.
import gpu
import ./controls
import ./ruling { Ruling }

// `asked_at` is what `sheets_laid` was when this ruling was asked for. A read that never comes back
// from a lost GPU doesn't hold up the next try's.
pub action hear(ruling: gpu.Buffer<Ruling>, asked_at: Int) {
  skip if running for asked_at

  heard = await ruling.read()
  controls.note_ruling(heard[0], asked_at)
}
