// The lowest score that each trial has been won with.
import json { Json }
import ./ruling { Score, Verdict }
import ./trial { Trial }

// The browser keeps these, under the trials' names.
pub type Bests { scores: Map<Text, Score> = Map() }
pub Bests is Json

pub fn Bests.new() -> Bests { Bests {} }

pub fn Bests.of(self, trial: Trial) -> Score? { @scores.get(trial.name) }

pub fn Bests.note(edit self, trial: Trial, verdict: Verdict) {
  // Only a win counts, and only if it's the first or the lowest.
  claim @of(trial) == match (verdict, old @of(trial)) {
    (:won(score), some(best)) => min(score, best)
    (:won(score), none) => score
    else => old @of(trial)
  }

  // No best is lost or made worse, and no other trial's changes.
  claim every name, best in old @scores { @scores.get(name) is some(now) and now <= best }
  claim every other: Trial { other == trial or @of(other) == old @of(other) }

  :won(score) = verdict else return
  if @of(trial) is some(best) and best <= score { return }
  @scores[trial.name] = score
}
