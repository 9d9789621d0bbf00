// What's shown beside a trial's sheet: the aim, the counts and the verdict.
import icons { Icon }
import ./plan { Plan }
import ./reports
import ./ruling { Score, Verdict }
import ./saved_bests
import ./session
import ./trial { Trial }

pub view Brief(trial: Trial) {
  live rings = trial.rings().size
  live reached = @rings - (reports.rings_left else @rings)

  <section class="brief" aria-label="Aim">
    <p class="aim">{trial.aim()}</p>
    <dl class="counts">
      <div>
        <dt><Icon name={icons.target}/>"Rings"</dt>
        <dd>"{@reached} of {@rings}"</dd>
      </div>
      <div>
        <dt><Icon name={icons.droplets}/>"Drops left"</dt>
        <dd>"{reports.ration?.drops else trial.drops}"</dd>
      </div>
      <div>
        <dt><Icon name={icons.circle_dot}/>"Holes left"</dt>
        <dd>"{reports.ration?.holes else trial.holes}"</dd>
      </div>
    </dl>
  </section>
}

pub fn percent(score: Score) -> Text { "{score / 10}.{score % 10}%" }

fn explain(verdict: Verdict) -> Text {
  match verdict {
    :won(score) => "{percent(score)} of the sheet was char."
    :flower_burned => "A flower burned."
    :fire_out => "The fire went out with a ring still to reach."
  }
}

// These buttons go with the verdict, so they pass the focus to the sheet.
fn play(trial: Trial) {
  session.choose(Plan.trial(trial))
  Window.focus("sheet")
}

// The status is there before the verdict is, or a screen reader might not announce it.
pub view Outcome(trial: Trial) {
  <section class="outcome" aria-label="Verdict">
    <p role="status">
      if reports.verdict is some(verdict) {
        <b class.won={verdict is :won(_)}>
          if verdict is :won(_) { "You won." } else { "You lost." }
        </b>
        " {explain(verdict)}"
        if saved_bests.best_of(trial) is some(best) {
          " "
          <span class="best">
            "Best: {percent(best)}"
            if saved_bests.is_unsaved { " (not saved)" }
          </span>
        }
      }
    </p>
    if reports.verdict is some(verdict) {
      <div class="row">
        <button class.primary={verdict is not :won(_)} on.click={play(trial)}>"Try again"</button>
        <button class.primary={verdict is :won(_)} on.click={play(trial.next())}>
          "Next trial"
        </button>
      </div>
    }
  </section>
}
