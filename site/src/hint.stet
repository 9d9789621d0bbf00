// The line under the sheet, which says what the tool does, or why something can't be done.
import ./controls
import ./hand { Miss, Tool }
import ./ration { Ration }
import ./reports
import ./ruling { Verdict }
import ./session
import ./take_back
import ./tour
import ./trial { Trial }

pub live text = if take_back.reason is some(reason) {
  reason
} else if session.plan is :trial(trial) {
  on_trial(trial, controls.tool, reports.ration, reports.miss, reports.verdict)
} else if tour.is_moving_on {
  "The fire is out. The next sheet is on its way."
} else if tour.is_out and controls.tool == :drill {
  "The fire is out. Drill again where there's fresh air, or take a fresh sheet."
} else {
  controls.tool.hint
}

fn on_trial(trial: Trial, tool: Tool, ration: Ration?, miss: Miss?, verdict: Verdict?) -> Str {
  // The drill's hint says that the try is over just when it is, whatever else has happened.
  claim if tool == :drill {
    result.starts_with("This try is over.") == (verdict is not none)
  }

  match tool {
    :drill if verdict is not none =>
      "This try is over. R starts it again, and N goes to the next trial."
    :drill if miss == :drill_outside_start =>
      "The drill only heats in the start mark. Plant it on the red flame, or press E."
    :drill => "When you're ready, hold the drill in the start mark, or press E."
    :water if trial.drops == 0 => "This trial has no water."
    :water if ration?.drops == 0 => "There are no drops of water left. R starts the trial again."
    :water => "Paint damp patches. Each drop pays for up to 10 cells of one stroke."
    :awl if trial.holes == 0 => "This trial has no air holes."
    :awl if ration?.holes == 0 => "There are no holes left. R starts the trial again."
    :awl if miss == :no_hole_made =>
      "That was off the paper or too near another hole, so it cost nothing."
    :awl => tool.hint
    :cloth => "Blot up water and plug holes. That gives no drops or holes back."
  }
}
