// The line under the sheet, which says what the tool does, or why something can't be done.
import ./controls
import ./hand { Tool }
import ./reports
import ./session
import ./take_back
import ./tour
import ./trial { Trial }

pub live text = if take_back.reason is some(reason) {
  reason
} else if session.plan is :trial(trial) {
  on_trial(
    trial,
    controls.tool,
    @is_spent,
    reports.missed == controls.tool,
    reports.verdict is not none,
  )
} else if tour.is_moving_on {
  "The fire is out. The next sheet is on its way."
} else if tour.is_out and controls.tool == :drill {
  "The fire is out. Drill again where there's fresh air, or take a fresh sheet."
} else {
  controls.tool.hint
}

live is_spent = match controls.tool {
  :water => reports.ration?.drops == 0
  :awl => reports.ration?.holes == 0
  :drill | :cloth => false
}

fn on_trial(trial: Trial, tool: Tool, is_spent: Bool, has_missed: Bool, is_decided: Bool) -> Str {
  // The drill's hint says that the try is over just when it is, whatever else has happened.
  claim if tool == :drill { result.starts_with("This try is over.") == is_decided }

  match tool {
    :drill if is_decided => "This try is over. R starts it again, and N goes to the next trial."
    :drill if has_missed =>
      "The drill only heats in the start mark. Plant it on the red flame, or press E."
    :drill => "When you're ready, hold the drill in the start mark, or press E."
    :water if trial.drops == 0 => "This trial has no water."
    :water if is_spent => "There are no drops of water left. R starts the trial again."
    :water => "Paint damp patches. Each drop pays for up to 10 cells of one stroke."
    :awl if trial.holes == 0 => "This trial has no air holes."
    :awl if is_spent => "There are no holes left. R starts the trial again."
    :awl if has_missed => "That was off the paper or too near another hole, so it cost nothing."
    :awl => tool.hint
    :cloth => "Blot up water and plug holes. That gives no drops or holes back."
  }
}
