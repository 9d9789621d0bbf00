// All that the world can tell the page about a sheet. reports.stet sends it, and the Agenda keeps
// it.
import ./draft { Breeze }
import ./hand { Miss }
import ./ration { Ration }
import ./ruling { Ruling, Verdict }
import ./stroke_status { StrokeStatus }
import ./tally { Tally }

// Tells one sheet from another, even if both were laid for the same plan. The GPU may answer after
// its sheet has left the bench, so every report says which sheet it's about.
pub data SheetId { number: Int }

// The last three come from the GPU, a moment after they were asked for.
pub type Report =
  | planned_breeze(Breeze)
  | viewer(stroke_status: StrokeStatus, ration: Ration?, miss: Miss?)
  | took_back
  | refused_to_take_back
  | tally(Tally)
  | stroke_use(is_used: Bool)
  | ruling(Ruling)

// What the page has heard of the sheet that's on the bench. What comes after `tally` is only for
// trials. `was_stroke_used` says that the GPU last found the fire to have used the latest stroke,
// though another may have become the latest since.
pub data News {
  stroke_status: StrokeStatus = :unmade,
  tally: Tally? = none,
  ration: Ration? = none,
  miss: Miss? = none,
  was_stroke_used: Bool = false,
  rings_left: Int? = none,
  verdict: Verdict? = none,
}
