// Where the viewer's latest stroke of water or holes stands. It's `growing` until its press ends,
// and can only be taken back while it's `lifted`.
pub type StrokeStatus = unmade | growing | lifted | taken_back | wiped | used

pub table StrokeStatus.why_not(self) -> Str? {
  :unmade             => "You've made no stroke of water or holes on this sheet to take back."
  :growing or :lifted => none
  :taken_back         => "You've taken back your latest stroke, and there's only one step back."
  :wiped              => "Using the cloth made your latest stroke final."
  :used               => "The fire has used your latest stroke, so it's final."
}
