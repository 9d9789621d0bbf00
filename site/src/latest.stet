// Where the viewer's latest stroke of water or holes stands. It's `growing` until its press ends,
// and can only be taken back while it's `lifted`.
pub type Latest = unmade | growing | lifted | taken_back | wiped | used
