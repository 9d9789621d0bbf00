// Holds the page's one Agenda. Only this file can change that, so the rest of the page calls these
// functions, and follows these values.
import ./agenda { Agenda, Move, Steering }
import ./bench { Layout }
import ./draft { Breeze }
import ./hand { Hand, Touch }
import ./latest { Latest }
import ./measure
import ./plan { Plan }
import ./ruling { Ruling }
import ./tally { Tally }

var agenda = Agenda()

pub live plan = @agenda.plan
pub live wanted_plan = @agenda.wanted()
pub live sheets_laid = @agenda.sheets_laid
pub live is_on_tour = @agenda.is_on_tour()
pub live tally = @agenda.sitting.tally
pub live is_changing_sheet = @agenda.change is not none

pub fn choose(wanted: Plan) { @agenda.choose(wanted) }

pub fn move_on() { @agenda.move_on() }

pub fn start_again() { @agenda.start_again(measure.study_size()) }

pub fn note_tally(counted: Tally, sheet_number: Int) { @agenda.note_tally(counted, sheet_number) }

// The bench fades out before its sheet is changed.
task change_sheet {
  run while @is_changing_sheet
  restart on @agenda.change

  await sleep(400ms)
  @agenda.lay(measure.study_size())
}

// The attendant drills it, in a trial's start mark, or else at a place of its own choosing.
pub fn ask_for_ember() { @agenda.ask_for_ember() }

// ## A trial

pub live ration = @agenda.sitting.ration
pub live missed = @agenda.sitting.missed
pub live rings_left = @agenda.sitting.rings_left
pub live verdict = @agenda.sitting.verdict

pub fn note_viewer(hand: Hand) { @agenda.note_viewer(hand) }

pub fn note_ruling(ruling: Ruling, sheet_number: Int) { @agenda.note_ruling(ruling, sheet_number) }

// ## The draft

pub live breeze = @agenda.sitting.breeze
pub live is_draft_locked = @plan.is_draft_locked()

pub fn steer(steering: Steering) {
  if not @is_draft_locked { @agenda.steer(steering) }
}

pub fn suggest_breeze(planned: Breeze, sheet_number: Int) {
  @agenda.suggest_breeze(planned, sheet_number)
}

// ## The viewer's moves

pub live latest = @agenda.sitting.latest
pub live wants_reason = @agenda.sitting.wants_reason

pub fn touch(made: Touch, layout: Layout) { @agenda.touch(made, layout) }

pub fn ask_to_take_back() { @agenda.ask_to_take_back() }

pub fn take_moves() -> List<Move> { @agenda.take_moves() }

pub fn want_reason(is_wanted: Bool) { @agenda.want_reason(is_wanted) }

pub fn note_latest(latest: Latest) { @agenda.note_latest(latest) }
