// Holds the page's one Agenda. Only this file can change that, so the rest of the page calls these
// functions, and follows these values.
import ./agenda { Agenda, Move, Steering }
import ./bench { Layout }
import ./hand { Touch }
import ./measure
import ./news { Report, SheetId }
import ./plan { Plan }

var agenda = Agenda()

// ## Which sheet is on the bench

pub live sheet = @agenda.sheet()
pub live plan = @agenda.plan
pub live wanted_plan = @agenda.wanted()
pub live is_on_tour = @agenda.is_on_tour()
pub live is_changing_sheet = @agenda.change is not none

pub fn choose(wanted: Plan) { @agenda.choose(wanted) }

pub fn move_on() { @agenda.move_on() }

pub fn lose_sheet() { @agenda.lose_sheet() }

pub fn start_again() { @agenda.start_again(measure.study_size()) }

// The bench fades out before its sheet is changed.
task change_sheet {
  run while @is_changing_sheet
  restart on @agenda.change

  await sleep(400ms)
  @agenda.lay(measure.study_size())
}

// ## What the viewer does to it

pub live breeze = @agenda.sitting.breeze
pub live is_draft_locked = @plan.is_draft_locked()
pub live wants_reason = @agenda.sitting.wants_reason

pub fn steer(steering: Steering) {
  if not @is_draft_locked { @agenda.steer(steering) }
}

pub fn touch(made: Touch, layout: Layout) { @agenda.touch(made, layout) }

// The attendant drills it, in a trial's start mark, or else at a place of its own choosing.
pub fn ask_for_ember() { @agenda.ask_for_ember() }

pub fn ask_to_take_back() { @agenda.ask_to_take_back() }

pub fn drop_reason() { @agenda.drop_reason() }

pub fn take_moves() -> List<Move> { @agenda.take_moves() }

// ## What the world says of it

pub live news = @agenda.sitting.news

pub fn hear(report: Report, about: SheetId) { @agenda.hear(report, about) }
