// Everything that happens on the bench. The page ticks it 60 times a second.
import shading { Vec2, vec2 }
import ./attendant { Attendant }
import ./draft { Breeze, Draft }
import ./hand { Hand, Touch }
import ./ledger { surplus }
import ./plan { Plan }
import ./ration { Ration }
import ./referee { Referee }
import ./ruling { Verdict }
import ./sheet {
  Sheet, has_no_new_holes, has_no_new_share, has_same_heat, has_same_paper_and_air, keeps_just,
  keeps_the_same,
}
import ./stroke_status { StrokeStatus }
import ./study { Study }
import ./trial { Trial, side }
import ./trio { has_no_holes, is_cold }

pub const tick_seconds: F32 = 1.0 / 60.0
const steps_per_tick = 4

// A cell is at least this many CSS pixels wide, and is wider if there would be too many of them.
const smallest_cell: F32 = 1.8
const most_cells: F32 = 190_000

// `breeze` is the draft that's blowing now, as a vector no longer than 1. A world is unique, so the
// page can't keep an earlier one and go back to it.
pub unique type World {
  pub readonly sheet: Sheet,
  pub readonly plan: Plan,
  pub readonly attendant: Attendant,
  pub readonly viewer: Hand = Hand(),
  pub readonly stroke_status: StrokeStatus = :unmade,
  pub readonly referee: Referee? = none,
  pub readonly breeze: Vec2,
  pub readonly time: F64 = 0.0,
}
  // Whatever the page calls, paper only ever burns away, char never burns again, and the oxygen
  // changes only by what burns, what crosses the edges and what the holes let in.
  claim every method { @sheet.follows_from(old @sheet) }

  // Nothing happens to the paper, the air or the heat but in a tick.
  claim every method except [tick] {
    has_same_paper_and_air(@sheet, old @sheet) and has_same_heat(@sheet, old @sheet)
  }

  // Holes are only made by a hand that's pressing the awl.
  claim every method {
    @viewer.is_using(:awl) or @attendant.hand.is_using(:awl) or has_no_new_holes(@sheet, old @sheet)
  }

  // Only a trial has rations and a referee. The attendant's ration has nothing in it, and there are
  // never more holes than the viewer has paid for.
  claim match @plan {
    :study(_) => @viewer.ration is none and @attendant.hand.ration is none and @referee is none
    :trial(trial) => @viewer.is_within(trial.start(), trial.drops, trial.holes - @sheet.holes.size)
      and @attendant.hand.is_within(trial.start(), 0, 0)
      and @referee is not none
  }

  // A stroke only grows while its tool is pressed.
  claim if @stroke_status == :growing { @viewer.is_using(:water) or @viewer.is_using(:awl) }

  // Only a touch makes a stroke that can be taken back, or adds to one. So the attendant doesn't.
  claim every method except [touch] { old @has_stroke_open() or not @has_stroke_open() }
  claim every method except [touch, take_back] { has_no_new_share(@sheet, old @sheet) }

  // A miss that's over doesn't come back but by a touch.
  claim every method except [touch] { @viewer.miss is none or @viewer.miss == old @viewer.miss }

  // A verdict never changes, and nor does a locked draft.
  claim every method {
    @plan == old @plan and (old @verdict() is none or @verdict() == old @verdict())
  }
  claim every method {
    if @plan.is_draft_locked() { identical(@breeze, old @breeze) }
  }

spec fn World.verdict(self) -> Verdict? {
  if @referee is some(referee) { referee.verdict() } else { none }
}

spec fn World.has_stroke_open(self) -> Bool { @stroke_status is :growing | :lifted }

// A study's sheet is cut to suit the `room` that there is for it on the screen, in CSS pixels. A
// trial's is always the same, whatever the room and the seed.
pub fn World.new(room: Vec2, plan: Plan, seed: u16) -> World {
  claim result.stroke_status == :unmade

  match plan {
    :study(study) => for_study(room, study, seed)
    :trial(trial) => for_trial(trial)
  }
}

// How many cells wide and high a study's sheet is, if it has this much room.
pub fn cut_to_fit(room: Vec2) -> (Int, Int) {
  size = room / max(smallest_cell, (max(room.x * room.y, 0) / most_cells).sqrt())
  (size.x.to_int_clamped(48, 2000), size.y.to_int_clamped(48, 2000))
}

fn for_study(room: Vec2, study: Study, seed: u16) -> World {
  (width, height) = cut_to_fit(room)
  sheet = Sheet(width, height, seed)
  attendant = Attendant(study.gestures(sheet.size(), seed))
  breeze = study.breeze(sheet.size(), 0).vector()
  World { sheet, plan: :study(study), attendant, breeze }
}

fn for_trial(trial: Trial) -> World {
  sheet = Sheet(side, side, trial.seed)
  World {
    referee: Referee(trial, sheet),
    sheet,
    plan: :trial(trial),
    attendant: Attendant([], ration: Ration(trial.start(), 0, 0)),
    viewer: Hand(ration: Ration(trial.start(), trial.drops, trial.holes)),
    breeze: trial.breeze().vector(),
  }
}

// The draft that the plan calls for now.
pub fn World.planned_breeze(self) -> Breeze { @plan.breeze(@sheet.size(), F32(@time)) }

pub fn World.touch(edit self, touch: Touch) {
  // When a stroke begins, all that's on the sheet is kept. The rest of it changes nothing that is.
  spec goes_on = old (@stroke_status == :growing and @viewer.is_using(touch.tool))
  claim if @stroke_status == :growing and not goes_on {
    keeps_just(@sheet, old @sheet)
  } else {
    touch.tool == :cloth or keeps_the_same(@sheet, old @sheet)
  }

  // Only pressing water or the awl opens a stroke, and pressing the cloth closes it.
  claim if @has_stroke_open() and not old @has_stroke_open() {
    touch.is_pressed and touch.tool is :water | :awl
  }

  claim if touch.is_pressed and touch.tool == :cloth { not @has_stroke_open() }

  is_same_press = touch.is_pressed and @viewer.is_using(touch.tool)
  if @stroke_status == :growing and not is_same_press { @stroke_status = :lifted }
  if @stroke_status == :lifted and touch.is_pressed and touch.tool == :cloth {
    @stroke_status = :wiped
  }

  // A press only becomes the latest stroke when it first costs or changes something.
  if @stroke_status != :growing and await @viewer.would_count(touch, edit @sheet) {
    @sheet.settle()
    @stroke_status = :growing
  }

  @viewer.move(touch, edit @sheet, :can_be_taken_back)
}

// Takes back the viewer's latest stroke, and returns whether it could.
pub fn World.take_back(edit self) -> Bool {
  // Proofs can't follow a read from the GPU, so they don't say when a trial's stroke is `used`.
  spec is_ready = old (@stroke_status == :lifted and @viewer.last?.is_pressed != true)
  claim result == (is_ready and not (@plan is :trial(_) and @stroke_status == :used))
  claim if result {
    @stroke_status == :taken_back and keeps_just(old @sheet, @sheet)
  } else {
    identical(@sheet, old @sheet) and identical(@viewer, old @viewer)
  }

  // It gives back the stroke's drops, and a hole for each that it plugs.
  claim if result and (old @viewer.ration, @viewer.ration) is (some(had), some(has)) {
    has.drops == had.drops_before
      and has.holes + @sheet.holes.size == had.holes + old @sheet.holes.size
  }

  if @viewer.last?.is_pressed == true { return false }
  await @check_stroke()
  if @stroke_status != :lifted { return false }
  @viewer.take_back(edit @sheet)
  @stroke_status = :taken_back
  true
}

// To refund what the fire has used would let the viewer use more than a trial allows, so this makes
// such a stroke final. It waits for the GPU.
pub fn World.check_stroke(edit self) {
  if @plan is :trial(_) and @stroke_status == :lifted and await @sheet.count_used().read() > 0 {
    @stroke_status = :used
  }
}

// Has the attendant drill at a place that runs from (0, 0) to (1, 1) across the sheet. On a
// trial, it drills in the start mark instead.
pub fn World.light(edit self, place: Vec2) {
  // That's what the hint asks for after a missed drill, so the miss is over. A missed prick isn't.
  claim @viewer.miss
    == if old @viewer.miss == :drill_outside_start { none } else { old @viewer.miss }

  at = if @plan is :trial(trial) { trial.start().center() } else { place * @sheet.size() }
  @attendant.add(attendant.drill(at))
  @viewer.forget_missed_drill()
}

pub fn World.tick(edit self, wanted: Breeze) {
  // What glows at the end of a tick is dry, and has just lost some of its paper.
  claim every k, now in @sheet.cells() {
    if now.is_glowing() { now.water == 0 and now.fuel < (old @sheet).cells()[k].fuel }
  }

  // In still air and with no holes, the sheet loses exactly the oxygen that its paper burns with.
  claim if Draft.of(@breeze) == Draft {} and has_no_holes(@sheet.grid) {
    @sheet.cells().sum(surplus) == old @sheet.cells().sum(surplus)
  }

  // Only a drill can light a cold sheet.
  claim if old (is_cold(@sheet.grid)
      and @attendant.is_done()
      and not @attendant.hand.is_using(:drill)
      and not @viewer.is_using(:drill)) {
    is_cold(@sheet.grid)
      and every k, now in @sheet.cells() { now.fuel == (old @sheet).cells()[k].fuel }
  }

  // A trial is won in just the tick that leaves every ring burned and no flower, and is lost
  // in any tick before that which leaves a flower burned.
  claim if old @verdict() is none and @referee is some(referee) {
    (@verdict() is some(:won(_)))
        == (referee.sees_every_ring_burned(@sheet.grid)
          and not referee.sees_flower_burned(@sheet.grid))
      and (@verdict() == :flower_burned) == referee.sees_flower_burned(@sheet.grid)
  }

  @time += tick_seconds

  // The air takes a second or so to follow the dial. A broad front that lost its draft all at once
  // would suffocate before it could split.
  if not @plan.is_draft_locked() { @breeze = @breeze.mix(wanted.vector(), tick_seconds * 0.7) }
  @attendant.tick(tick_seconds, edit @sheet)
  @viewer.tick(tick_seconds, edit @sheet)
  for done in 0..steps_per_tick {
    invariant every k, now in @sheet.cells() {
      now.fuel + (if done > 0 { now.glow } else { 0 }) <= (old @sheet).cells()[k].fuel
    }

    @sheet.step(Draft.of(@breeze))
  }

  is_drilled = @viewer.is_heating() or not @attendant.is_done()
  if edit @referee is some(referee) { referee.tick(@sheet.grid, is_drilled) }
}
