// All that the page knows of the bench:
// - Which sheet is on it, and which is to follow. The viewer and the tour can both ask for a
//   change, and that waits here while the bench fades out.
// - What the viewer has done to that sheet: the draft that they've set, and their moves, which wait
//   here for the next frame.
// - What the world has reported of it.
// These are in one type so that its claims can say that a new sheet inherits nothing from the last.
import shading { Vec2 }
import ./bench { Layout }
import ./draft { Breeze }
import ./hand { Touch }
import ./news { News, Report, SheetId }
import ./plan { Plan }

// Nothing takes the moves while there's no GPU, so they mustn't pile up.
const most_moves = 500

// A touch comes with the layout that it was made in, since that may change before the next frame.
// The others wait their turn among the touches, which decide what stroke or miss they're about.
pub type Move = touch(Touch, Layout) | take_back | light

// A setting of one of the draft's two controls.
pub type Steering = strength(F32) | angle(F32)

// One sheet's time on the bench. The plan sets the `breeze` until `is_breeze_chosen`. While it
// `wants_reason`, the hint says why the latest stroke can't be taken back.
pub data Sitting {
  is_touched: Bool = false,
  breeze: Breeze = Breeze {},
  is_breeze_chosen: Bool = false,
  moves: List<Move> = [],
  wants_reason: Bool = false,
  news: News = News {},
}

pub type Change = chosen(Plan) | toured

// `sheets_laid` goes up with each sheet, so that the same plan can be laid again.
pub type Agenda {
  pub readonly plan: Plan = :study(:lace),
  sheets_laid: Int = 0,
  pub readonly sitting: Sitting = Sitting {},
  pub readonly change: Change? = none,
}
  // What the viewer chose stays chosen until it's laid, and nothing else chooses for them.
  claim every method except [choose] {
    @choice() == old @choice()
      or (@change is none and old @choice() == @plan and @sheets_laid > old @sheets_laid)
  }

  // A sheet that the viewer has worked on stays until they choose another, or the GPU is lost.
  claim not (@sitting.is_touched and @change == :toured)
  claim every method except [start_again] {
    if old (@sitting.is_touched and @choice() is none) {
      @sitting.is_touched and @sheets_laid == old @sheets_laid
    }
  }

  // The tour never lays a trial, or takes one away.
  claim not (@plan is :trial(_) and @change == :toured)
  claim every method {
    if old (@choice() is none) and (@plan is :trial(_) or old (@plan is :trial(_))) {
      @plan == old @plan
    }
  }

  // Steering a sheet is working on it. Nothing else is, but a press or asking for an ember.
  claim if @sitting.is_breeze_chosen { @sitting.is_touched }
  claim every method except [steer, touch, ask_for_ember, keep_sheet] {
    if @sitting.is_touched { old @sitting.is_touched }
  }

  // A try's verdict never changes, and only the referee gives one.
  claim every method {
    if @sheets_laid == old @sheets_laid and old @sitting.news.verdict is not none {
      @sitting.news.verdict == old @sitting.news.verdict
    }
  }
  claim every method except [hear] {
    @sitting.news.verdict is none or @sitting.news.verdict == old @sitting.news.verdict
  }

  // Only these two lay a sheet, and each claims that it inherits nothing from the one before it.
  claim every method except [lay, start_again] {
    @sheets_laid == old @sheets_laid and @plan == old @plan
  }

  // From then on, only the viewer and the sheet's own plan change its draft.
  claim every method except [lay, start_again, steer, hear] {
    identical(@sitting.breeze, old @sitting.breeze)
  }

  // A draft that the viewer has taken over stays theirs.
  claim every method except [lay, start_again] {
    if old @sitting.is_breeze_chosen { @sitting.is_breeze_chosen }
  }

// It has the draft that its plan begins with, and nothing else.
spec fn Agenda.is_fresh(self, size: Vec2) -> Bool {
  identical(@sitting, Sitting { breeze: @plan.breeze(size, 0) })
}

pub fn Agenda.new() -> Agenda { Agenda {} }

// ## Which sheet is on the bench

pub fn Agenda.sheet(self) -> SheetId {
  claim result.number == @sheets_laid

  SheetId { number: @sheets_laid }
}

fn Agenda.choice(self) -> Plan? {
  if @change is some(:chosen(plan)) { plan } else { none }
}

// The plan that the viewer has asked for, or else the one that they can see.
pub fn Agenda.wanted(self) -> Plan { @choice() else @plan }

pub fn Agenda.choose(edit self, plan: Plan) {
  claim @change == :chosen(plan)

  @change = :chosen(plan)
}

// A sheet that the viewer has worked on is theirs, and so is any trial.
pub fn Agenda.is_on_tour(self) -> Bool { @plan is :study(_) and not @sitting.is_touched }

// The tour asks for the next study, but gives way to the viewer.
pub fn Agenda.move_on(edit self) {
  claim if old (@plan is :study(_) and @change is none and not @sitting.is_touched) {
    @change == :toured
  }

  if @change is none and @is_on_tour() { @change = :toured }
}

// Makes the change that's waiting, if there is one. A study would be cut to this `size`.
pub fn Agenda.lay(edit self, size: Vec2) {
  claim @change is none
  claim (@sheets_laid > old @sheets_laid) == (old @change is not none)
  claim if old @change is none { identical(self, old self) } else { @is_fresh(size) }

  change = @change else return
  plan = match change {
    :chosen(chosen) => chosen
    :toured => @plan.next()
  }

  sitting = Sitting { breeze: plan.breeze(size, 0) }
  self = Agenda { plan, sheets_laid: @sheets_laid + 1, sitting }
}

// A lost GPU takes its sheet with it, so there's no stroke to take back. The rest of the news stays
// on show until the sheet starts again.
pub fn Agenda.lose_sheet(edit self) { @sitting.news.stroke_status = :unmade }

// Lays the same plan again, for a GPU that has just been found.
pub fn Agenda.start_again(edit self, size: Vec2) {
  claim @plan == old @plan and @sheets_laid > old @sheets_laid and @is_fresh(size)

  @sheets_laid += 1
  @sitting = Sitting { breeze: @plan.breeze(size, 0) }
}

// ## What the viewer does to it

pub fn Agenda.touch(edit self, touch: Touch, layout: Layout) {
  claim @sitting.is_touched == (touch.is_pressed or old @sitting.is_touched)

  if touch.is_pressed {
    @keep_sheet()
    @sitting.wants_reason = false
  }

  @add_move(:touch(touch, layout))
}

pub fn Agenda.ask_to_take_back(edit self) {
  @sitting.wants_reason = true
  @add_move(:take_back)
}

pub fn Agenda.drop_reason(edit self) { @sitting.wants_reason = false }

fn Agenda.add_move(edit self, move: Move) {
  if @sitting.moves.size >= most_moves { _ = @sitting.moves.remove(0) }
  @sitting.moves.push(move)
}

pub fn Agenda.ask_for_ember(edit self) {
  claim @sitting.is_touched

  @keep_sheet()
  @add_move(:light)
}

fn Agenda.keep_sheet(edit self) {
  @sitting.is_touched = true
  if @change == :toured { @change = none }
}

pub fn Agenda.take_moves(edit self) -> List<Move> { replace(edit @sitting.moves, []) }

pub fn Agenda.steer(edit self, steering: Steering) {
  claim @sitting.is_breeze_chosen

  // It changes only the control that's being worked.
  claim match steering {
    :strength(strength) => identical(@sitting.breeze, Breeze { ..old @sitting.breeze, strength })
    :angle(angle) => identical(@sitting.breeze, Breeze { ..old @sitting.breeze, angle })
  }

  @keep_sheet()
  @sitting.is_breeze_chosen = true
  match steering {
    :strength(strength) => @sitting.breeze.strength = strength
    :angle(angle) => @sitting.breeze.angle = angle
  }
}

// ## What the world reports

pub fn Agenda.hear(edit self, report: Report, about: SheetId) {
  // A report belongs to its own sheet alone.
  claim if about != @sheet() { identical(self, old self) }

  // Only the plan sets the draft, and it never overrides the viewer.
  claim match report {
    :planned_breeze(planned) => if about == @sheet() and not old @sitting.is_breeze_chosen {
      identical(@sitting.breeze, planned)
    } else {
      identical(self, old self)
    }
    else => identical(@sitting.breeze, old @sitting.breeze)
  }

  // Only the referee gives a verdict, and the first that it gives is kept.
  claim @sitting.news.verdict == match report {
    :ruling(ruling) if about == @sheet() and old @sitting.news.verdict is none => ruling.verdict
    else => old @sitting.news.verdict
  }

  claim if about == @sheet() and report is :tally(tally) { @sitting.news.tally == tally }

  if about != @sheet() { return }
  edit news = @sitting.news
  match report {
    :planned_breeze(planned) => if not @sitting.is_breeze_chosen { @sitting.breeze = planned }
    :viewer(stroke_status, ration, miss) => news = News { ..news, stroke_status, ration, miss }
    :took_back => @sitting.wants_reason = false
    :refused_to_take_back => @sitting.wants_reason = true
    :tally(tally) => news.tally = tally
    :stroke_use(is_used) => news.was_stroke_used = is_used
    :ruling(ruling) => {
      news.rings_left = ruling.rings_left
      if news.verdict is none { news.verdict = ruling.verdict }
    }
  }
}
