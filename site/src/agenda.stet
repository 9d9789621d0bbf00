// Which sheet is on the bench, and which is to follow it. The viewer and the tour can both ask for
// a change, and that waits here while the bench fades out.
import ./study { Study }

pub type Change = chosen(Study) | toured

// `sheets_laid` goes up with each sheet, so that the same study can be laid again.
pub type Agenda {
  pub readonly study: Study = :lace,
  pub readonly sheets_laid: Int = 0,
  pub readonly is_touched: Bool = false,
  pub readonly change: Change? = none,
}
  // What the viewer chose stays chosen until it's laid, and nothing else chooses for them.
  claim every method except [choose] {
    @choice() == old @choice()
      or (@change is none and old @choice() == @study and @sheets_laid > old @sheets_laid)
  }

  // A sheet that the viewer has worked on stays until they choose another.
  claim not (@is_touched and @change == :toured)
  claim every method {
    if old (@is_touched and @choice() is none) { @is_touched and @sheets_laid == old @sheets_laid }
  }

pub fn Agenda.new() -> Agenda { Agenda {} }

fn Agenda.choice(self) -> Study? {
  if @change is some(:chosen(study)) { study } else { none }
}

// The study that the viewer has asked for, or else the one that they can see.
pub fn Agenda.wanted(self) -> Study { @choice() else @study }

pub fn Agenda.choose(edit self, study: Study) {
  claim @change == :chosen(study)

  @change = :chosen(study)
}

// The tour asks for the next study, but gives way to the viewer.
pub fn Agenda.move_on(edit self) {
  claim if old (@change is none and not @is_touched) { @change == :toured }

  if @change is none and not @is_touched { @change = :toured }
}

pub fn Agenda.touch(edit self) {
  claim @is_touched

  @is_touched = true
  if @change == :toured { @change = none }
}

// Makes the change that's waiting, if there is one.
pub fn Agenda.lay(edit self) {
  claim @change is none

  change = @change else return
  study = match change {
    :chosen(chosen) => chosen
    :toured => @study.next()
  }

  self = Agenda { study, sheets_laid: @sheets_laid + 1 }
}
