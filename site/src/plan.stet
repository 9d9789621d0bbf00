// What a sheet is laid for: a study to watch, or a trial to win.
import ./study { Study }
import ./trial { Trial }

pub type Plan = study(Study) | trial(Trial)

pub fn Plan.title(self) -> Str {
  match self {
    :study(study) => study.title
    :trial(trial) => trial.title
  }
}

// The studies and the trials each come round by themselves.
pub fn Plan.next(self) -> Plan {
  match self {
    :study(study) => :study(study.next())
    :trial(trial) => :trial(trial.next())
  }
}

pub fn Plan.is_draft_locked(self) -> Bool { self is :trial(trial) and trial.is_draft_locked }
