// What a sheet is laid for: a study to watch, or a trial to win.
import shading { Vec2 }
import ./draft { Breeze }
import ./study { Study }
import ./trial { Trial }

pub type Plan = study(Study) | trial(Trial)

pub fn Plan.title(self) -> Str {
  match self {
    :study(study) => study.title
    :trial(trial) => trial.title
  }
}

// The studies and the trials each come round by themselves.
pub fn Plan.next(self) -> Plan {
  match self {
    :study(study) => :study(study.next())
    :trial(trial) => :trial(trial.next())
  }
}

// The draft that it calls for, this many seconds after it's laid. Only a study's depends on the
// sheet's `size`.
pub fn Plan.breeze(self, size: Vec2, seconds: F32) -> Breeze {
  match self {
    :study(study) => study.breeze(size, seconds)
    :trial(trial) => trial.breeze()
  }
}

pub fn Plan.is_draft_locked(self) -> Bool { self is :trial(trial) and trial.is_draft_locked }
