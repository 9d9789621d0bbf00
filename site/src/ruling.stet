// Whether a trial has been won or lost. The GPU rules on every tick, in whole numbers.
must not panic

import ./trial { side }

// The share of the sheet that's char, in tenths of a percent.
pub type Score = i32 where 0 <= it <= 1000

pub type Verdict = won(Score) | flower_burned | fire_out

pub type CellCount = i32 where 0 <= it <= side * side

// How things stand at the end of a tick.
pub data Survey {
  rings_left: Size,
  has_flower_burned: Bool,
  char: CellCount,
  is_glowing: Bool,
  is_drilled: Bool,
}

pub type Ruling { pub readonly rings_left: Size, pub readonly verdict: Verdict? = none }
  // A verdict never changes.
  claim every method { old @verdict is none or @verdict == old @verdict }

pub fn Ruling.new(rings: Size) -> Ruling { Ruling { rings_left: rings } }

pub fn Ruling.judge(edit self, survey: Survey) {
  // A flower that burns in the same tick as the last ring loses the trial.
  spec is_out = survey.char > 0 and not survey.is_glowing and not survey.is_drilled
  claim if old @verdict is none {
    (@verdict is some(:won(_))) == (survey.rings_left == 0 and not survey.has_flower_burned)
      and (@verdict == :flower_burned) == survey.has_flower_burned
      and (@verdict == :fire_out)
        == (is_out and survey.rings_left > 0 and not survey.has_flower_burned)
  }

  // The score is within half a tenth of the percentage of the 25,600 cells that's char.
  claim if old @verdict is none and @verdict is some(:won(score)) {
    -12_800 < Int(score) * 25_600 - Int(survey.char) * 1000 <= 12_800
  }

  @rings_left = survey.rings_left
  if @verdict is not none { return }
  if survey.has_flower_burned {
    @verdict = :flower_burned
  } else if survey.rings_left == 0 {
    @verdict = :won(score_of(survey.char))
  } else if survey.char > 0 and not survey.is_glowing and not survey.is_drilled {
    @verdict = :fire_out
  }
}

fn score_of(char: CellCount) -> Score { (char * 1000 + side * side / 2) / (side * side) }
