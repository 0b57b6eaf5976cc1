// Why a restatement was refused. Each case is a mistake that could cost someone money if the
// library guessed what was meant.

import time { Date }

pub type Problem = | overlapping_tenures(hotel: Text, day: Date)

Problem is Shown {
  fn text(self) -> Text {
    match self {
      :overlapping_tenures(hotel, day) => "{hotel} has two tenures that both include {day}"
    }
  }
}
