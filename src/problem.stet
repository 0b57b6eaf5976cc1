// Why a restatement was refused. Each case is a mistake that could cost someone money if the
// library guessed what was meant.

import time { Date }

pub type Problem =
  | overlapping_tenures(hotel: Text, day: Date)
  | repeated_results(set: ResultSet, hotel: Text, year: Int)
  | missing_results(set: ResultSet, hotel: Text, year: Int)
  | due_after_9999(year: Int)

pub type ResultSet = original | restated

Problem is Shown {
  fn text(self) -> Text {
    match self {
      :overlapping_tenures(hotel, day) => "{hotel} has two tenures that both include {day}"
      :repeated_results(set, hotel, year) => "the {set.name} results have {hotel} twice for {year}"
      :missing_results(set, hotel, year) => "the {set.name} results don't have {hotel} for {year}"
      :due_after_9999(year) => "part of the bonus for {year} would be due after the year 9999"
    }
  }
}
