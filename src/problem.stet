// Why a restatement was refused. Each case is a mistake that could cost someone money if the
// library guessed what was meant.

import time { Date }

pub type Problem =
  | overlapping_tenures(hotel: Text, day: Date)
  | repeated_results(set: ResultSet, hotel: Text, year: Int)
  | missing_results(set: ResultSet, hotel: Text, year: Int)
  | due_after_9999(year: Int)
  | missing_year(year: Int)
  | year_before_plan(year: Int)
  | year_not_over(year: Int, today: Date)
  | unknown_protected_manager(name: Text)
  | lookalike_names(first: Text, second: Text)
  | different_capitals(first: Text, second: Text)
  | renamed_group(year: Int, from: Text, to: Text)
  | total_too_large
  | earlier_not_before_today(day: Date, today: Date)
  | earlier_on_same_day(day: Date)
  | earlier_lacks_year(day: Date, year: Int)
  | earlier_has_extra_year(day: Date, year: Int)
  | earlier_refused(day: Date, cause: Problem)

pub type ResultSet = original | restated

Problem is Shown {
  fn text(self) -> Text {
    match self {
      :overlapping_tenures(hotel, day) => "{hotel} has two tenures that both include {day}"
      :repeated_results(set, hotel, year) => "the {set.name} results have {hotel} twice for {year}"
      :missing_results(set, hotel, year) => "the {set.name} results don't have {hotel} for {year}"
      :due_after_9999(year) => "part of the bonus for {year} would be due after the year 9999"
      :missing_year(year) => "the results don't have {year}, whose bonuses are still being paid"
      :year_before_plan(year) => "the results have {year}, which is before the plan's first year"
      :year_not_over(year, today) => "the results have {year}, which isn't over on {today}"
      :unknown_protected_manager(name) => "the plan protects {name}, who has no tenure"
      :lookalike_names(first, second) =>
        "two names look the same but are spelled differently: {coded(first)} and {coded(second)}"
      :different_capitals(first, second) =>
        "a name is spelled in two ways, with different capitals: '{first}' and '{second}'"
      :renamed_group(year, from, to) =>
        "a hotel moves from the peer group '{from}' to '{to}' for {year}, and none stays in either."
          + " If the group was renamed, use one name in all the files"
      :total_too_large => "the awards add up to more than an amount can hold"
      :earlier_not_before_today(day, today) =>
        "the earlier restatement of {day} isn't before the one of {today}"
      :earlier_on_same_day(day) => "two earlier restatements are both on {day}"
      :earlier_lacks_year(day, year) =>
        "the restatement of {day} doesn't have {year}, which the one before it has"
      :earlier_has_extra_year(day, year) =>
        "the restatement of {day} has {year}, which the original results don't have"
      :earlier_refused(day, cause) =>
        "the restatement of {day} would have been refused: {cause.text()}"
    }
  }
}

// Shows what a name is made of, as in 'Zo<U+00EB> Ruiz'.
fn coded(name: Str) -> Text {
  parts =
    name.chars.map(c => if Int(c) < 128 { "{c}" } else { "<U+{Int(c).hex(4).upper_ascii()}>" })
  "'{parts.join("")}'"
}
