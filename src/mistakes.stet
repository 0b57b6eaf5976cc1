// The mistakes that inputs can have, for the claims about which ones `restate` refuses.

import time { Year }
import ./awards { Award }
import ./matched_results { have_same_hotels, is_mismatch, rows_for }
import ./problem { Problem }
import ./results { Figures, has_no_repeats }
import ./rules { Inputs, needs_awards }
import ./schedule { is_past_calendar }
import ./spellings { are_lookalikes, have_one_spelling }
import ./tenures { is_overlap, never_overlap }

// The inputs really have the mistake that the problem names.
pub spec fn is_justified(problem: Problem, inputs: Inputs) -> Bool {
  is_todays_mistake(problem, inputs) or is_earlier_mistake(problem, inputs)
}

// This doesn't say how large a total has to be to be refused, which is only tested.
pub spec fn is_todays_mistake(problem: Problem, inputs: Inputs) -> Bool {
  first_year = inputs.plan.first_year
  match problem {
    :overlapping_tenures(_, _) => is_overlap(problem, inputs.tenures)
    :repeated_results(_, _, _) => is_mismatch(problem, inputs.original, inputs.restated)
    :missing_results(set, hotel, year) => is_mismatch(problem, inputs.original, inputs.restated)
      or (set == :original and lacks_managed_hotel(hotel, year, inputs))
    :due_after_9999(year) => is_past_calendar(problem, inputs.plan.schedule, year)
      and was_worked(year, inputs)
      and year < inputs.today.year
    :missing_year(year) =>
      not has_year(year, inputs) and needs_awards(year, inputs) and was_worked(year, inputs)
    :year_before_plan(year) => has_year(year, inputs) and year < first_year
    :year_not_over(year, today) =>
      has_year(year, inputs) and year >= today.year and today == inputs.today
    :unknown_protected_manager(name) => (any protected in inputs.plan.protected {
      protected == name
    }) and not has_tenure(name, inputs)
    :lookalike_names(_, _) | :different_capitals(_, _) => are_lookalikes(problem, managers(inputs))
      or are_lookalikes(problem, hotels(inputs))
      or are_lookalikes(problem, peer_groups(inputs))
    :total_too_large => true
    :renamed_group(_, _, _) =>
      is_rename(problem, rows_given(inputs.original, inputs.earlier), inputs.restated)
    :earlier_not_before_today(_, _)
      | :earlier_on_same_day(_)
      | :earlier_lacks_year(_, _)
      | :earlier_has_extra_year(_, _)
      | :earlier_refused(_, _) => false
  }
}

// It's a mistake that a restatement has by itself. A rename depends on the restatement before.
pub spec fn is_own_mistake(problem: Problem, inputs: Inputs) -> Bool {
  problem is not :renamed_group(_, _, _) and is_todays_mistake(problem, inputs)
}

// An earlier restatement on the day that the problem names really has that mistake.
pub spec fn is_earlier_mistake(problem: Problem, inputs: Inputs) -> Bool {
  any at, earlier in inputs.earlier {
    match problem {
      :earlier_not_before_today(day, today) =>
        day == earlier.day and today == inputs.today and day >= today
      :earlier_on_same_day(day) =>
        day == earlier.day and at > 0 and inputs.earlier[at - 1].day == day
      :earlier_lacks_year(day, year) => day == earlier.day
        and at > 0
        and inputs.earlier[at - 1].has_year(year)
        and not earlier.has_year(year)
      :earlier_has_extra_year(day, year) =>
        day == earlier.day and earlier.has_year(year) and not has_year(year, inputs)
      :earlier_refused(day, cause) => day == earlier.day
        and (is_own_mistake(cause, on_its_day(earlier, inputs))
          or is_rename(cause, rows_given(inputs.original, inputs.earlier[..at]), earlier.results))
      else => false
    }
  }
}

// Each earlier restatement has a day of its own before today, has every year that the one before it
// has and none that the original lacks, and was acceptable on its day.
pub spec fn earlier_ones_fit(inputs: Inputs) -> Bool {
  every at, earlier in inputs.earlier {
    earlier.day < inputs.today
      and (at == 0 or follows(earlier, inputs.earlier[at - 1]))
      and (every row in earlier.results { has_year(row.year, inputs) })
      and is_acceptable(on_its_day(earlier, inputs))
  }
}

pub spec fn follows(next: results.EarlierRestatement, before: results.EarlierRestatement) -> Bool {
  before.day < next.day and every row in before.results { next.has_year(row.year) }
}

pub spec fn is_acceptable(inputs: Inputs) -> Bool {
  opaque
  fit_together(inputs)
    and spell_each_name_one_way(inputs)
    and has_no_repeats(inputs.original)
    and has_no_repeats(inputs.restated)
    and has_every_row(inputs)
}

// No hotel or year that someone is owed an award for is missing.
spec fn has_every_row(inputs: Inputs) -> Bool {
  every tenure in inputs.tenures {
    every year: Year {
      if tenure.reaches(year) and needs_awards(year, inputs) {
        any row in inputs.restated { row.is_for(tenure.hotel, year) }
      }
    }
  }
}

pub proof fn awards_show_acceptance(awards: [Award], inputs: Inputs) {
  require rules.has_every_award(awards, inputs)
  require every award in awards { rules.is_right(award, inputs) }
  require fit_together(inputs) and spell_each_name_one_way(inputs)
  require has_no_repeats(inputs.original) and has_no_repeats(inputs.restated)
  claim is_acceptable(inputs)
}

pub proof fn awarded_years_were_worked(awards: [Award], inputs: Inputs) {
  require fit_together(inputs) and every award in awards { rules.is_right(award, inputs) }
  claim every award in awards {
    was_worked(award.posting.year, inputs) and award.posting.year < inputs.today.year
  }
}

// An earlier restatement by itself, with the original's rows for its years.
pub spec fn on_its_day(earlier: results.EarlierRestatement, inputs: Inputs) -> Inputs {
  Inputs {
    ..inputs,
    original: inputs.original.filter(row => earlier.has_year(row.year)),
    restated: earlier.results,
    today: earlier.day,
    earlier: [],
  }
}

// The inputs have none of these mistakes. rules.stet rules out a repeated row, and a missing year
// or hotel that someone is owed an award for.
pub spec fn fit_together(inputs: Inputs) -> Bool {
  never_overlap(inputs.tenures)
    and have_same_hotels(inputs.original, inputs.restated)
    and (every name in inputs.plan.protected { has_tenure(name, inputs) })
    and every row in inputs.original { inputs.plan.first_year <= row.year < inputs.today.year }
}

// No manager, hotel or peer group is split in two by capitals, or a difference that nobody can see.
pub spec fn spell_each_name_one_way(inputs: Inputs) -> Bool {
  have_one_spelling(managers(inputs))
    and have_one_spelling(hotels(inputs))
    and have_one_spelling(peer_groups(inputs))
}

// No restatement, earlier or today's, gives a peer group a new name.
pub spec fn rename_no_group(
  original: [Figures],
  earlier: [results.EarlierRestatement],
  restated: [Figures],
) -> Bool {
  (every at, one in earlier { keep_names(rows_given(original, earlier[..at]), one.results) })
    and keep_names(rows_given(original, earlier), restated)
}

pub spec fn is_rename(problem: Problem, before: [Figures], after: [Figures]) -> Bool {
  problem is :renamed_group(year, from, to)
    and (any row in after {
      row.year == year and row.peer_group == to and group_in(before, row.hotel, year) == from
    })
    and not one_stays(from, year, before, after)
    and not one_stays(to, year, before, after)
}

// The last of these rows for a hotel and year is how it stands after these restatements.
pub spec fn rows_given(original: [Figures], earlier: [results.EarlierRestatement]) -> [Figures] {
  original + earlier.flat_map(one => one.results)
}

// Wherever a hotel changes group, some hotel stays in its old group or in its new one.
pub spec fn keep_names(before: [Figures], after: [Figures]) -> Bool {
  every row in after {
    if group_in(before, row.hotel, row.year) is some(was) {
      one_stays(was, row.year, before, after) or one_stays(row.peer_group, row.year, before, after)
    }
  }
}

pub spec fn one_stays(group: Str, year: Int, before: [Figures], after: [Figures]) -> Bool {
  any row in after {
    row.year == year
      and row.peer_group == group
      and group_in(before, row.hotel, year) == row.peer_group
  }
}

pub spec fn group_in(rows: [Figures], hotel: Str, year: Int) -> Text? {
  rows.last_where(row => row.is_for(hotel, year))?.peer_group
}

spec fn managers(inputs: Inputs) -> [Text] {
  inputs.tenures.map(tenure => tenure.manager) + inputs.plan.protected
}

spec fn hotels(inputs: Inputs) -> [Text] {
  all_rows(inputs).map(row => row.hotel) + inputs.tenures.map(tenure => tenure.hotel)
}

spec fn peer_groups(inputs: Inputs) -> [Text] { all_rows(inputs).map(row => row.peer_group) }

spec fn all_rows(inputs: Inputs) -> [Figures] {
  inputs.original + inputs.restated + inputs.earlier.flat_map(one => one.results)
}

spec fn lacks_managed_hotel(hotel: Str, year: Int, inputs: Inputs) -> Bool {
  has_year(year, inputs)
    and rows_for(inputs.original, hotel, year) == 0
    and any tenure in inputs.tenures { tenure.hotel == hotel and tenure.reaches(year) }
}

spec fn has_year(year: Int, inputs: Inputs) -> Bool {
  any row in inputs.original { row.year == year }
}

pub spec fn was_worked(year: Int, inputs: Inputs) -> Bool {
  any tenure in inputs.tenures { tenure.reaches(year) }
}

spec fn has_tenure(name: Str, inputs: Inputs) -> Bool {
  any tenure in inputs.tenures { tenure.manager == name }
}
