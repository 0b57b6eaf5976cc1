// Which inputs `restate` refuses.

import ./problem { Problem }
import ./restatement { have_same_hotels, is_mismatch, rows_for }
import ./rules { Inputs, needs_awards }
import ./schedule { is_past_calendar }
import ./spellings { are_lookalikes, have_one_spelling }
import ./tenures { is_overlap, never_overlap }

// The inputs really have the mistake that the problem names.
// - This doesn't say how large a total has to be to be refused, which is only tested.
pub spec fn is_justified(problem: Problem, inputs: Inputs) -> Bool {
  first_year = inputs.plan.first_year
  match problem {
    :overlapping_tenures(_, _) => is_overlap(problem, inputs.tenures)
    :repeated_results(_, _, _) => is_mismatch(problem, inputs.original, inputs.restated)
    :missing_results(set, hotel, year) => is_mismatch(problem, inputs.original, inputs.restated)
      or (set == :original and lacks_managed_hotel(hotel, year, inputs))
    :due_after_9999(year) => is_past_calendar(problem, inputs.plan.schedule, year)
      and was_worked(year, inputs)
      and year < inputs.today.year
    :missing_year(year) =>
      not has_year(year, inputs) and needs_awards(year, inputs) and was_worked(year, inputs)
    :year_before_plan(year) => has_year(year, inputs) and year < first_year
    :year_not_over(year, today) =>
      has_year(year, inputs) and year >= today.year and today == inputs.today
    :unknown_protected_manager(name) => (any protected in inputs.plan.protected {
      protected == name
    }) and not has_tenure(name, inputs)
    :lookalike_names(_, _) | :different_capitals(_, _) => are_lookalikes(problem, managers(inputs))
      or are_lookalikes(problem, hotels(inputs))
      or are_lookalikes(problem, peer_groups(inputs))
    :total_too_large => true
    :earlier_not_before_today(_, _)
      | :earlier_on_same_day(_)
      | :earlier_lacks_year(_, _)
      | :earlier_has_extra_year(_, _)
      | :earlier_refused(_, _) => false
  }
}

// The inputs have none of these mistakes. rules.stet rules out a repeated row, and a missing year
// or hotel that someone is owed an award for.
pub spec fn fit_together(inputs: Inputs) -> Bool {
  never_overlap(inputs.tenures)
    and have_same_hotels(inputs.original, inputs.restated)
    and (every name in inputs.plan.protected { has_tenure(name, inputs) })
    and every row in inputs.original { inputs.plan.first_year <= row.year < inputs.today.year }
}

// No manager, hotel or peer group is split in two by capitals, or a difference that nobody can see.
pub spec fn spell_each_name_one_way(inputs: Inputs) -> Bool {
  have_one_spelling(managers(inputs))
    and have_one_spelling(hotels(inputs))
    and have_one_spelling(peer_groups(inputs))
}

spec fn managers(inputs: Inputs) -> [Text] {
  inputs.tenures.map(tenure => tenure.manager) + inputs.plan.protected
}

spec fn hotels(inputs: Inputs) -> [Text] {
  (inputs.original + inputs.restated).map(row => row.hotel)
    + inputs.tenures.map(tenure => tenure.hotel)
}

spec fn peer_groups(inputs: Inputs) -> [Text] {
  (inputs.original + inputs.restated).map(row => row.peer_group)
}

spec fn lacks_managed_hotel(hotel: Str, year: Int, inputs: Inputs) -> Bool {
  has_year(year, inputs)
    and rows_for(inputs.original, hotel, year) == 0
    and any tenure in inputs.tenures { tenure.hotel == hotel and tenure.reaches(year) }
}

spec fn has_year(year: Int, inputs: Inputs) -> Bool {
  any row in inputs.original { row.year == year }
}

pub spec fn was_worked(year: Int, inputs: Inputs) -> Bool {
  any tenure in inputs.tenures { tenure.reaches(year) }
}

spec fn has_tenure(name: Str, inputs: Inputs) -> Bool {
  any tenure in inputs.tenures { tenure.manager == name }
}
