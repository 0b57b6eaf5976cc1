// Finds the years that each manager worked and that are over, but that have no results and have had
// no payment.

part proofs/uncounted_years

import time { Date, Year }
import ./mistakes
import ./plan { Plan }
import ./rules { Inputs }
import ./tenures { Posting, key_of }

// `listed` is the years that the results have. A manager with no uncounted year is left out.
pub fn find_uncounted_years(
  all: [Posting],
  listed: Set<Year>,
  plan: Plan,
  today: Date,
  inputs: ProofOnly<Inputs>,
) -> Map<Text, List<Year>> {
  proved require plan == inputs.plan and today == inputs.today
  proved require rules.are_postings_for(all, inputs) and rules.are_years_of(listed, inputs.original)

  claim if succeeds { has_uncounted_years(result, inputs) }
  claim if fails problem { mistakes.is_own_mistake(problem, inputs) }

  worked = Set.of(all.map(posting => posting.year)).keys()
  uncounted = worked.filter(year => not listed.has(year) and plan.progress(year, today) == :unpaid)
  prove every posting in all {
    uncounted.has(posting.year) == rules.is_uncounted(posting.year, inputs)
  }

  var noted = Map<Text, List<Year>>()
  for done, posting in all {
    invariant are_noted(all[..done], noted, inputs)

    spec before = noted
    if uncounted.has(posting.year) {
      noted.get_or_insert(posting.manager, []).push_unique(posting.year)
    }

    proof one_more_is_noted(all, done, before, noted, inputs)
  }

  noted
}

pub spec fn has_uncounted_years(noted: Map<Text, List<Year>>, inputs: Inputs) -> Bool {
  every manager: Text {
    rules.are_uncounted_years(noted.get(manager) else [], manager, inputs)
  }
}
