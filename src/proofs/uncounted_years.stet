// Why each manager's list has just their uncounted years.

part of uncounted_years

// Each manager's list has the uncounted years among their postings, once each and in order.
spec fn are_noted(all: [Posting], noted: Map<Text, List<Year>>, inputs: Inputs) -> Bool {
  opaque
  every manager: Text {
    years = noted.get(manager) else []
    years.strictly_sorted((a, b) => a < b) and every year: Year {
      years.has(year) == (rules.is_uncounted(year, inputs) and has_posting(all, manager, year))
    }
  }
}

spec fn has_posting(all: [Posting], manager: Str, year: Int) -> Bool {
  any posting in all { posting.manager == manager and posting.year == year }
}

// The postings are in order of manager and year, so each new year is its manager's latest.
proof fn one_more_is_noted(
  all: [Posting],
  done: Int,
  before: Map<Text, List<Year>>,
  after: Map<Text, List<Year>>,
  inputs: Inputs,
) {
  require 0 <= done < all.size and all.strictly_sorted((a, b) => key_of(a) < key_of(b))
  require are_noted(all[..done], before, inputs)

  spec posting = all[done]
  spec years = before.get(posting.manager) else []
  spec is_new = rules.is_uncounted(posting.year, inputs) and not years.has(posting.year)

  require (after.get(posting.manager) else [])
    == if is_new { years + [posting.year] } else { years }
  require every other: Text {
    other == posting.manager or after.get(other) == before.get(other)
  }

  claim are_noted(all[..done + 1], after, inputs)
}
