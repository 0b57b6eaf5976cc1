// The amounts and names that the plan, the results and the tenures have in common.

import unicode

// An exact amount, in the one currency that all the inputs use.
pub type Money = Decimal(2)

// Such as 12.5 for 12.5%.
pub type Percent = Decimal(2)

// On whatever scale the group uses, where higher is better.
pub type GuestScore = Decimal(2)

// Names a manager, a hotel or a peer group. Names are compared exactly, so a stray space would
// split one manager's awards between two people.
pub type Name = Text
  where is_name(it), "must be a name, with no spaces around it and no control characters"

fn is_name(text: Str) -> Bool {
  not text.is_empty()
    and unicode.trim(text) == text
    and not text.chars.any(c => c.is_unsafe_to_print())
}

expect is_name("Zoë O'Neill")
expect not is_name(each("", " Ann", "Ann ", "Ann\u{a0}", "Ann\nLee"))
