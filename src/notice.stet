// Gives managers fair notice of a cut, by moving it from portions that are due soon to later ones.

import time { Date }
import ./accounts {
  Portion, are_by_due_date, ignoring_cuts, none_has_grown, none_is_negative, still_to_pay,
  was_to_pay,
}
import ./units { Money }

pub type NoticeDays = Int where 0 <= it <= 365

// The notice that one restatement gives, counted from its own day.
pub data Notice { from: Date, days: NoticeDays }

fn Notice.is_due_soon(self, portion: Portion) -> Bool {
  0 <= portion.due.day_number() - @from.day_number() < @days
}

// What a portion that's due soon needs, to be back at the amount that it had before.
fn Notice.needed_by(self, portion: Portion) -> Money {
  if @is_due_soon(portion) { max(portion.before - portion.after, 0) } else { 0 }
}

// What can be taken out of a portion, to spare one that's due on an earlier day.
fn Notice.offered_by(self, portion: Portion) -> Money {
  if @is_due_soon(portion) { max(portion.after - portion.before, 0) } else { portion.after }
}

// Moves cuts from the portions that are due soon to those due on a later day, each in the order
// given, and returns how much it moved. It moves no more than the later ones can cover, since the
// rest would have to be written off, or asked for in cash while a portion is unpaid.
pub fn Notice.spare(self, edit portions: List<Portion>) -> Money {
  proved require none_is_negative(portions) and none_has_grown(portions)
  proved require are_by_due_date(portions)

  claim still_to_pay(portions) == still_to_pay(old portions)
  claim ignoring_cuts(portions) == ignoring_cuts(old portions)
  claim was_to_pay(portions) == was_to_pay(old portions)
  claim none_is_negative(portions) and none_has_grown(portions)
  claim @is_given(portions) and 0 <= result <= still_to_pay(portions)
  claim if @days == 0 { result == 0 and portions == old portions }

  // The portions before `soon` need nothing, and those before `later` can give it nothing.
  var spared: Money = 0, soon = 0, later = 0
  while soon < portions.size and later < portions.size {
    invariant ignoring_cuts(portions) == ignoring_cuts(old portions) and are_by_due_date(portions)
    invariant none_is_negative(portions) and none_has_grown(portions)
    invariant 0 <= spared <= still_to_pay(portions[..min(soon + 1, portions.size)])
    invariant every at in 0..soon { @needed_by(portions[at]) == 0 }
    invariant every at in 0..later {
      soon == portions.size
        or portions[at].due <= portions[soon].due
        or @offered_by(portions[at]) == 0
    }

    needed = @needed_by(portions[soon])
    offered = @offered_by(portions[later])
    if needed == 0 {
      soon += 1
    } else if offered == 0 or portions[later].due <= portions[soon].due {
      later += 1
    } else {
      moved = min(needed, offered)
      portions[soon].after += moved
      portions[later].after -= moved
      spared += moved
    }
  }

  spared
}

// Each portion that's due soon has what it had before, unless the later ones have nothing to give.
pub spec fn Notice.is_given(self, portions: [Portion]) -> Bool {
  every soon in portions {
    every later in portions {
      @needed_by(soon) == 0 or later.due <= soon.due or @offered_by(later) == 0
    }
  }
}
