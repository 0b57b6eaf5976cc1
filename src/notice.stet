// Gives managers fair notice of a cut, by moving it from portions that are due soon to later ones.

import time { Date }
import ./accounts { Portion }
import ./units { Money }

pub type NoticeDays = Int where 0 <= it <= 365

// The notice that one restatement gives, counted from its own day.
pub data Notice { from: Date, days: NoticeDays }

fn Notice.is_due_soon(self, portion: Portion) -> Bool {
  0 <= portion.due.day_number() - @from.day_number() < @days
}

// What a portion that's due soon needs, to be back at the amount that it had before.
fn Notice.needed_by(self, portion: Portion) -> Money {
  if @is_due_soon(portion) { max(portion.before - portion.after, 0) } else { 0 }
}

// What can be taken out of a later portion instead.
fn Notice.offered_by(self, portion: Portion) -> Money {
  if @is_due_soon(portion) { 0 } else { portion.after }
}

// Moves cuts from the portions that are due soon to the later ones, each in the order given, and
// returns how much it moved. It moves no more than the later ones can cover, since the rest would
// have to be written off, or asked for in cash while a portion is unpaid.
pub fn Notice.spare(self, edit portions: List<Portion>) -> Money {
  needed = portions.sum(portion => @needed_by(portion))
  spared = min(needed, portions.sum(portion => @offered_by(portion)))
  var to_give = spared, to_take = spared
  for edit portion in portions {
    given = min(to_give, @needed_by(portion))
    taken = min(to_take, @offered_by(portion))
    portion.after += given - taken
    to_give -= given
    to_take -= taken
  }

  spared
}
