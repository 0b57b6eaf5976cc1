// Gives managers fair notice of a cut, by moving it from portions that are due soon to later ones.

import time { Date }
import ./accounts {
  Portion, ignoring_cuts, none_has_grown, none_is_negative, still_to_pay, was_to_pay,
}
import ./units { Money }

pub type NoticeDays = Int where 0 <= it <= 365

// The notice that one restatement gives, counted from its own day.
pub data Notice { from: Date, days: NoticeDays }

fn Notice.is_due_soon(self, portion: Portion) -> Bool {
  0 <= portion.due.day_number() - @from.day_number() < @days
}

// What a portion that's due soon needs, to be back at the amount that it had before.
fn Notice.needed_by(self, portion: Portion) -> Money {
  if @is_due_soon(portion) { max(portion.before - portion.after, 0) } else { 0 }
}

// What can be taken out of a later portion instead.
fn Notice.offered_by(self, portion: Portion) -> Money {
  if @is_due_soon(portion) { 0 } else { portion.after }
}

// Moves cuts from the portions that are due soon to the later ones, each in the order given, and
// returns how much it moved. It moves no more than the later ones can cover, since the rest would
// have to be written off, or asked for in cash while a portion is unpaid.
pub fn Notice.spare(self, edit portions: List<Portion>) -> Money {
  proved require none_is_negative(portions) and none_has_grown(portions)

  claim still_to_pay(portions) == still_to_pay(old portions)
  claim ignoring_cuts(portions) == ignoring_cuts(old portions)
  claim was_to_pay(portions) == was_to_pay(old portions)
  claim none_is_negative(portions) and none_has_grown(portions)
  claim @is_given(portions) and 0 <= result <= still_to_pay(portions)
  claim if @days == 0 { result == 0 and portions == old portions }

  needed = portions.sum(portion => @needed_by(portion))
  offered = portions.sum(portion => @offered_by(portion))
  spared = min(needed, offered)
  var to_give = spared, to_take = spared
  for at, edit portion in portions {
    invariant ignoring_cuts(portions) == ignoring_cuts(old portions)
    invariant none_is_negative(portions) and none_has_grown(portions)
    invariant still_to_pay(portions) + to_give - to_take == still_to_pay(old portions)
    invariant portions[at..] == (old portions)[at..] and if spared == 0 { portions == old portions }
    invariant to_give == max(spared - (old portions)[..at].sum(done => @needed_by(done)), 0)
    invariant to_take == max(spared - (old portions)[..at].sum(done => @offered_by(done)), 0)
    invariant spared < needed or portions[..at].all(done => @needed_by(done) == 0)
    invariant spared < offered or portions[..at].all(done => @offered_by(done) == 0)

    given = min(to_give, @needed_by(portion))
    taken = min(to_take, @offered_by(portion))
    portion.after += given - taken
    to_give -= given
    to_take -= taken
  }

  spared
}

// Each portion that's due soon has what it had before, unless the later ones have nothing left.
pub spec fn Notice.is_given(self, portions: [Portion]) -> Bool {
  portions.all(portion => @needed_by(portion) == 0)
    or portions.all(portion => @offered_by(portion) == 0)
}
