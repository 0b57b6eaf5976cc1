// Follows which award each of a manager's payments counts toward. At first that's the award that
// it's paid on. But if a portion is cut to cover another award's cash, or to spare its payment,
// that money counts toward the cut portion's award instead, and keeps its own time limit.

import time { Date }
import ./accounts { Portion }
import ./settlement { Settlement }
import ./units { Money }

// One payment, by the position of its award and its own position among that award's. These sort in
// the order of a statement's table.
pub data Slot { due: Date, award: Int, payment: Int }

Slot is Ordered

// Part of a payment, and the position of the award that it counts toward.
pub data Piece { slot: Slot, owner: Int, amount: Money } where amount >= 0

pub fn own_piece(slot: Slot, amount: Money) -> Piece { Piece { slot, owner: slot.award, amount } }

// Follows a settlement, and returns the pieces that its cash repays. `falls` has what each award
// can recover. `slots` and `before_notice` have one item for each of the settlement's portions.
pub fn follow(
  edit pieces: List<Piece>,
  take falls: Map<Int, Money>,
  slots: [Slot],
  settled: Settlement,
  before_notice: [Money],
  day: Date,
) -> List<Piece> {
  var free = release(edit pieces, falls, day)
  follow_cuts(edit pieces, edit free, slots, settled.portions, before_notice)
  repaid = split_last(edit free, settled.cash_reclaimed)

  // Anything that's left was written off for protection, so it wasn't recovered.
  pieces.append(free)
  follow_notice(edit pieces, slots, settled.portions, before_notice)
  repaid
}

// Takes out what each award's fall can recover: its unpaid pieces, and then its latest cash.
fn release(edit pieces: List<Piece>, take falls: Map<Int, Money>, day: Date) -> List<Piece> {
  pieces.sort_by(piece => {
    is_paid = piece.slot.due < day
    age = if is_paid { time.days_between(piece.slot.due, day) } else { 0 }
    (age, piece.owner != piece.slot.award, piece.slot)
  })

  split_off(edit pieces, edit falls, piece => piece.owner)
}

// Follows the portions' rises and cuts, before any notice. `free` is what the falls released.
fn follow_cuts(
  edit pieces: List<Piece>,
  edit free: List<Piece>,
  slots: [Slot],
  portions: [Portion],
  before_notice: [Money],
) {
  var cuts = Map<Slot, Money>()
  for row, Portion { before, rise, .. } in portions {
    cut = before + rise - before_notice[row]
    if rise > 0 { pieces.push(own_piece(slots[row], rise)) }
    if cut > 0 { cuts[slots[row]] = cut }
  }

  exchange(edit pieces, edit free, cuts)
}

// What's spared counts toward the awards that gave it, whatever its own cut was for.
fn follow_notice(
  edit pieces: List<Piece>,
  slots: [Slot],
  portions: [Portion],
  before_notice: [Money],
) {
  var free = List<Piece>(), cuts = Map<Slot, Money>()
  for row, slot in slots {
    change = portions[row].after - before_notice[row]
    if change > 0 { free.push(own_piece(slot, change)) }
    if change < 0 { cuts[slot] = -change }
  }

  exchange(edit pieces, edit free, cuts)
}

// Makes these cuts. Each takes what's `free` in its own payment first. Any other piece that it
// takes is made up to its owner out of the earliest of the rest, for as long as that lasts.
fn exchange(edit pieces: List<Piece>, edit free: List<Piece>, take cuts: Map<Slot, Money>) {
  _ = split_off(edit free, edit cuts, piece => piece.slot)
  pieces.sort_by(piece => (piece.slot, piece.owner != piece.slot.award, piece.owner))
  free.sort_by(piece => piece.slot)
  free.reverse()
  for lost in split_off(edit pieces, edit cuts, piece => piece.slot) {
    for piece in split_last(edit free, lost.amount) {
      pieces.push(Piece { ..piece, owner: lost.owner })
    }
  }

  free.reverse()
}

// Takes as much as is wanted for each key, from the first pieces that have it.
fn split_off<K: Key + Plain>(
  edit pieces: List<Piece>,
  edit wanted: Map<K, Money>,
  key: fn(Piece) -> K,
) -> List<Piece> {
  var taken = List<Piece>()
  for edit piece in pieces {
    edit left = wanted.get(key(piece)) else continue
    amount = min(left, piece.amount)
    if amount > 0 { taken.push(Piece { ..piece, amount }) }
    left -= amount
    piece.amount -= amount
  }

  pieces.retain(piece => piece.amount > 0)
  taken
}

// Takes up to this amount from the end of the list.
fn split_last(edit pieces: List<Piece>, amount: Money) -> List<Piece> {
  var taken = List<Piece>(), left = amount
  while left > 0 {
    piece = pieces.pop() else break
    if piece.amount > left { pieces.push(Piece { ..piece, amount: piece.amount - left }) }
    taken.push(Piece { ..piece, amount: min(left, piece.amount) })
    left -= min(left, piece.amount)
  }

  taken
}
