// Follows which award each of a manager's payments counts toward. At first that's the award that
// it's paid on. But if a portion is cut to cover another award's cash, or to spare its payment,
// that money counts toward the cut portion's award instead, and keeps its own time limit.

import time { Date }
import ./accounts { Portion }
import ./settlement { Settlement }
import ./units { Money }

// One payment, by the position of its award and its own position among that award's. These sort in
// the order of a statement's table.
pub data Slot { due: Date, award: Int, payment: Int }

Slot is Ordered

// Part of a payment, and the position of the award that it counts toward.
pub data Share { slot: Slot, owner: Int, amount: Money } where amount >= 0

pub fn own_share(slot: Slot, amount: Money) -> Share { Share { slot, owner: slot.award, amount } }

// Takes out what each award's fall can recover: its unpaid shares, and then its latest cash.
pub fn release(edit shares: List<Share>, take falls: Map<Int, Money>, day: Date) -> List<Share> {
  shares.sort_by(share => {
    is_paid = share.slot.due < day
    age = if is_paid { time.days_between(share.slot.due, day) } else { 0 }
    (age, share.owner != share.slot.award, share.slot)
  })

  split_off(edit shares, edit falls, share => share.owner)
}

// Follows a settlement's rises and cuts, before any notice, and returns the shares that its cash
// repays. `free` is what its falls released, and `slots` has one for each of its portions.
pub fn follow_cuts(
  edit shares: List<Share>,
  take free: List<Share>,
  slots: [Slot],
  settled: Settlement,
) -> List<Share> {
  var cuts = Map<Slot, Money>()
  for row, Portion { before, rise, after, .. } in settled.portions {
    if rise > 0 { shares.push(own_share(slots[row], rise)) }
    if after < before + rise { cuts[slots[row]] = before + rise - after }
  }

  exchange(edit shares, edit free, cuts)
  repaid = split_last(edit free, settled.cash_reclaimed)

  // Anything that's left was written off for protection, so it wasn't recovered.
  shares.append(free)
  repaid
}

// What's spared counts toward the awards that gave it, whatever its own cut was for.
pub fn follow_notice(
  edit shares: List<Share>,
  slots: [Slot],
  unspared: [Portion],
  spared: [Portion],
) {
  var free = List<Share>(), cuts = Map<Slot, Money>()
  for row, slot in slots {
    change = spared[row].after - unspared[row].after
    if change > 0 { free.push(own_share(slot, change)) }
    if change < 0 { cuts[slot] = -change }
  }

  exchange(edit shares, edit free, cuts)
}

// Makes these cuts. Each takes what's `free` in its own payment first. Any other share that it
// takes is made up to its owner out of the earliest of the rest, for as long as that lasts.
fn exchange(edit shares: List<Share>, edit free: List<Share>, take cuts: Map<Slot, Money>) {
  _ = split_off(edit free, edit cuts, share => share.slot)
  shares.sort_by(share => (share.slot, share.owner != share.slot.award, share.owner))
  free.sort_by(share => share.slot)
  free.reverse()
  for lost in split_off(edit shares, edit cuts, share => share.slot) {
    for share in split_last(edit free, lost.amount) {
      shares.push(Share { ..share, owner: lost.owner })
    }
  }

  free.reverse()
}

// Takes as much as is wanted for each key, from the first shares that have it.
fn split_off<K: Key + Plain>(
  edit shares: List<Share>,
  edit wanted: Map<K, Money>,
  key: fn(Share) -> K,
) -> List<Share> {
  var taken = List<Share>()
  for edit share in shares {
    edit left = wanted.get(key(share)) else continue
    amount = min(left, share.amount)
    if amount > 0 { taken.push(Share { ..share, amount }) }
    left -= amount
    share.amount -= amount
  }

  shares.retain(share => share.amount > 0)
  taken
}

// Takes up to this amount from the end of the list.
fn split_last(edit shares: List<Share>, amount: Money) -> List<Share> {
  var taken = List<Share>(), left = amount
  while left > 0 {
    share = shares.pop() else break
    if share.amount > left { shares.push(Share { ..share, amount: share.amount - left }) }
    taken.push(Share { ..share, amount: min(left, share.amount) })
    left -= min(left, share.amount)
  }

  taken
}
