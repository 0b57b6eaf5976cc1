// Combines one manager's accounts. Overpayments come out of unpaid portions first, then out of cash
// that's within the time limit, and the rest is written off. A rise is set against earlier
// write-offs. Whatever would take a protected manager below their guarantee, which is the least
// that they have to keep in all, is written off too. Last of all, cuts are moved off the portions
// that are due soon.

part proofs/settlement

import ./accounts {
  Account, Portion, are_by_due_date, moves_cancel_out, cuts_lose_no_portion, ignoring_cuts,
  includes, none_has_grown, none_is_negative, reduce, restore, still_to_pay, was_to_pay,
}
import ./notice { Notice }
import ./units { Money }

pub data Settlement {
  portions: List<Portion>,  // All that was or is now unpaid, by due date.
  cash_reclaimed: Money,
  written_off: Money,
  for_protection: Money,         // The part of `written_off` that isn't too old.
  set_against_write_off: Money,  // The part of a rise that goes to what was written off before.
  still_written_off: Money,      // By this restatement and all the earlier ones.
  spared: Money,                 // What was moved from portions that are due soon to later ones.
}

// `written_off_before` is what the earlier restatements left written off. The manager has to keep
// at least `guarantee` in all, which can't be more than both their awards and what they had before.
pub fn settle(accounts: [Account], written_off_before: Money, guarantee: Money = 0) -> Settlement {
  require written_off_before >= 0
  require guarantee <= max(
    accounts.sum(account => account.revised),
    accounts.sum(account => account.original) + written_off_before,
  )
  proved require moves_cancel_out(accounts.map(account => account.moved))

  claim result.is_fair_to(accounts)
    and result.cents_written_off_before() == written_off_before.units
  claim result.keeps(guarantee, accounts) and are_by_due_date(result.portions)

  // First, the overpayments are recovered as far as they can be.
  var recovery = Recovery(accounts)

  // Then any rise in the total is set against what was written off before.
  rise = max(accounts.sum(account => account.revised - account.original), 0)
  prove rise == max(total_change(accounts), 0)
  set_against_write_off = min(rise, written_off_before)
  still_written_off = written_off_before - set_against_write_off + recovery.too_late

  // Then protection gives up whatever would leave the manager below their guarantee.
  would_keep = accounts.sum(account => account.revised) + still_written_off
  for_protection = max(guarantee - would_keep, 0)
  prove for_protection <= max(-total_change(accounts) - recovery.too_late, 0) by {
    totals_add_up(accounts)
  }

  recovery.give_up(for_protection)

  // Only now are the portions changed, by the totals that are left.
  var portions = accounts.flat_map(account => account.unpaid)
  proof portions_add_up(accounts)
  _ = reduce(edit portions, recovery.from_portions + set_against_write_off)
  restore(edit portions, recovery.own_cuts_undone)
  prove if recovery.in_cash > 0 { still_to_pay(portions) == 0 }
  prove if recovery.in_cash > 0 {
    every portion in portions { portion.after == 0 }
  }

  Settlement {
    portions,
    cash_reclaimed: recovery.in_cash,
    written_off: recovery.too_late + for_protection,
    for_protection,
    set_against_write_off,
    still_written_off: still_written_off + for_protection,
    spared: 0,
  }
}

// Each account has taken its fall out of its own portions. This is where the rest comes from.
data Recovery {
  from_portions: Money,  // Those of the manager's other awards.
  in_cash: Money,
  too_late: Money,
  own_cuts_undone: Money = 0,  // What protection gives back of the accounts' own cuts.
}

// The portions cover what's in time first, so what's left is too old as far as it can be.
fn Recovery.new(accounts: [Account]) -> Recovery {
  proved require moves_cancel_out(accounts.map(account => account.moved))

  claim result.covers(accounts)

  overpaid = accounts.sum(account => account.overpaid)
  unpaid = accounts.sum(account => account.unpaid.sum(portion => portion.after))
  from_portions = min(overpaid, unpaid)
  too_late = min(overpaid - from_portions, accounts.sum(account => account.too_old))
  proof cash_is_in_time(accounts)
  Recovery { from_portions, in_cash: overpaid - from_portions - too_late, too_late }
}

// Protection lowers the cash first, then the cuts for other awards, and then each award's own.
fn Recovery.give_up(edit self, amount: Money) {
  after_cash = lower(edit @in_cash, amount)
  after_other_cuts = lower(edit @from_portions, after_cash)
  @own_cuts_undone += after_other_cuts
}

// Takes as much of `wanted` as the amount holds, and returns the rest.
fn lower(edit amount: Money, wanted: Money) -> Money {
  taken = min(amount, wanted)
  amount -= taken
  wanted - taken
}

// By rule 9, this is the cash received, less the cash repaid, plus the unpaid portions.
internal fn Settlement.kept(self, accounts: [Account]) -> Money {
  accounts.sum(account => account.revised) + @still_written_off
}

// Protection writes off just as much as it takes to reach the guarantee.
internal spec fn Settlement.keeps(self, guarantee: Money, accounts: [Account]) -> Bool {
  kept = accounts.sum(account => account.revised) + @still_written_off
  kept >= guarantee and (@for_protection == 0 or kept == guarantee)
}

// This is a step of its own, since the ledger follows the cuts both before and after it.
internal fn Settlement.with_notice(
  take self,
  notice: Notice,
  accounts: ProofOnly<[Account]>,
) -> Settlement {
  proved require @is_fair_to(accounts) and are_by_due_date(@portions)

  claim result.is_fair_to(accounts) and result.gives(notice)
  claim result.still_written_off == (old self).still_written_off
    and result.for_protection == (old self).for_protection
    and result.cash_reclaimed == (old self).cash_reclaimed
    and result.cents_written_off_before() == (old self).cents_written_off_before()

  @spared = notice.spare(edit @portions)
  self
}

pub spec fn Settlement.cents_written_off_before(self) -> Int {
  @still_written_off.units + @set_against_write_off.units - @written_off.units
}

pub spec fn Settlement.is_fair_to(self, accounts: [Account]) -> Bool {
  @lists_every_portion(accounts)
    and @takes_portions_first(accounts)
    and @keeps_time_limit(accounts)
    and @collects_only_from_a_rise(accounts)
    and @adds_up(accounts)
}

// Anything that's spared is covered by the portions, so none of it is repaid or written off. Only
// protection leaves portions beside a write-off.
internal spec fn Settlement.gives(self, notice: Notice) -> Bool {
  notice.is_given(@portions)
    and @spared >= 0
    and if @spared > 0 {
      notice.days > 0 and @cash_reclaimed == 0 and (@written_off == 0 or @for_protection > 0)
    }
}

// No account's unpaid portion is left off, listed twice or changed, except by being cut.
spec fn Settlement.lists_every_portion(self, accounts: [Account]) -> Bool {
  is_permutation(ignoring_cuts(@portions), ignoring_cuts(all_unpaid(accounts)))
    and was_to_pay(@portions) == total_before(accounts)
    and none_is_negative(@portions)
    and none_has_grown(@portions)
}

// The unpaid portions cover what could be reclaimed before they cover anything older, so an
// overpayment that's out of time never adds to the cash.
spec fn Settlement.takes_portions_first(self, accounts: [Account]) -> Bool {
  (@cash_reclaimed == 0 or every portion in @portions { portion.after == 0 })
    and @cash_reclaimed == max(total_short(accounts) - @for_protection, 0)
    and (@written_off == 0 or @for_protection > 0 or still_to_pay(@portions) == 0)
    and still_to_pay(@portions) + @set_against_write_off
      == max(total_unpaid(accounts) - total_overpaid(accounts), 0)
        + max(@for_protection - max(total_short(accounts), 0), 0)
}

// The cash is limited award by award, so a recent payment on one doesn't reopen another.
spec fn Settlement.keeps_time_limit(self, accounts: [Account]) -> Bool {
  0 <= @cash_reclaimed <= total_reclaimable(accounts)
    and @cash_reclaimed <= accounts.sum(account => account.paid_within_limit)
}

// An earlier write-off takes as much of a rise in the manager's total as it can, and nothing else.
spec fn Settlement.collects_only_from_a_rise(self, accounts: [Account]) -> Bool {
  @cents_written_off_before() >= 0
    and @set_against_write_off.units
      == min(max(total_change(accounts).units, 0), @cents_written_off_before())
}

// Every cent is accounted for, and only a write-off, or what's set against one, isn't passed on.
// Nothing is taken back that wasn't overpaid.
spec fn Settlement.adds_up(self, accounts: [Account]) -> Bool {
  change_in_portions = still_to_pay(@portions) - was_to_pay(@portions)
  change_in_portions + @set_against_write_off - @cash_reclaimed - @written_off
      == total_change(accounts)
    and 0 <= @for_protection <= @written_off <= max(-total_change(accounts), 0)
    and @cash_reclaimed + @written_off - @for_protection <= total_overpaid(accounts)
}

spec fn all_unpaid(accounts: [Account]) -> [Portion] {
  accounts.flat_map(account => account.unpaid)
}

spec fn total_change(accounts: [Account]) -> Money {
  accounts.sum(account => account.revised - account.original)
}

spec fn total_before(accounts: [Account]) -> Money {
  accounts.sum(account => was_to_pay(account.unpaid))
}

spec fn total_unpaid(accounts: [Account]) -> Money {
  accounts.sum(account => still_to_pay(account.unpaid))
}

spec fn total_overpaid(accounts: [Account]) -> Money { accounts.sum(account => account.overpaid) }

spec fn total_too_old(accounts: [Account]) -> Money { accounts.sum(account => account.too_old) }

// How far the unpaid portions fall short of what's overpaid and isn't too old.
spec fn total_short(accounts: [Account]) -> Money {
  accounts.sum(account => account.overpaid - account.too_old - still_to_pay(account.unpaid))
}

spec fn total_reclaimable(accounts: [Account]) -> Money {
  accounts.sum(account => account.reclaimable)
}
