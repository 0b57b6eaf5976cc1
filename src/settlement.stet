// Combines one manager's accounts. Overpayments come out of unpaid portions first, then out of cash
// that's within the time limit, and the rest is written off.

import ./accounts { Account, Portion, none_is_negative, reduce, still_to_pay }
import ./units { Money }

pub data Settlement {
  portions: List<Portion>,  // All that was or is now unpaid, by due date.
  cash_reclaimed: Money,
  written_off: Money,
}

pub fn settle(accounts: [Account]) -> Settlement {
  claim result.is_fair_to(accounts)

  // The unpaid portions cover what could be reclaimed before they cover anything older, so an
  // overpayment that's out of time never adds to the cash.
  claim result.cash_reclaimed == max(total_reclaimable(accounts) - total_unpaid(accounts), 0)
  claim still_to_pay(result.portions) == max(total_unpaid(accounts) - total_overpaid(accounts), 0)

  var portions = List<Portion>(), in_time: Money = 0, out_of_time: Money = 0
  for at, account in accounts {
    invariant none_is_negative(portions) and still_to_pay(portions) == total_unpaid(accounts[..at])
    invariant in_time == total_reclaimable(accounts[..at]) and in_time >= 0
    invariant in_time + out_of_time == total_overpaid(accounts[..at]) and out_of_time >= 0
    invariant portions.sum(portion => portion.before) + in_time + out_of_time
      == still_to_pay(portions) - total_change(accounts[..at])

    portions.extend(account.unpaid)
    in_time += account.reclaimable
    out_of_time += account.overpaid - account.reclaimable
  }

  cash_reclaimed = reduce(edit portions, in_time)
  written_off = reduce(edit portions, out_of_time)
  Settlement { portions, cash_reclaimed, written_off }
}

pub spec fn Settlement.is_fair_to(self, accounts: [Account]) -> Bool {
  change_in_portions = still_to_pay(@portions) - @portions.sum(portion => portion.before)

  // No cash is reclaimed beyond the time limit, or while anything is unpaid.
  0 <= @cash_reclaimed <= accounts.sum(account => account.paid_within_limit)
    and (@cash_reclaimed == 0 or every portion in @portions { portion.after == 0 })
    // Every cent is accounted for, and only a write-off, in the manager's favor, isn't passed on.
    and change_in_portions - @cash_reclaimed - @written_off == total_change(accounts)
    and @written_off >= 0
    // Nothing is taken back that wasn't overpaid.
    and @cash_reclaimed + @written_off <= total_overpaid(accounts)
    and none_is_negative(@portions)
}

spec fn total_change(accounts: [Account]) -> Money {
  accounts.sum(account => account.revised - account.original)
}

spec fn total_unpaid(accounts: [Account]) -> Money {
  accounts.sum(account => max(account.revised - account.paid, 0))
}

spec fn total_overpaid(accounts: [Account]) -> Money { accounts.sum(account => account.overpaid) }

spec fn total_reclaimable(accounts: [Account]) -> Money {
  accounts.sum(account => account.reclaimable)
}

// Protection only ever raises an award. This shows that the settlement can't turn that into a loss.
pub proof fn higher_awards_never_cost_more(lower: [Account], higher: [Account]) {
  require lower.size == higher.size
  require every at, account in lower {
    higher[at].revised >= account.revised
      and higher[at].paid == account.paid
      and higher[at].paid_within_limit == account.paid_within_limit
  }

  claim settle(higher).cash_reclaimed <= settle(lower).cash_reclaimed
  claim still_to_pay(settle(higher).portions) >= still_to_pay(settle(lower).portions)
}
