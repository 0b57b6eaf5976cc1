// Why a settlement's cash is in time, and what follows from its being fair to the accounts.

part of settlement

pub proof fn has_each_portion(settled: Settlement, accounts: [Account], at: Int) {
  require settled.is_fair_to(accounts) and 0 <= at < accounts.size
  claim includes(settled.portions, accounts[at].unpaid)

  cuts_lose_no_portion(all_unpaid(accounts), settled.portions)
}

proof fn portions_add_up(accounts: [Account]) {
  claim none_is_negative(all_unpaid(accounts)) and none_has_grown(all_unpaid(accounts))
  claim still_to_pay(all_unpaid(accounts)) == total_unpaid(accounts)
  claim was_to_pay(all_unpaid(accounts)) == total_before(accounts)
}

// It divides up what's overpaid, and asks for no more cash than is in time.
spec fn Recovery.covers(self, accounts: [Account]) -> Bool {
  @from_portions == min(total_overpaid(accounts), total_unpaid(accounts))
    and @from_portions + @in_cash + @too_late == total_overpaid(accounts)
    and @in_cash == max(total_short(accounts), 0)
    and @in_cash <= total_reclaimable(accounts)
    and @in_cash <= accounts.sum(account => account.paid_within_limit)
    and @from_portions >= 0
    and @too_late >= 0
    and @own_cuts_undone == 0
}

proof fn cash_is_in_time(accounts: [Account]) {
  require moves_cancel_out(accounts.map(account => account.moved))

  claim total_short(accounts)
    == total_overpaid(accounts) - total_too_old(accounts) - total_unpaid(accounts)
  claim total_short(accounts) <= total_reclaimable(accounts)
  claim 0 <= total_reclaimable(accounts) <= accounts.sum(account => account.paid_within_limit)

  prove total_short(accounts) <= accounts.sum(account => account.reclaimable + account.moved.unpaid)
  prove total_reclaimable(accounts)
    <= accounts.sum(account => account.paid_within_limit + account.moved.paid_within_limit)
}

proof fn totals_add_up(accounts: [Account]) {
  claim total_unpaid(accounts) - total_overpaid(accounts)
    == total_before(accounts) + total_change(accounts)
  claim total_before(accounts) >= 0
  claim accounts.sum(account => account.revised)
    == accounts.sum(account => account.original) + total_change(accounts)
}

// Protection only ever raises an award. This shows that the settlement can't turn that into a loss.
pub proof fn higher_awards_never_cost_more(
  lower: [Account],
  higher: [Account],
  on_lower: Settlement,
  on_higher: Settlement,
  guarantee: Money,
) {
  require are_raised(lower, higher) and on_lower.is_fair_to(lower) and on_higher.is_fair_to(higher)
  require on_lower.cents_written_off_before() == on_higher.cents_written_off_before()
  require on_lower.keeps(guarantee, lower) and on_higher.keeps(guarantee, higher)

  claim on_higher.cash_reclaimed <= on_lower.cash_reclaimed
  claim still_to_pay(on_higher.portions) >= still_to_pay(on_lower.portions)

  totals_move_with_awards(lower, higher)

  // On either side, the portions that are left are those before, plus the change in the awards.
  totals_add_up(lower)
  totals_add_up(higher)
}

// Each account starts from the same amounts, and each award is at least as high.
pub spec fn are_raised(lower: [Account], higher: [Account]) -> Bool {
  lower.size == higher.size and every at, account in lower {
    higher[at].revised >= account.revised
      and higher[at].original == account.original
      and was_to_pay(higher[at].unpaid) == was_to_pay(account.unpaid)
      and higher[at].moved == account.moved
      and higher[at].paid == account.paid
      and higher[at].paid_within_limit == account.paid_within_limit
  }
}

proof fn totals_move_with_awards(lower: [Account], higher: [Account]) {
  require are_raised(lower, higher)

  claim total_before(higher) == total_before(lower)
  claim higher.sum(account => account.original) == lower.sum(account => account.original)
  claim total_change(higher) >= total_change(lower)
  claim total_unpaid(higher) >= total_unpaid(lower)
  claim total_overpaid(higher) <= total_overpaid(lower)
  claim total_short(higher) <= total_short(lower)
}

pub proof fn higher_awards_cost_nothing(settled: Settlement, accounts: [Account]) {
  require settled.is_fair_to(accounts)
  require every account in accounts { account.revised >= account.original }
  claim settled.cash_reclaimed == 0
    and still_to_pay(settled.portions) >= was_to_pay(settled.portions)

  // With no fall, nothing is overpaid, and a write-off can take no more than the rise.
  prove total_change(accounts) >= 0 and total_overpaid(accounts) == 0
}

pub proof fn same_awards_change_nothing(settled: Settlement, accounts: [Account]) {
  require settled.is_fair_to(accounts)
  require every account in accounts { account.revised == account.original }

  claim every portion in settled.portions { portion.after == portion.before }
  claim settled.cash_reclaimed == 0
    and settled.written_off == 0
    and settled.set_against_write_off == 0

  prove total_change(accounts) == 0 and total_overpaid(accounts) == 0
  prove every portion in settled.portions { portion.rise == 0 }
}
