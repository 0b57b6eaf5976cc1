// Why statements that keep the rules in rules.stet do none of the harms.

part of harms

pub proof fn none_is_done(statements: [Statement], inputs: Inputs) {
  require are_statements_for(statements, inputs)
    and have_same_hotels(inputs.original, inputs.restated)
  require every statement in statements { rules.lists_uncounted_years(statement, inputs) }

  claim ties_rank_equally(statements, inputs)
  claim every statement in statements {
    asks_only_for_recent_cash(statement, inputs)
      and asks_for_cash_last(statement, inputs)
      and spares_the_protected(statement, inputs)
      and accounts_for_every_cent(statement)
      and pays_nothing_for_missed_hurdles(statement, inputs)
      and hides_no_year(statement, inputs)
      and counts_nothing_twice(statement)
      and changes_nothing_if_repeated(statement, inputs)
      and gives_fair_notice(statement, inputs)
      and recovers_what_is_spared(statement, inputs)
  } by {
    cash_is_recent(statement, inputs)
    cash_comes_last(statement, inputs)
    protected_managers_lose_nothing(statement, inputs)
    every_cent_is_counted(statement, inputs)
    hurdles_are_kept(statement, inputs)
    nothing_is_counted_twice(statement, inputs)
    repeats_change_nothing(statement, inputs)
    notice_is_given(statement, inputs)
  }

  equal_results_rank_equally(statements, inputs)
}

proof fn equal_results_rank_equally(statements: [Statement], inputs: Inputs) {
  require every statement in statements { is_sound(statement, inputs) }
  claim ties_rank_equally(statements, inputs)

  all = statements.flat_map(statement => statement.awards)
  prove every award in all { has_right_ranks(award, inputs) }
}

proof fn cash_is_recent(statement: Statement, inputs: Inputs) {
  require statement.is_under(inputs.plan, inputs.earlier_days(), inputs.today)
  claim asks_only_for_recent_cash(statement, inputs)

  prove statement.accounts.sum(account => recent_cents(account, inputs))
    == statement.accounts.sum(account => account.paid_within_limit).units
  prove every account in statement.accounts {
    cents_open_to_reclaim(account, inputs) >= account.reclaimable.units
  }
}

proof fn cash_comes_last(statement: Statement, inputs: Inputs) {
  require statement.is_under(inputs.plan, inputs.earlier_days(), inputs.today)
  claim asks_for_cash_last(statement, inputs)

  portions = statement.settlement.portions
  prove every at, award in statement.awards {
    lists_payments_to_come(
      portions,
      statement.accounts[at].planned,
      award.posting.hotel,
      award.posting.year,
      inputs.today,
    )
  } by {
    has_each_portion(statement.settlement, statement.accounts, at)
  }
}

proof fn protected_managers_lose_nothing(statement: Statement, inputs: Inputs) {
  require is_sound(statement, inputs) and are_matched(inputs)
  claim spares_the_protected(statement, inputs)

  if inputs.plan.protected.has(statement.manager) and is_uncorrected(statement.manager, inputs) {
    prove every award in statement.awards { award.revised_cents() >= award.before().units } by {
      uncorrected_award_is_kept(award, inputs)
    }

    // No award falls, so the settlement takes nothing.
    higher_awards_cost_nothing(statement.settlement, statement.accounts)
  }
}

proof fn every_cent_is_counted(statement: Statement, inputs: Inputs) {
  require statement.is_under(inputs.plan, inputs.earlier_days(), inputs.today)
  claim accounts_for_every_cent(statement)
}

proof fn hurdles_are_kept(statement: Statement, inputs: Inputs) {
  require is_sound(statement, inputs) and has_no_repeats(inputs.restated)
  claim pays_nothing_for_missed_hurdles(statement, inputs)
}

proof fn nothing_is_counted_twice(statement: Statement, inputs: Inputs) {
  require statement.is_under(inputs.plan, inputs.earlier_days(), inputs.today)
  claim counts_nothing_twice(statement)

  accounts = statement.accounts
  prove accounts.sum(account => account.paid_within_limit.units)
    <= accounts.sum(account => account.paid.units)
  prove statement.awards.sum(award => award.revised_cents())
    == accounts.sum(account => account.revised.units)
  prove accounts.sum(account => cents_beyond_original(account))
    == accounts.sum(account => account.paid.units + account.used_up.units)
      + accounts.sum(account => was_to_pay(account.unpaid)).units
      + accounts.sum(account => account.revised - account.original).units
      - accounts.sum(account => account.revised.units)
}

proof fn notice_is_given(statement: Statement, inputs: Inputs) {
  require is_sound(statement, inputs)
  claim gives_fair_notice(statement, inputs) and recovers_what_is_spared(statement, inputs)

  if not inputs.plan.protected.has(statement.manager) {
    others_have_no_guarantee(statement, inputs)
  }
}
