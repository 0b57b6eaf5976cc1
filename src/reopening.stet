// Gathers each manager's awards, and settles with them.

part proofs/reopening

import time { Date }
import ./awards { Award }
import ./mistakes
import ./plan { Plan }
import ./refusals { Accepted }
import ./rules { Inputs }
import ./statements { Statement }
import ./uncounted_years { find_uncounted_years }

// It could only fail for a payment after the year 9999, which refusals.stet has already refused.
pub fn reopen(
  take accepted: Accepted,
  plan: Plan,
  today: Date,
  inputs: ProofOnly<Inputs>,
) -> List<Statement> {
  proved require accepted.is_for(inputs) and plan == inputs.plan and today == inputs.today

  claim if succeeds { rules.are_statements_for(result, inputs) }
  claim if succeeds {
    every statement in result { rules.lists_uncounted_years(statement, inputs) }
  }

  claim if fails problem { mistakes.is_todays_mistake(problem, inputs) }

  Accepted { earlier_days, years, postings, awards } = take accepted
  by_manager = find_uncounted_years(postings, years, plan, today, proof_only(inputs))

  spec all = awards
  var statements = List<Statement>()
  groups = awards.group_by(award => award.posting.manager)
  for manager, own in take groups {
    prove every award in own { all.has(award) }
    proof mistakes.awarded_years_were_worked(own, inputs)
    uncounted = by_manager.get(manager) else []
    statements.push(Statement(manager, own, uncounted, plan, earlier_days, today))
  }

  prove rules.are_one_each(statements)

  prove every statement in statements { rules.is_sound(statement, inputs) } by {
    own_awards_are_sound(statement, all, inputs)
  }

  proof gathering_loses_nothing(statements, all, inputs)
  statements
}
