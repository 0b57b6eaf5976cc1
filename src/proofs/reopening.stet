// Why the statements keep the rules in rules.stet.

part of reopening

spec fn holds_own_awards(statement: Statement, all: [Award]) -> Bool {
  statement.awards.size > 0
    and statement.awards == all.filter(award => award.posting.manager == statement.manager)
}

proof fn own_awards_are_sound(statement: Statement, all: [Award], inputs: Inputs) {
  require holds_own_awards(statement, all)
    and statement.is_under(inputs.plan, inputs.earlier_days(), inputs.today)
  require rules.are_in_order(all)
  require every award in all { rules.is_right(award, inputs) }
  claim rules.is_sound(statement, inputs)
}

proof fn gathering_loses_nothing(statements: [Statement], all: [Award], inputs: Inputs) {
  require rules.has_every_award(all, inputs)
  require every statement in statements { holds_own_awards(statement, all) }
  require every award in all {
    any statement in statements { statement.manager == award.posting.manager }
  }

  claim rules.leave_nothing_out(statements, inputs)
}
