// Words a statement for the manager who receives it.

import time { Year }
import unicode
import ./accounts { Account, Portion }
import ./awards { Assessment, Award }
import ./statements { Statement }
import ./terms { Hurdle }
import ./units { Money }

// Says what changed in each award and why, and then how the difference is settled.
pub fn explain(statement: Statement) -> Text {
  var text = headline(statement)
  if statement.since is some(day) { text += indented("Since the restatement of {day}") }
  is_repeat = statement.since is not none
  for award in statement.awards { text += indented(award_section(award, is_repeat)) }
  if needs_settling(statement) { text += indented(settlement_section(statement)) }
  text
}

fn headline(statement: Statement) -> Text {
  note = if statement.awards.any(award => award.is_protected()) { " (protected)" } else { "" }
  "{statement.manager}{note}: {movement(statement.original(), statement.revised())}\n"
}

fn movement(from: Money, to: Money) -> Text {
  if from == to { return "unchanged at {amount(to)}" }
  direction = if to > from { "up" } else { "down" }
  "{direction} {amount((to - from).abs())}, from {amount(from)} to {amount(to)}"
}

// `is_repeat` says that there was an earlier restatement.
fn award_section(award: Award, is_repeat: Bool) -> Text {
  posting = award.posting
  title = "{posting.year} at {posting.hotel}: {movement(award.before(), award.revised())}\n"
  causes = cause_rows(award)
  if award.original == award.restated and causes.is_empty() { return title }

  title + indented(
    "{posting.days.with_noun("day", "days")} in post, for a target of {amount(posting.target)}\n"
      + unicode.format_table(comparison_rows(award, is_repeat), [:left, :right, :right])
      + unicode.format_table(causes, [:right, :left])
      + if is_repeat { protection_note(award) } else { "" }
  )
}

// The causes give only the change in protection, which is all of it the first time.
fn protection_note(award: Award) -> Text {
  if award.protection() == 0 { return "" }
  "The plan's protection holds this award up by {amount(award.protection())}.\n"
}

fn comparison_rows(award: Award, is_repeat: Bool) -> List<List<Text>> {
  [
    ["", if is_repeat { "before" } else { "original" }, "restated"],
    row(award, "Profit", side => amount(side.figures.profit)),
    row(award, "Budget", side => amount(side.figures.budget)),
    row(award, "Percent of budget", side => side.figures.percent_of_budget().text()),
    row(award, "Guest score", side => side.figures.guest_score.text()),
    row(award, "Rank", side => "{side.rank} in {side.figures.peer_group}"),
    row(award, "Hurdles missed", side => hurdle_list(side.missed_hurdles)),
    row(award, "Earned for profit", side => amount(side.for_profit)),
    row(award, "Earned for guests", side => amount(side.for_guests)),
    row(award, "Earned for rank", side => amount(side.for_rank)),
  ]
}

fn row(award: Award, label: Str, cell: fn(Assessment) -> Text) -> List<Text> {
  [label, cell(award.original), cell(award.restated)]
}

fn hurdle_list(missed: [Hurdle]) -> Text {
  if missed.is_empty() { return "none" }
  missed.map(hurdle => hurdle.name.replace("_", " ")).join(", ")
}

// These add up to the award's difference.
fn cause_rows(award: Award) -> List<List<Text>> {
  alone = award.own_correction_only.rank
  var causes: List<(Money, Text)> = [
    (award.own_effect(), "this hotel's correction, which alone leaves it at rank {alone}"),
    (award.peer_effect(), "other hotels' corrections, which move it to rank {award.restated.rank}"),
  ]
  if award.protected_floor is some(floor) {
    does = if award.protection() > 0 {
      "pays as for rank {floor.rank}"
    } else {
      "is no longer needed"
    }

    causes.push((award.protection_effect(), "the plan's protection, which {does}"))
  }

  var rows = List<List<Text>>()
  for (change, cause) in causes {
    if change != 0 { rows.push([signed(change), "from {cause}"]) }
  }

  rows
}

fn needs_settling(statement: Statement) -> Bool {
  statement.accounts.any(account => account.revised != account.original)
}

fn settlement_section(statement: Statement) -> Text {
  settled = statement.settlement
  var text = ""
  if not settled.portions.is_empty() {
    var rows: List<List<Text>> = [["Unpaid portion", "due", "was", "added", "cut", "now"]]
    for portion in settled.portions { rows.push(portion_row(portion)) }
    text += unicode.format_table(rows, [:left, :left, :right, :right, :right, :right])
  }

  // These add up to the manager's difference.
  var totals: List<List<Text>> = [[signed(statement.change_in_portions()), "in unpaid portions"]]
  uncounted = statement.uncounted_years
  var note = ""
  if settled.cash_reclaimed > 0 {
    nothing = if uncounted.is_empty() { "nothing" } else { "nothing awarded so far" }
    totals.push([signed(-settled.cash_reclaimed), "in cash to repay, as {nothing} is left unpaid"])
    note = uncounted_note(uncounted)
  }

  if settled.written_off > 0 {
    also = if settled.for_protection > 0 { " or is protected" } else { "" }
    totals.push([signed(-settled.written_off), "written off, as it's too late to reclaim{also}"])
  }

  if settled.set_against_write_off > 0 {
    totals.push([signed(settled.set_against_write_off), "set against what was written off before"])
  }

  text += unicode.format_table(totals, [:right, :left])
  "Settlement\n"
    + indented(text + write_off_note(settled.for_protection) + spared_note(settled.spared) + note)
}

fn write_off_note(for_protection: Money) -> Text {
  if for_protection == 0 { return "" }
  "Protected from other hotels' corrections: {amount(for_protection)} of the write-off.\n"
}

fn spared_note(spared: Money) -> Text {
  if spared == 0 { return "" }
  "Spared for short notice: {amount(spared)}, taken from later portions instead.\n"
}

fn uncounted_note(years: [Year]) -> Text {
  if years.is_empty() { return "" }
  listed = years.map(year => "{year}").join(", ")
  "Not counted: {listed}. A bonus not yet awarded could lower the cash to repay.\n"
}

fn portion_row(portion: Portion) -> List<Text> {
  [
    "{portion.year} at {portion.hotel}{if portion.is_back_pay { ", back pay" } else { "" }}",
    "{portion.due}",
    amount(portion.before),
    amount(portion.rise),
    amount(portion.before + portion.rise - portion.after),
    amount(portion.after),
  ]
}

fn amount(money: Money) -> Text { money.text().with_commas() }

fn signed(money: Money) -> Text {
  if money > 0 { "+{amount(money)}" } else { amount(money) }
}

fn indented(text: Str) -> Text { text.lines().map(line => "  {line}\n").join("") }
