import ../bonuses { Figures, Money }
import ./answers { refusal, statements, totals }
import ./example { again }
import ./samples { both_hotels, both_managers, earlier, figures, sample_plan, tenure, unchanged }
import ./worlds { Inputs, World }

// Each of these looks like "Zoë Ruiz".
const lookalikes: List<Text> = [
  "Zoe\u{308} Ruiz",
  "Zoë\u{a0}Ruiz",
  "Zoë  Ruiz",
  "Zoë Ruiz\u{200b}",
  "\u{feff}Zoë Ruiz",
]

test "a manager isn't split in two by a spelling that looks the same" {
  var inputs = unchanged(
    [figures("A", 1200), figures("B", 1200, year: 2025)],
    [tenure("Zoë Ruiz", "A", to: "2024-12-31"), tenure("Zoë Ruiz", "B", "2025-01-01")],
  )
  inputs.restated[0].profit = 700
  [zoe] = statements(inputs) else panic("there's one manager")
  expect zoe.manager == "Zoë Ruiz" and zoe.difference() == -10_000
  expect totals(zoe) == [-10_000, 0, 0, 0]

  inputs.tenures[1].manager = each(lookalikes)
  expect statements(inputs) fails :lookalike_names("Zoë Ruiz", _)
}

test "a peer group isn't split in two by a spelling that looks the same" {
  rows = ["A", "B"].map(hotel => figures(hotel, 1100, peer_group: "Côte"))
    + [figures("C", 1200, peer_group: "Côte")]
  var inputs = unchanged(rows, both_managers())
  inputs.restated[1].peer_group = "Co\u{302}te"
  expect statements(inputs) fails :lookalike_names("Côte", "Co\u{302}te")
}

test "a hotel can't be ranked twice under two spellings" {
  rows = [figures("A", 1000), figures("Le Parc", 1100), figures("Le\u{a0}Parc", 1100)]
  inputs = unchanged(rows, [tenure("Ann", "A")])
  expect statements(inputs) fails :lookalike_names("Le Parc", "Le\u{a0}Parc")
}

test "a slip in capitals is refused in a protected name, and in a hotel's" {
  var inputs = unchanged(both_hotels(2024), both_managers(), plan: sample_plan(["ANN"]))
  expect statements(inputs) fails :different_capitals("Ann", "ANN")

  inputs.tenures = [tenure("ANN", "a")]
  expect statements(inputs) fails :different_capitals("A", "a")

  twice = both_hotels(2024) + [figures("b", 1100)]
  expect statements(unchanged(twice, [])) fails :different_capitals("B", "b")
}

test "names that differ visibly, or name different kinds of thing, are accepted" {
  rows = [figures("Le Parc", 1000, peer_group: "Le\u{a0}Parc"), figures("LeParc", 1000)]
  other = each("Zoe", "Zo ë")
  pair = [tenure("Zoë", "Le Parc"), tenure(other, "LeParc")]
  expect statements(unchanged(rows, pair)).size == 2
}

test "spellings are checked across all the files" {
  var inputs = again()
  inputs.earlier[0].results[0].peer_group = "town"
  expect refusal(inputs) == "accepted"

  inputs.earlier.push(earlier("2027-01-20", inputs.restated))
  if each(true, false) {
    inputs.restated[0].peer_group = "Town"
  } else {
    inputs.earlier[1].results[0].peer_group = "Town"
  }

  expect statements(inputs) fails :different_capitals(_, _)
}

// Each looks like the plain one, apart from its capitals.
table Spelling     | ending: Str {
  plain            | " é fi"
  separate_accent  | " e\u{301} fi"
  ligature         | " é \u{fb01}"
  two_spaces       | "  é fi"
  no_break_space   | "\u{a0}é fi"
  wide_space       | " é\u{3000}fi"
  zero_width       | " é fi\u{200b}"
  soft_hyphen      | " é f\u{ad}i"
  hidden_in_accent | " e\u{2060}\u{301} fi"
  one_capital      | " é Fi"
  all_capitals     | " É FI"
  capital_accent   | " E\u{301} \u{fb01}"
  capitals_spaced  | "  É\u{a0}F\u{ad}I"
}

// Gives every name an ending. The one at position `odd_one` gets another spelling of it.
fn spelled(take inputs: Inputs, usual: Spelling, odd: Spelling, odd_one: Int) -> Inputs {
  var endings = List.filled(name_count(inputs), usual)
  endings[odd_one] = odd
  for edit name in inputs.plan.protected { name = "{name}{next(edit endings)}" }
  for edit tenure in inputs.tenures {
    tenure.manager = "{tenure.manager}{next(edit endings)}"
    tenure.hotel = "{tenure.hotel}{next(edit endings)}"
  }

  respell(edit inputs.original, edit endings)
  respell(edit inputs.restated, edit endings)
  inputs
}

fn respell(edit rows: List<Figures>, edit endings: List<Spelling>) {
  for edit row in rows {
    row.hotel = "{row.hotel}{next(edit endings)}"
    row.peer_group = "{row.peer_group}{next(edit endings)}"
  }
}

fn next(edit endings: List<Spelling>) -> Text {
  (endings.pop() else panic("every name was counted")).ending
}

fn name_count(inputs: Inputs) -> Int {
  inputs.plan.protected.size
    + 2 * (inputs.tenures.size + inputs.original.size + inputs.restated.size)
}

// Each manager's ranks, revised total and cash to repay.
fn outcome(inputs: Inputs) -> List<(List<(Int, Int)>, Money, Money)> {
  statements(inputs).map(
    found => (
      found.awards.map(award => (award.original.rank, award.restated.rank)),
      found.revised(),
      found.settlement.cash_reclaimed,
    )
  )
}

test "one name in another spelling is refused, or else changes nothing" (
  world: World,
  usual: Spelling,
  odd: Spelling,
  position: u16,
) {
  inputs = World { ..world, gap: :complete }.inputs()
  mixed = spelled(inputs, usual, odd, Int(position) % name_count(inputs))
  found = outcome(mixed) catch _ { return }
  expect found == outcome(inputs)
}

test "any spelling is accepted if it's used throughout" (world: World, spelling: Spelling) {
  inputs = World { ..world, gap: :complete }.inputs()
  expect outcome(spelled(inputs, spelling, spelling, 0)) == outcome(inputs)
}

// Letters from several alphabets, most of which have an awkward capital.
table Letter | small: Str | capital: Str {
  s          | "s"        | "S"
  sharp_s    | "ß"        | "ẞ"
  e          | "e"        | "E"
  dotted_e   | "ė"        | "E\u{307}"
  cyrillic_e | "е"        | "Е"
  i          | "i"        | "I"
  turkish_i  | "i"        | "İ"
  dotless_i  | "ı"        | "I"
  j_caron    | "ǰ"        | "J\u{30c}"
  sigma      | "σ"        | "Σ"
  last_sigma | "ς"        | "Σ"
  alpha_iota | "ᾳ"        | "ᾼ"
  iota_marks | "ΐ"        | "Ϊ\u{301}"
  georgian   | "ა"        | "Ა"
}

test "two spellings that differ in the capitals of any letters are refused" (
  changed: Letter,
  rest: List<(Letter, Bool, Bool)>,
) {
  var a = Text(changed.small), b = Text(changed.capital)
  for (letter, is_capital_in_a, is_capital_in_b) in rest {
    a += if is_capital_in_a { letter.capital } else { letter.small }
    b += if is_capital_in_b { letter.capital } else { letter.small }
  }

  expect refuse_lookalikes([a, "Ann", b]) fails :different_capitals(_, _)
  expect refuse_lookalikes([b, a]) fails :different_capitals(_, _)
}

test "every character in Unicode is refused beside its capital or its small letter" {
  // No character after the first two planes has a capital.
  for code in 0..0x20000 {
    c = Char.of(u32(code)) else continue
    for other in [unicode.upper_char(c), unicode.lower_char(c), unicode.title_char(c)] {
      if other != c { expect refuse_lookalikes(["{c}", "{other}"]) fails _ }
    }
  }
}

test "names that differ in more than capitals are accepted" {
  (a, b) = each(
    ("Zoë", "ZOE"),
    ("Strauß", "Strauss"),
    ("Strauß", "STRAUSS"),
    ("Kır", "Kir"),
    ("Kır", "KİR"),
    ("İpek", "Ipek"),
    ("Eglė", "EGLE"),
    ("Ann", "\u{430}nn"),  // A Cyrillic a.
    ("ᾳ", "αι"),
  )
  expect refuse_lookalikes([a, b]) succeeds
}

test "a slip is found among names that differ only in the dot on an i" {
  expect refuse_lookalikes(["Kır", "Kir", each("KİR", "KIR", "kır", "kir")]) fails _
}
