// The proofs start from the records, so these check that the readers give the right ones.

import ./src/samples { figures, sample_plan, tenure }

const plan_text = """
  \{
    "first_year": 2024,
    "terms": \{
      "hurdles": \{ "percent_of_budget": 80, "guest_score": 6, "days_in_post": 90 },
      "profit_bands": [
        \{ "from_percent_of_budget": 90, "pays": 20 },
        \{ "from_percent_of_budget": 100, "pays": 40 }
      ],
      "guest_bands": [\{ "from_score": 9, "pays": 30 }, \{ "from_score": 8, "pays": 20 }],
      "rank_by": "profit",
      "rank_bands": [\{ "down_to_rank": 1, "pays": 40 }, \{ "down_to_rank": 2, "pays": 10 }]
    },
    "schedule": [
      \{ "months_after_year_end": 3, "percent": 60 },
      \{ "months_after_year_end": 15, "percent": 20 },
      \{ "months_after_year_end": 27, "percent": 20 }
    ],
    "reclaim_within_months": 12,
    "protected": ["Ann"]
  }
  """

test "a plan is read exactly" { expect read_plan(plan_text) == sample_plan(["Ann"]) }

test "a plan can't lose its time limit or its protection by a slip" {
  (right, wrong) = each(
    (`"reclaim_within_months": 12,`, ""),
    (`"reclaim_within_months": 12`, `"reclaim_within_months": -1`),
    (`,` + "\n" + `  "protected": ["Ann"]`, ""),
    (`"protected": ["Ann"]`, `"protected": ["Ann"], "protected": []`),
    (`"Ann"`, `"Ann "`),
  )
  expect read_plan(plan_text.replace(right, wrong)) fails _
}

test "a plan gives no notice unless it says so" {
  expect read_plan(plan_text).notice_days == 0

  days: NoticeDays = each(0, 60, 365)
  text = plan_text.replace(`"protected"`, `"notice_days": ` + "{days}, " + `"protected"`)
  expect read_plan(text) == Plan { ..sample_plan(["Ann"]), notice_days: days }
}

test "results are read to the cent, by the columns' names" {
  text = "guest_score,budget,profit,peer_group,hotel,year\n8.99,1000,-0.01,road,\"A, North\",2025\n"
  expect read_results(text) == [figures("A, North", -0.01, 8.99, 2025, "road")]

  // Rounding would make or break a tie, and a stray space would start a new peer group.
  expect read_results(text.replace("8.99", "8.995")) fails csv.RecordError { .. }
  expect read_results(text.replace("road", "road ")) fails csv.RecordError { .. }
}

test "a tenure has no end only if its cell is empty" {
  text =
    "to,from,target_bonus,hotel,manager\n2024-06-30,2024-02-29,0.55,A,Ann\n,2024-07-01,9,A,Bo\n"
  expect read_tenures(text) == [
    tenure("Ann", "A", "2024-02-29", "2024-06-30", 0.55),
    tenure("Bo", "A", "2024-07-01", target_bonus: 9),
  ]

  expect read_tenures(text.replace("to,", "until,")) fails csv.RecordError { .. }
  expect read_tenures(text.replace("06-30", "06-31")) fails csv.RecordError { .. }
}

// Writes each number in the row with this many places, whatever its column. It has to be refused
// for its column and line, or else be read as it was before.
fn expect_two_places_at_most<T: Equal + Owned>(
  header: Str,
  row: Str,
  places: Int,
  read: fn(Str) -> List<T> fails csv.ParseError | csv.RecordError,
) {
  (before, after) = each(("", ""), (" ", " "), ("\"", "\""))
  cells = row.split(',').map(cell => Text(cell))
  for at, name in header.split(',').list() {
    if cells[at].to_int() is none { continue }
    var changed = copy cells
    changed[at] = "{before}{cells[at]}.{"0".repeat(places)}{after}"
    text = "{header}\n{row}\n\n{changed.join(",")}\n"
    if places <= 2 {
      expect read(text) == read("{header}\n{row}\n{row}\n")
    } else {
      expect read(text) fails csv.RecordError { column, line: 4, .. } and column == name
    }
  }
}

type Places = Int where 1 <= it <= 30

test "no number in any column has more than two decimal places" (whole: u16, places: Places) {
  results = csv.column_names<Figures>().join(",")
  expect_two_places_at_most(results, "2024,A,B,{-Int(whole)},500,{whole}", places, read_results)

  tenures = csv.column_names<Tenure>().join(",")
  expect_two_places_at_most(tenures, "Ann,A,2024-01-01,,{whole}", places, read_tenures)
}

test "a name, or a column that isn't read, may look like a number with three places" {
  text = "year,hotel,peer_group,profit,budget,guest_score,rooms\n2024,1.000,2.000,1,1000,8,3.000\n"
  expect read_results(text) == [figures("1.000", 1, peer_group: "2.000")]
}
