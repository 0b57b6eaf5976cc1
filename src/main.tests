// These tests run the real main on a simulated machine, on the files in example/.
import server/scenarios { CommandResult, read_file, run_command, start_command, write_file }

const example = embed "../example/"
const command = "plan.json original.csv restated.csv tenures.csv --on 2027-01-08"

fn with_example(scene: fn()) { scenarios.run(main, autostart: false, files: example, scene) }

// Expects the message from a run in which one file has a mistake.
fn expect_refusal(file: Str, right: Str, wrong: Str, message: Str) {
  text = read_file(file) else panic("the example has that file")
  write_file(file, text.replace(right, wrong))
  expect run_command(command) == CommandResult { exit_code: 1, stderr: "bonuses: {message}\n" }
  write_file(file, text)
}

fn edit_file(file: Str, before: Str, after: Str) {
  text = read_file(file) else panic("the example has that file")
  expect text.contains(before)
  write_file(file, text.replace(before, after))
}

test "every manager gets a statement, in order of name" with scenarios {
  with_example(() => {
    ran = run_command(command)
    expect ran.exit_code == 0 and ran.stderr == ""
    expect ran.stdout.lines().filter(line => not line.starts_with(" ")) == [
      "Amir Shah: down 12,000.00, from 14,400.00 to 2,400.00",
      "",
      "Ben Okafor: up 2,692.60, from 8,970.40 to 11,663.00",
      "",
      "Chloe Park (protected): up 2,000.00, from 19,000.00 to 21,000.00",
      "",
      "Dana Ruiz: up 907.40, from 12,396.72 to 13,304.12",
    ]
  })
}

test "one manager's statement can be printed alone" with scenarios {
  with_example(() => {
    alone = run_command("{command} --manager 'Amir Shah'").stdout
    expect run_command(command).stdout.starts_with("{alone}\nBen Okafor")
    expect alone.contains("-1,440.00  in cash to repay")
    expect alone.contains("Not counted: 2026.")
    expect run_command("{command} --manager Amir")
      == CommandResult { exit_code: 1, stderr: "bonuses: Amir has no award in these results\n" }
  })
}

const readme: Str = embed "../README.md"

test "each command in README.md prints just what the block after it shows" with scenarios {
  with_example(() => {
    examples = readme.split_text("../tmp/main ").list()[1..]
    expect examples.size == 2
    for rest in examples {
      [arguments, _, shown, ..] = rest.split_text("```").list() else panic("it has its output")
      printed = run_command(arguments.replace("\\\n", "").trim())
      expect printed == CommandResult { exit_code: 0, stdout: shown.trim_prefix("text\n") }
    }
  })
}

test "a mistake in the plan is refused" with scenarios {
  with_example(() => {
    expect_refusal(
      "plan.json",
      "hurdles",
      "hurdels",
      `plan.json: "terms": line 4: hurdels isn't allowed here. Did you mean hurdles?`,
    )
    expect_refusal("plan.json", ": 60", ": 50", `plan.json: "schedule": must add up to 100 percent`)
    expect_refusal("plan.json", "Chloe", "Cloe", "the plan protects Cloe Park, who has no tenure")
  })
}

fn give_notice(days: Str) {
  edit_file("plan.json", `"protected"`, `"notice_days": ` + days + `, "protected"`)
}

test "notice has to be a whole number of days, from 0 to 365" with scenarios {
  with_example(() => {
    give_notice(each("-1", "366", "1.5", "null", `"60"`, "99999999999999999999"))
    ran = run_command(command)
    expect ran.exit_code == 1 and ran.stdout == ""
    expect ran.stderr.starts_with(`bonuses: plan.json: "notice_days": `)
  })
}

// The end of Chloe's statement, 58 days before a pay day, if her award falls by 1,000.
fn chloes_settlement() -> Text {
  text = read_file("original.csv") else panic("the example has that file")
  write_file("restated.csv", text.replace("410000,9.1", "410000,8.5"))
  printed = run_command("{files} --on 2027-02-01 --manager 'Chloe Park'").stdout
  printed.cut_text("\n  Settlement\n").1 else panic("her award changed")
}

test "a statement shows the cuts where they finally fall, and what was spared" with scenarios {
  with_example(() => {
    give_notice(each("59", "60"))
    expect chloes_settlement() == """
          Unpaid portion  due              was  added       cut       now
          2024 at York    2027-03-31  1,600.00   0.00      0.00  1,600.00
          2025 at York    2027-03-31  2,200.00   0.00      0.00  2,200.00
          2025 at York    2028-03-31  2,200.00   0.00  1,000.00  1,200.00
          -1,000.00  in unpaid portions
          Spared for short notice: 1,000.00, taken from later portions instead.

      """
  })
}

test "a statement doesn't mention notice if nothing was spared" with scenarios {
  with_example(() => {
    days = each("58", "0", "")
    if days != "" { give_notice(days) }
    expect chloes_settlement() == """
          Unpaid portion  due              was  added       cut       now
          2024 at York    2027-03-31  1,600.00   0.00      0.00  1,600.00
          2025 at York    2027-03-31  2,200.00   0.00  1,000.00  1,200.00
          2025 at York    2028-03-31  2,200.00   0.00      0.00  2,200.00
          -1,000.00  in unpaid portions

      """
  })
}

test "a mistake in the results or the tenures is refused" with scenarios {
  with_example(() => {
    expect_refusal(
      "original.csv",
      ",500000",
      ",0",
      "original.csv: budget: must be more than 0 and at most 1000000000000, on line 2",
    )
    expect_refusal(
      "restated.csv",
      "2025,York",
      "2024,York",
      "the restated results have York twice for 2024",
    )
    expect_refusal(
      "tenures.csv",
      "2020-01-06",
      "2026-01-06",
      "tenures.csv: a tenure can't end before it starts, on line 4",
    )
    expect_refusal(
      "tenures.csv",
      "2025-07-01",
      "2025-06-30",
      "Derby has two tenures that both include 2025-06-30",
    )
  })
}

test "a point between the thousands isn't read as a decimal point" with scenarios {
  with_example(() => {
    (file, right, wrong, column) = each(
      ("restated.csv", "city,410000", "city,560.000", "profit"),
      ("original.csv", ",500000", ",500.000", "budget"),
      ("restated.csv", ",8.2", ",8.200", "guest_score"),
      ("tenures.csv", ",12000", ",12.000", "target_bonus"),
    )
    message = "{file}: {column}: must be a number with at most 2 decimal places, on line 2"
    expect_refusal(file, right, wrong, message)
  })
}

test "a number may end in zeros, up to two decimal places" with scenarios {
  with_example(() => {
    before = run_command(command)
    edit_file("original.csv", "560000,500000,8.2", "560000.00,500000,8.20")
    expect run_command(command) == before
  })
}

test "a refusal shows where two names that look the same differ" with scenarios {
  with_example(() => {
    (wrong, shown) = each(("Dana\u{a0}Ruiz", "Dana<U+00A0>Ruiz"), ("Dana  Ruiz", "Dana  Ruiz"))
    expect_refusal(
      "tenures.csv",
      "Dana Ruiz,Derby",
      "{wrong},Derby",
      "two names look the same but are spelled differently: 'Dana Ruiz' and '{shown}'",
    )
  })
}

const capitals_message = "a name is spelled in two ways, with different capitals"

test "a slip in capitals doesn't make a new peer group" with scenarios {
  with_example(() => {
    message = "{capitals_message}: 'city' and 'City'"
    expect_refusal("restated.csv", "2024,Derby,city", "2024,Derby,City", message)
  })
}

test "a renamed peer group is refused, and a change of capitals is still called that"
    with scenarios {
  with_example(() => {
    message =
      "a hotel moves from the peer group 'city' to 'urban' for 2024, and none stays in either."
        + " If the group was renamed, use one name in all the files"
    expect_refusal("restated.csv", "city", "urban", message)
    expect_refusal("restated.csv", "city", "City", "{capitals_message}: 'city' and 'City'")
  })
}

test "a slip in capitals doesn't make a new manager" with scenarios {
  with_example(() => {
    expect_refusal(
      "tenures.csv",
      "2021-05-01,,12000",
      "2021-05-01,2024-12-31,12000\namir shah,Leeds,2025-01-01,,12000",
      "{capitals_message}: 'Amir Shah' and 'amir shah'",
    )
  })
}

test "capitals with two spaces are refused, but a missing accent is a new name" with scenarios {
  with_example(() => {
    edit_file("tenures.csv", "Dana Ruiz,Corby", "Zoë Ruiz,Corby")
    message = "{capitals_message}: 'Zoë Ruiz' and 'ZOË  RUIZ'"
    expect_refusal("tenures.csv", "Dana Ruiz", "ZOË  RUIZ", message)

    edit_file("tenures.csv", "Dana Ruiz", "Zoe Ruiz")
    printed = run_command(command).stdout
    expect printed.contains("\nZoë Ruiz: ") and printed.contains("\nZoe Ruiz: ")
  })
}

test "a peer group may have a hotel's name in other capitals" with scenarios {
  with_example(() => {
    before = run_command(command)
    for file in ["original.csv", "restated.csv"] { edit_file(file, "roadside", "corby") }
    expect run_command(command) == before
  })
}

test "a missing file or date exits with 2" with scenarios {
  with_example(() => {
    expect run_command(command.replace("plan.json", "absent"))
      == CommandResult { exit_code: 2, stderr: "bonuses: absent: no such file or folder\n" }
    expect run_command(command.replace("--on 2027-01-08", "")).exit_code == 2
  })
}

test "a refusal says which year is at fault" with scenarios {
  with_example(() => {
    (today, message) = each(
      ("2025-12-31", "the results have 2025, which isn't over on 2025-12-31"),
      ("2027-04-01", "the results don't have 2026, whose bonuses are still being paid"),
    )
    expect run_command(command.replace("2027-01-08", today))
      == CommandResult { exit_code: 1, stderr: "bonuses: {message}\n" }
    expect_refusal(
      "plan.json",
      ": 27",
      ": 99999",
      "part of the bonus for 2026 would be due after the year 9999",
    )
  })
}

test "results from before the plan's first year are refused" with scenarios {
  with_example(() => {
    message = "the results have 2024, which is before the plan's first year"
    expect_refusal("plan.json", `"first_year": 2024`, `"first_year": 2025`, message)
  })
}

const files = "plan.json original.csv restated.csv tenures.csv"
const first = "--earlier restated.csv --earlier-on 2027-01-08"

test "earlier files and their days are paired in order" with scenarios {
  with_example(() => {
    earlier = each(
      "--earlier original.csv --earlier-on 2027-02-01 {first}",
      "--earlier restated.csv --earlier original.csv --earlier-on 2027-01-08"
        + " --earlier-on 2027-02-01",
    )
    ran = run_command("{files} --on 2027-03-01 {earlier} --manager 'Amir Shah'")
    expect ran.exit_code == 0
      and ran.stdout.lines()[..2] == [
        "Amir Shah: down 12,000.00, from 14,400.00 to 2,400.00",
        "  Since the restatement of 2027-02-01",
      ]
    expect ran.stdout.contains("-2,400.00  in cash to repay")
  })
}

test "a rerun that names the first restatement settles nothing" with scenarios {
  with_example(() => {
    ran = run_command("{files} --on 2027-02-01 {first}")
    expect ran.stdout.count(": unchanged at") == 13 and not ran.stdout.contains("Settlement")
  })
}

test "an earlier restatement that's refused is named by its day" with scenarios {
  with_example(() => {
    text = read_file("restated.csv") else panic("the example has that file")
    write_file("short.csv", text.lines().filter(line => not line.starts_with("2025")).join("\n"))
    write_file("slip.csv", text.replace("2024,Derby,city", "2024,Derby,City"))
    refused = "the restatement of 2027-01-08 would have been refused"
    (options, message) = each(
      (
        "--on 2027-01-08 {first}",
        "the earlier restatement of 2027-01-08 isn't before the one of 2027-01-08",
      ),
      ("--on 2027-02-01 {first} {first}", "two earlier restatements are both on 2027-01-08"),
      (
        "--on 2027-02-01 --earlier short.csv --earlier-on 2027-01-08",
        "{refused}: the results don't have 2025, whose bonuses are still being paid",
      ),
      (
        "--on 2027-02-01 --earlier slip.csv --earlier-on 2027-01-08",
        "{refused}: {capitals_message}: 'city' and 'City'",
      ),
    )
    expect run_command("{files} {options}")
      == CommandResult { exit_code: 1, stderr: "bonuses: {message}\n" }
  })
}

test "an earlier file with no day, or a day with no file, exits with 2" with scenarios {
  with_example(() => {
    unpaired =
      each("--earlier restated.csv", "--earlier-on 2027-01-02", "{first} --earlier original.csv")
    ran = run_command("{files} --on 2027-02-01 {unpaired}")
    expect ran.exit_code == 2 and ran.stdout == ""
    expect ran.stderr.contains("each --earlier needs one --earlier-on")
  })
}

test "a reader that closes the pipe isn't told that all went well" with scenarios {
  with_example(() => {
    running = start_command(command, has_piped_output: true)
    running.close_output()
    expect running.wait_for_exit(10s) == 141
  })
}

test "one damaged byte gives statements or a refusal, and never a crash" (
  file: u8,
  position: u16,
  new_byte: u8,
) with scenarios {
  (name, contents) = example[Int(file) % example.size]
  var damaged = copy contents
  damaged[Int(position) % damaged.size] = new_byte % 128
  with_example(() => {
    write_file(name, damaged)
    ran = run_command(command)
    expect ran.exit_code == if ran.stdout.is_empty() { 1 } else { 0 }
  })
}
