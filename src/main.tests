// These tests run the real main on a simulated machine.
import tasks
import server/scenarios { CommandResult, run_command, start_command }
import ./report { Report }
import ./samples { barn_json, late_garage_json }

const example_summary: [u8] = embed "../examples/late-garage.txt"
const barn_summary: [u8] = embed "../examples/barn.txt"
const readme: [u8] = embed "../README.md"

fn example_text() -> Str { late_garage_json.utf8() else panic("the example is text") }

fn with_tool(scene: fn()) {
  scenarios.run(main, autostart: false, files: [("in", example_text())], scene)
}

fn refusal(message: Str) -> CommandResult {
  CommandResult { exit_code: 1, stderr: "solar-roof: {message}\n" }
}

fn run_edited(from: Str, to: Str) -> CommandResult {
  run_command("", input: example_text().replace(from, to))
}

test "the example's summary" with scenarios {
  with_tool(() => { expect run_command("in").stdout.bytes == example_summary })
}

test "the summary of ended terms, a doubtful statement and lapsed credit" with scenarios {
  with_tool(() => {
    expect run_edited(`"split"`, `"end"`).stdout.contains("\n  They ended on 2026-05-17.\n")
    expect run_edited(`"credit_earned": 105`, `"credit_earned": 106`).stdout
      .contains("\n  2026-04-30        106.00        105.00\n")
    expect run_edited("2026-09-15", "2027-09-01").stdout
      .ends_with("\n  28.25 expired before it could be spent.\n")
    expect run_edited(`"watts": 800`, `"watts": 400`).stdout
      .contains("\nNo statement is rebilled.\n")
  })
}

test "a name can't put control characters on the terminal" with scenarios {
  with_tool(() => {
    printed = run_edited("garage", `gar\u001bage`)
    expect printed.exit_code == 0 and not printed.stdout.bytes.has(0x1b)
  })
}

test "the JSON is the library's report, from a file or standard input" with scenarios {
  with_tool(() => {
    printed = run_command("in --json")
    expect json.decode_strict<Report>(printed.stdout)
      == solar.assess(json.decode<Records>(late_garage_json))
    expect run_command("--json", input: example_text()) == printed
  })
}

test "the JSON has later unchecked days and unmetered days only if there are some" with scenarios {
  with_tool(() => {
    whole = run_command("in --json").stdout
    expect not whole.contains("later_unchecked_days") and not whole.contains("unmetered_from")

    input = example_text().replace("2026-09-15", "2026-10-03").replace("2026-08-20", "2026-09-01")
    printed = run_command("--json", input: input).stdout.words().list().join(" ")
    expect printed.contains(
      `"later_unchecked_days": { "first": "2026-08-01", "last": "2026-08-31" }`
    )
    expect printed.contains(`"unmetered_from": "2026-09-01"`)
  })
}

test "bad records are refused with the reason" with scenarios {
  with_tool(() => {
    expect run_edited("max_system_watts", "max_watts")
      == refusal(`"rules.expansion": line 10: the name at column 7 isn't allowed here`)
    expect run_edited(`"watts": 800`, `"watts": 0`)
      == refusal(`"changes[2].work.add.watts": must be at least 1`)
    expect run_edited(`"credit_used": 75`, `"credit_used": 76`)
      == refusal("\"statements[1]\": `credit_used` is more than `energy_charge`")
    expect run_edited(`"garage"`, `"porch"`)
      == refusal("in the change of 2026-05-17, two pieces of equipment are named porch")
    expect run_edited(`"from": "2026-08-01"`, `"from": "2026-07-31"`)
      == refusal("two meter totals cover 2026-07-31")
  })
}

test "each refusal says what's wrong, and where" with scenarios {
  refusals = [
    (
      `"2023-04-10", "reported"`,
      `"2018-04-30", "reported"`,
      "the change of 2018-04-30 is before the system was connected",
    ),
    (
      `5000}]`,
      `5000}, {"name": "south", "watts": 1}]`,
      "in the original system, two pieces of equipment are named south",
    ),
    (
      `5000}]`,
      `5000}, {"name": "farm", "watts": 999995001}]`,
      "in the original system, farm brings the size to over a gigawatt",
    ),
    (
      `"south", "removed`,
      `"north", "removed`,
      "in the change of 2025-02-03, nothing named north was there to repair",
    ),
    (
      `"removed_watts": 500`,
      `"removed_watts": 5001`,
      "in the change of 2025-02-03, the repair removes more watts than south had",
    ),
    (
      `"from": "2026-08-01"`,
      `"from": "2026-08-02"`,
      "the meter totals skip the day after 2026-07-31",
    ),
    ("2026-09-15", "2026-08-30", "the meter total to 2026-08-31 ends after today"),
    ("2026-09-15", "2018-04-30", "the system was connected after today"),
    ("2026-01-01", "2026-04-02", "no prices are in force on 2026-04-01"),
    (
      `"2026-05-31", "issued"`,
      `"2026-05-30", "issued"`,
      "the statement to 2026-05-30 has no meter total that ends that day",
    ),
    (`"2026-05-31", "issued"`, `"2026-04-30", "issued"`, "there are two statements to 2026-04-30"),
    (
      `"2026-07-31", "issued": "2026-08-05"`,
      `"2026-08-31", "issued": "2026-09-05"`,
      "the statement to 2026-07-31 is missing, though a later one is there",
    ),
    (
      `"amount": 20`,
      `"amount": 16.79`,
      "the statement to 2026-07-31 uses more credit than was banked",
    ),
    (
      `"amount": 20`,
      `"amount": 20, "earned": "2026-04-01"`,
      "the opening credit of 2026-04-01 isn't from before the meter totals",
    ),
    (
      `"credit_used": 75`,
      `"credit_used": 75, "new_rate_wh": 464001`,
      "the statement to 2026-05-31 credits more watt-hours than were exported",
    ),
    (
      `"credit_used": 75`,
      `"credit_used": 75, "credit_expires": "2026-05-30"`,
      "\"statements[1]\": `credit_expires` is before `to`",
    ),
    ("2026-06-05", "2026-05-30", "\"statements[1]\": `issued` is before `to`"),
    (
      `"credit_months": 12`,
      `"credit_months": 96000`,
      "the old terms or a credit would last past the year 9999",
    ),
  ]

  with_tool(
    () => for (from, to, message) in refusals { expect run_edited(from, to) == refusal(message) }
  )
}

test "a statement can be issued today, but no later" with scenarios {
  with_tool(() => {
    expect run_edited("2026-06-05", "2027-06-05")
      == refusal("the statement to 2026-05-31 was issued on 2027-06-05, which is after today")
    expect run_edited("2026-08-05", "2026-09-16")
      == refusal("the statement to 2026-07-31 was issued on 2026-09-16, which is after today")

    input = example_text().replace("2026-08-05", "2026-09-15")
    expect run_command("--json", input: input).stdout.contains("\n  \"owed\": 19.30,\n")
  })
}

fn run_with_credit(earned: Str, expires: Str) -> CommandResult {
  credit = `{"amount": 20, "earned": "` + earned + `", "expires": "` + expires + `"}`
  field = `"opening_credits": [` + credit + `], "changes"`
  run_command("", input: barn_json.replace(`"changes"`, field))
}

test "an opening credit can't be earned after today, or after it expires" with scenarios {
  with_tool(() => {
    expect run_with_credit("2030-01-01", "2029-01-01")
      == refusal("the opening credit of 2030-01-01 was earned after today")
    expect run_with_credit("2026-09-16", "2027-01-31")
      == refusal("the opening credit of 2026-09-16 was earned after today")
    expect run_with_credit("2026-09-15", "2027-01-31").stdout
      .contains("\nBanked credit on 2026-09-15: 20.00\n")

    expect run_with_credit("2026-03-31", "2026-03-30")
      == refusal("the opening credit of 2026-03-31 was earned after it expires, on 2026-03-30")
    expect run_with_credit("2026-03-31", "2026-03-31").stdout
      .contains("\n  20.00 expired before it could be spent.\n")
  })
}

test "of several faults, a change's is named first, then a statement's, then a credit's"
    with scenarios {
  bad_credit = example_text().replace(`"amount": 20`, `"amount": 20, "earned": "2026-09-16"`)
  bad_statement = bad_credit.replace("2026-06-05", "2027-06-05")
  bad_change = bad_statement.replace(`"garage"`, `"porch"`)
  with_tool(() => {
    expect run_command("", input: bad_credit)
      == refusal("the opening credit of 2026-09-16 isn't from before the meter totals")
    expect run_command("", input: bad_statement)
      == refusal("the statement to 2026-05-31 was issued on 2027-06-05, which is after today")
    expect run_command("", input: bad_change)
      == refusal("in the change of 2026-05-17, two pieces of equipment are named porch")
  })
}

fn run_with_tolerance(value: Str) -> CommandResult {
  run_edited(`"batteries"`, `"repair_tolerance_watts": ` + value + `, "batteries"`)
}

test "a tolerance is a whole number from 0 to 1,000" with scenarios {
  field = `"rules.expansion.repair_tolerance_watts"`
  with_tool(() => {
    for value in ["0", "1000"] { expect run_with_tolerance(value) == run_command("in") }
    for value in ["-1", "1001"] {
      expect run_with_tolerance(value) == refusal("{field}: must be 0 to 1000")
    }

    expect run_with_tolerance("2.5") == refusal("{field}: must be a whole number")
  })
}

test "a forecast's summary and JSON, and none unless it's asked for" with scenarios {
  with_tool(() => {
    expect run_command("", input: barn_json).stdout.bytes == barn_summary
    expect json.decode_strict<Report>(run_command("--json", input: barn_json).stdout)
      == solar.assess(json.decode<Records>(barn_json))
    expect not run_command("in --json").stdout.contains("forecast")
  })
}

test "the output that README.md quotes is the barn's" {
  text = readme.utf8() else panic("README.md is text")
  excerpts = text.split_text("```").filter_map(block => block.strip_prefix("text\n"))
  expect excerpts.size == 2 and excerpts.all(excerpt => barn_summary.contains(excerpt))
}

test "a forecast that can't be made is refused with the reason" with scenarios {
  entry = `{"wh_per_kw": 100000, "day_wh": 200000, "night_wh": 500000}`
  refusals = [
    ("240", "0", `"forecast.months": must be 1 to 600`),
    ("240", "601", `"forecast.months": must be 1 to 600`),
    ("[\n      {entry},", "[", `"forecast.typical_year": must have twelve entries`),
    ("{entry}\n", "{entry}, {entry}", `"forecast.typical_year": must have twelve entries`),
    ("100000", "-1", `"forecast.typical_year[0].wh_per_kw": must be 0 to 1000000000`),
    ("200000", "1000000001", `"forecast.typical_year[0].day_wh": must be 0 to 1000000000`),
    ("500000", "0.5", `"forecast.typical_year[0].night_wh": must be a whole number`),
    ("6000", "-1", `"changes[0].cost": must be 0 to 10000000000`),
    ("2026-01-01", "2026-10-02", "no prices are in force on 2026-10-01"),
    ("100000", "150000000", "the forecast's month to 2026-10-31 would export over a gigawatt-hour"),
    (
      `200000, "night_wh": 500000`,
      `500001, "night_wh": 1000000000`,
      "the forecast's month to 2026-10-31 would import over a gigawatt-hour",
    ),
    ("2026-09-15", "9980-01-01", "the forecast would run past the year 9999"),
  ]

  with_tool(
    () => for (from, to, message) in refusals {
      expect run_command("", input: barn_json.replace(from, to)) == refusal(message)
    }
  )
}

test "a wrong option exits with 2" with scenarios {
  with_tool(() => { expect run_command("in --xml").exit_code == 2 })
}

test "a missing file, and help" with scenarios {
  with_tool(() => {
    expect run_command("x")
      == CommandResult { exit_code: 2, stderr: "solar-roof: \"x\": no such file or folder\n" }
    expect run_command("--help").stdout.contains("usage")
  })
}

test "damaged input doesn't crash or hang the program" (position: u16, new_byte: u8?) {
  expect_no_crash(late_garage_json, position, new_byte)
}

test "nor does a damaged forecast" (position: u16, new_byte: u8?) {
  expect_no_crash(barn_json, position, new_byte)
}

// Changes one byte of the text, or cuts it off there.
fn expect_no_crash(text: [u8], position: u16, new_byte: u8?) {
  var input = copy text
  index = Int(position) % input.size
  if new_byte is some(byte) { input[index] = byte } else { input.truncate(index) }
  _ = tasks.isolated(limits: tasks.Limits { cpu: :total(1s), memory: 1 << 28 }, () => {
    records = json.decode_strict<Records>(input) catch _ { return 0 }
    report = solar.assess(records) catch _ { return 0 }
    summary.summarize(records, report).size
  })
}

test "a reader that goes away ends the tool with 141" with scenarios {
  with_tool(() => {
    process = start_command("in")
    process.close_output()
    expect process.wait_for_exit(1m) == 141
  })
}
