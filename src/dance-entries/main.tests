// Runs the real main on a simulated machine, with the files in example/. This file has the helpers
// and tests the options and the JSON. The other tests that run the command are by subject:
//
// - refusals.tests: input that's refused, and the words for it
// - wording.tests: what the report says of dates, routines and awards
// - bills.tests: who owes what
// - substitutes.tests: picking from standbys
import dance_entries { Change }
import server/scenarios { CommandResult, read_file, run_command, write_file }
import ../samples { date, joins, leaves, swaps }

pub const rules_file: Str = embed "../../example/rules.json"
pub const team_file: Str = embed "../../example/team.json"
pub const changes_file: Str = embed "../../example/changes.json"
pub const standbys_file: Str = embed "../../example/standbys.json"
pub const example_report: Str = embed "../../example/report.txt"
pub const example_date_line = "Submitted on 2027-01-20, after the deadline of 2027-01-15.\n\n"

pub fn with_example(scene: fn()) {
  scenarios.run(
    main,
    autostart: false,
    files: [("rules", rules_file), ("team", team_file), ("changes", changes_file)],
    scene,
  )
}

pub fn edit_file(file: Str, from: Str, to: Str) {
  original = read_file(file) else panic("the example has this file")
  expect original.contains(from)
  write_file(file, original.replace(from, to))
}

// Runs the example with one piece of one file replaced.
pub fn run_edited(file: Str, from: Str, to: Str) -> CommandResult {
  original = read_file(file) else panic("the example has this file")
  edit_file(file, from, to)
  outcome = run_command("rules team changes")
  write_file(file, original)
  outcome
}

// Replaces the example's changes.
pub fn write_changes(submitted: Str, changes: List<Change>) {
  write_file("changes", json.encode(Request { submitted: date(submitted), changes }))
}

pub fn set_leavers_pay(value: Str) {
  edit_file("changes", `"submitted"`, `"leavers_pay_change_fee": ` + value + `, "submitted"`)
}

// Puts the `entries` of a run with `--json` in the team, as a coach does before the next request.
pub fn keep_entries(outcome: CommandResult) {
  var team = json.decode<Team>(read_file("team") else panic("the example has this file"))
  team.entries = json.decode<Amendment>(outcome.stdout).entries
  write_file("team", json.encode(team))
}

// Lists standbys who can take any routine.
pub fn standbys_named(names: [Str]) -> Text { json.encode(names.map(dancer => Standby { dancer })) }

pub fn run_with(standbys: Str, options: Str = "") -> CommandResult {
  write_file("standbys", standbys)
  run_command("rules team changes --standbys standbys {options}")
}

pub fn refusal(message: Str) -> CommandResult {
  CommandResult { exit_code: 1, stderr: "dance-entries: {message}\n" }
}

pub fn substitutes_section(lines: [Str]) -> Text {
  "Substitutes\n" + lines.map(line => "  {line}\n").join("") + "\n"
}

// Returns the report with one more section, just below its date.
pub fn with_section(first_section: Str, report: Str) -> Text {
  (date_line, rest) = report.cut_text("\n\n")
  "{date_line}\n\n{first_section}{rest else panic("a report goes on below its date")}"
}

test "the example's report" with scenarios {
  with_example(() => {
    expect run_command("rules team changes") == CommandResult { stdout: example_report }
  })
}

test "the JSON output has the whole amendment" with scenarios {
  expected = dance_entries.amend(
    json.decode<Rules>(rules_file),
    json.decode<Team>(team_file),
    json.decode<Request>(changes_file),
  )
  with_example(() => {
    expect json.try_decode<Amendment>(run_command("rules team changes --json").stdout) == expected
  })
}

test "--json may be given twice" with scenarios {
  with_example(() => {
    once = run_command("rules team changes --json").stdout
    expect run_command("rules team changes --json --json") == CommandResult { stdout: once }
  })
}

test "a second list of standbys is refused as a wrong option" with scenarios {
  with_example(() => {
    write_file("nobody", "[]")
    outcome = run_with(standbys_file, each("--standbys nobody", "--standbys=nobody"))
    expect outcome.exit_code == 2 and outcome.stdout == ""
    expect outcome.stderr.contains("--standbys was given twice")
  })
}

// `write_changes` goes through the encoder, so this spells the changes as a coach would.
test "each kind of change is read as README.md spells it" with scenarios {
  with_example(() => {
    write_changes("2027-01-20", [
      leaves("Dev", "Wren"),
      leaves("Elin"),
      swaps("Mia", "Zoe", "Tides"),
      joins("Ava", "Tides"),
    ])
    expected = run_command("rules team changes").stdout
    write_file(
      "changes",
      """
        \{"submitted": "2027-01-20", "changes": [
          \{"type": "leave", "dancer": "Dev", "routine": "Wren"},
          \{"type": "leave", "dancer": "Elin"},
          \{"type": "swap", "dancer": "Mia", "substitute": "Zoe", "routine": "Tides"},
          \{"type": "join", "dancer": "Ava", "routine": "Tides"}
        ]}
        """,
    )
    expect run_command("rules team changes") == CommandResult { stdout: expected }
  })
}
