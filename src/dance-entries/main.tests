// These tests run the real main on a simulated machine, with the files in example/.
import dance_entries { Change, Deadline }
import time { Date }
import server/scenarios { CommandResult, read_file, run_command, write_file }
import ../samples { date, joins, leaves, swaps }

const rules_file: Str = embed "../../example/rules.json"
const team_file: Str = embed "../../example/team.json"
const changes_file: Str = embed "../../example/changes.json"
const example_report: Str = embed "../../example/report.txt"
const example_date_line = "Submitted on 2027-01-20, after the deadline of 2027-01-15.\n\n"

fn with_example(scene: fn()) {
  scenarios.run(
    main,
    autostart: false,
    files: [("rules", rules_file), ("team", team_file), ("changes", changes_file)],
    scene,
  )
}

// Runs the example with one piece of one file replaced.
fn run_edited(file: Str, from: Str, to: Str) -> CommandResult {
  original = read_file(file) else panic("the example has this file")
  edit_file(file, from, to)
  outcome = run_command("rules team changes")
  write_file(file, original)
  outcome
}

// Replaces the example's changes.
fn write_changes(submitted: Str, changes: List<Change>) {
  write_file("changes", json.encode(Request { submitted: date(submitted), changes }))
}

fn refusal(message: Str) -> CommandResult {
  CommandResult { exit_code: 1, stderr: "dance-entries: {message}\n" }
}

test "the example's report" with scenarios {
  with_example(() => {
    expect run_command("rules team changes") == CommandResult { stdout: example_report }
  })
}

test "the JSON output has the whole amendment" with scenarios {
  expected = dance_entries.amend(
    json.decode<Rules>(rules_file),
    json.decode<Team>(team_file),
    json.decode<Request>(changes_file),
  )
  with_example(() => {
    expect json.try_decode<Amendment>(run_command("rules team changes --json").stdout) == expected
  })
}

test "bad input is refused, with what's wrong" with scenarios {
  with_example(() => {
    expect run_edited("rules", `"min": 12`, `"min": 11`)
      == refusal("the divisions Junior and Teen overlap")
    expect run_edited("rules", `"min": 12`, `"min": 15`)
      == refusal(`in the rules: "divisions.Teen.ages": min is above max`)
    expect run_edited("team", `["Dev"]`, `["Deb"]`)
      == refusal("Wren lists Deb, who isn't on the team")
    expect run_edited("changes", "Zoe", "Bea") == refusal("change 1: Bea is already in Tides")
    expect run_edited("changes", `"routine"`, `"routines"`).exit_code == 1
    expect run_edited("team", "2016-02-29", "2015-02-29").exit_code == 1
    expect run_edited("team", "300", "-300").exit_code == 1
    expect run_edited("team", "300", "300.001").exit_code == 1
  })
}

test "a mistake in the rules or the team is named" with scenarios {
  with_example(() => {
    expect run_edited("rules", `"min": 6`, `"min": 5`)
      == refusal("the sizes Small Group and Large Group overlap")
    expect run_edited("rules", `["Large Group"]`, `["Line"]`)
      == refusal("the award Top Large Group names Line, which isn't a size")
    expect run_edited("rules", `["Teen"]`, `["Mini"]`)
      == refusal("the award Teen Team Cup names Mini, which isn't a division")
    expect run_edited("rules", "55", "92233720368547758")
      == refusal("the amounts are too large to add up")
    expect run_edited("team", "2016-05-14", "2027-01-02")
      == refusal("Ava was born after 2027-01-01, when ages are taken")
    expect run_edited("team", "Neon", "Echo") == refusal("two entries are called Echo")
    expect run_edited("team", `["Dev"]`, "[]") == refusal("Wren has no dancers")
    expect run_edited("team", `["Dev"]`, `["Dev", "Dev"]`) == refusal("Wren lists Dev twice")
  })
}

fn expect_refusal_naming(outcome: CommandResult, name: Str, field: Str) {
  expect outcome.exit_code == 1 and outcome.stdout == ""
  expect outcome.stderr.contains(name) and outcome.stderr.contains(field)
}

test "a refusal says whose details are wrong, even in a file of one line" with scenarios {
  with_example(() => {
    if each(false, true) {
      write_file("rules", rules_file.replace("\n", ""))
      write_file("team", team_file.replace("\n", ""))
    }

    expect_refusal_naming(run_edited("team", "2015-03-21", "2015-02-30"), "Cleo", "born")
    expect_refusal_naming(run_edited("rules", "55", "-5"), "Small Group", "per_dancer")
    expect_refusal_naming(run_edited("rules", `"min": 12`, `"min": 15`), "Teen", "ages")
    misspelled = run_edited("rules", "min_dancers", "min_dancer")
    expect_refusal_naming(misspelled, "Teen Team Cup", "min_dancer")
  })
}

// Where each kind of name is in the example, and the fields of its details.
table Named | file: Str | group: Str  | sample: Str     | fields: Str {
  dancer    | "team"    | "dancers"   | "Cleo"          | "family born"
  size      | "rules"   | "sizes"     | "Solo"          | "dancers fee max_entries_per_dancer"
  division  | "rules"   | "divisions" | "Teen"          | "ages max_entries"
  award     | "rules"   | "awards"    | "Teen Team Cup" | "divisions min_dancers min_routines"
}

type Slip = wrong_type | unknown_field | repeated_field
type Letter = Int where 0 <= it <= 9
type Letters = List<Letter> where it.size <= 8

const letters: List<Text> = ["a", "B", " ", ".", "/", "'", "\"", "\\", "ë", "李"]

// Some programs write every character that isn't ASCII as an escape.
fn json_name(name: Str, is_escaped: Bool) -> Text {
  quoted = json.quote(name)
  if is_escaped { quoted.replace("ë", `\u00eb`).replace("李", `\u674e`) } else { quoted }
}

test "any mistake in anyone's details is refused with their name and the field" (
  named: Named,
  spelling: Letters,
  is_escaped: Bool,
  slip: Slip,
) with scenarios {
  name = spelling.map(letter => letters[letter]).join("")
  with_example(() => {
    details = json.parse(if named is :dancer { team_file } else { rules_file })
    for field in named.fields.words() {
      value = details.at(named.group).at(named.sample).at(field).json()
      (wrong_field, members) = match slip {
        :wrong_type => ("{field}", "\"{field}\": true")
        :unknown_field => ("{field}_", "\"{field}_\": {value}")
        :repeated_field => ("{field}", "\"{field}\": {value}, \"{field}\": {value}")
      }

      sample = "\"{named.sample}\": \{"
      mistaken = "{json_name(name, is_escaped)}: \{{members}}, "
      outcome = run_edited(named.file, sample, mistaken + sample)
      expect_refusal_naming(outcome, "{named.group}.{name}.", ".{wrong_field}")
    }
  })
}

test "an award with an empty list is refused" with scenarios {
  with_example(() => {
    expect run_edited("rules", `["Teen"]`, `["Teen"], "sizes": []`)
      == refusal("the award Teen Team Cup has an empty list of sizes; leave it out to allow any")
    expect run_edited("rules", `["Large Group"]`, `["Large Group"], "divisions": []`) == refusal(
      "the award Top Large Group has an empty list of divisions; leave it out to allow any"
    )
  })
}

test "of the dancers with a blank family, the first is named" with scenarios {
  with_example(() => {
    write_file("team", team_file.replace("Silva", ""))
    expect run_edited("team", `"Mia": {"family": "Lee"`, `"Mia": {"family": ""`)
      == refusal("Mia has no family name")
  })
}

test "a blank family is refused, even for a dancer who is in no routine" with scenarios {
  with_example(() => {
    write_changes("2027-01-20", [])
    uma = `"Uma": {"family": " \t", "born": "2014-05-05"}`
    expect run_edited("team", `"Zoe": {`, uma + `, "Zoe": {`) == refusal("Uma has no family name")
  })
}

test "a family name that begins or ends with white space is refused" with scenarios {
  with_example(() => {
    expect run_edited("team", "Silva", each("Lee ", "\u{a0}Lee"))
      == refusal("Zoe's family name begins or ends with white space")
    expect run_edited("team", "Silva", "De Silva").stdout.contains("\n  De Silva owes 78.33\n")
  })
}

test "a mistake in a change is named" with scenarios {
  with_example(() => {
    expect run_edited("changes", "Zoe", "Zed") == refusal("change 1: Zed isn't on the team")
    expect run_edited("changes", "Tides", "Lark")
      == refusal("change 1: there's no entry called Lark")
    expect run_edited("changes", "Tides", "Wren") == refusal("change 1: Mia isn't in Wren")
    expect run_edited("changes", `"Tides"`, "null") == refusal("change 2: Mia isn't in any routine")
  })
}

test "families whose names differ only in case have their own bills" with scenarios {
  with_example(() => {
    printed = run_edited("team", `"Mia": {"family": "Lee"`, `"Mia": {"family": "lee"`).stdout
    expect printed.contains("\n  Lee owes 7.00\n")
    expect printed.contains("\n  lee gets back 150.00\n")
    expect printed.ends_with("\nThe team gets back 67.50.\n")
  })
}

test "a title can't send control characters to the terminal" with scenarios {
  with_example(() => {
    outcome = run_edited("team", "Storm", `\u001b[2J`)
    expect outcome.exit_code == 0 and not outcome.stdout.has(27)
  })
}

test "the report says why a routine is withdrawn" with scenarios {
  with_example(() => {
    expect run_edited("rules", `"max": 5`, `"max": 4`).stdout
      .contains("Storm: no size category takes 5 dancers\n")
    expect run_edited("rules", `"max": 11`, `"max": 10`).stdout
      .contains("Storm: no division takes an average age of 11\n")
    expect run_edited("rules", `"max_entries": 5`, `"max_entries": 2`).stdout
      .contains("Wren: the team would be over the limit of 2 entries in Teen\n")
    expect run_edited("rules", `_dancer": 4`, `_dancer": 2`).stdout
      .contains("Neon: Bea would be over the limit of 2 entries\n")
  })
}

test "the report's lines that the example doesn't show" with scenarios {
  with_example(() => {
    expect run_edited("changes", `"Mia"}`, `"Dev"}`).stdout.contains("Wren: no dancers are left\n")
    expect run_edited("rules", `"min": 6`, `"min": 7`).stdout
      .contains("didn't qualify as paid for: no size category takes 6 dancers\n")
    expect run_edited("rules", `"sizes": ["Large Group"]`, `"min_dancers": 6`).stdout
      .contains("Storm, for Top Large Group: it has fewer than 6 dancers\n")
    expect run_edited("changes", "Zoe", "Ava").stdout.contains("Silva owes nothing\n")
  })
}

test "a withdrawn routine's lost award is reported" with scenarios {
  with_example(() => {
    write_changes("2027-01-20", [leaves("Dev", "Wren")])
    printed =
      run_edited("rules", `"awards": {`, `"awards": {"Top Solo": {"sizes": ["Solo"]},`).stdout
    expect printed.contains("\nNo longer eligible\n  Wren, for Top Solo: it's withdrawn\n\n")
    expect printed.contains("\n  Rao gets back 62.50\n")
    expect printed.ends_with("\nThe team gets back 62.50.\n")
  })
}

test "a debt of less than 1.00 is shown" with scenarios {
  with_example(() => {
    write_changes("2027-01-20", [swaps("Mia", "Zoe", "Tides")])
    printed = run_edited("rules", `"change_fee": 10`, `"change_fee": 2`).stdout
    expect printed.contains("\n  Okafor owes 0.67\n    Bea owes 0.67 for Tides\n")
    expect printed.contains("\n  Novak owes 0.67\n    Cleo owes 0.67 for Tides\n")
    expect printed.contains("\n  Lee gets back 75.00\n")
    expect printed.contains("\n  Silva owes 75.66\n")
    expect printed.ends_with("\nThe team owes 2.00.\n")
  })
}

test "a refund of one cent is shown" with scenarios {
  with_example(() => {
    write_changes("2027-01-15", [swaps("Mia", "Zoe", "Tides")])
    printed = run_edited("team", "225", "225.03").stdout
    expect printed.contains("\n  Okafor gets back 0.01\n    Bea gets back 0.01 for Tides\n")
    expect printed.contains("\n  Novak gets back 0.01\n    Cleo gets back 0.01 for Tides\n")
    expect printed.contains("\n  Lee gets back 75.01\n")
    expect printed.contains("\n  Silva owes 75.00\n")
    expect printed.ends_with("\nThe team gets back 0.03.\n")
  })
}

test "a substitute after the deadline is refused" with scenarios {
  with_example(() => {
    expect run_edited("changes", "2027-01-20", "2027-02-16")
      == refusal("Zoe can't join Tides, as the deadline for substitutes has passed")
  })
}

// The other tests have their changes encoded for them, so this one spells them as a coach would.
test "each kind of change is read as README.md spells it" with scenarios {
  with_example(() => {
    write_changes("2027-01-20", [
      leaves("Dev", "Wren"),
      leaves("Elin"),
      swaps("Mia", "Zoe", "Tides"),
      joins("Ava", "Tides"),
    ])
    expected = run_command("rules team changes").stdout
    write_file(
      "changes",
      """
        \{"submitted": "2027-01-20", "changes": [
          \{"type": "leave", "dancer": "Dev", "routine": "Wren"},
          \{"type": "leave", "dancer": "Elin"},
          \{"type": "swap", "dancer": "Mia", "substitute": "Zoe", "routine": "Tides"},
          \{"type": "join", "dancer": "Ava", "routine": "Tides"}
        ]}
        """,
    )
    expect run_command("rules team changes") == CommandResult { stdout: expected }
  })
}

test "a join can grow a cast beyond what was paid for" with scenarios {
  with_example(() => {
    write_changes("2027-01-20", [joins("Ava", "Tides")])
    printed = run_command("rules team changes").stdout
    expect printed.starts_with(example_date_line + "Amended\n  Tides: Teen Small Group, age 12\n")
    expect printed.contains("\n    in: Ava\n    cast: Bea, Cleo, Mia, Ava\n")
    expect printed.contains("\n  Tides     220.00       2.50       10.00  225.00        7.50\n")
    expect printed.ends_with("\nThe team owes 7.50.\n")
  })
}

test "a join is refused as a swap's substitute is, and needs a routine" with scenarios {
  with_example(() => {
    write_changes("2027-01-20", [joins("Ava", "Tides")])
    expect run_edited("changes", "2027-01-20", "2027-02-16")
      == refusal("Ava can't join Tides, as the deadline for substitutes has passed")
    expect run_edited("changes", "Ava", "Bea") == refusal("change 1: Bea is already in Tides")
    expect run_edited("changes", `,"routine":"Tides"`, "").exit_code == 1
  })
}

fn edit_file(file: Str, from: Str, to: Str) {
  original = read_file(file) else panic("the example has this file")
  expect original.contains(from)
  write_file(file, original.replace(from, to))
}

fn add_uma() {
  edit_file("team", `"Zoe": {`, `"Uma": {"family": "Diaz", "born": "2010-09-01"}, "Zoe": {`)
}

fn add_lark() {
  edit_file("team", "125}", `125}, {"title": "Lark", "cast": ["Zoe"], "paid": 125}`)
}

// Lists standbys who can take any routine.
fn standbys_named(names: [Str]) -> Text { json.encode(names.map(dancer => Standby { dancer })) }

fn run_with(standbys: Str, options: Str = "") -> CommandResult {
  write_file("standbys", standbys)
  run_command("rules team changes --standbys standbys {options}")
}

fn substitutes_section(lines: [Str]) -> Text {
  "Substitutes\n" + lines.map(line => "  {line}\n").join("") + "\n"
}

// Returns the report with one more section, just below its date.
fn with_section(first_section: Str, report: Str) -> Text {
  (date_line, rest) = report.cut_text("\n\n")
  "{date_line}\n\n{first_section}{rest else panic("a report goes on below its date")}"
}

test "a standby whom the changes take out is passed over" with scenarios {
  with_example(() => {
    printed = run_with(standbys_named(["Mia", "Zoe"])).stdout
    expect printed.starts_with(
      example_date_line
        + substitutes_section(["Storm: Zoe joins", "Echo: Zoe joins"])
        + "Amended\n  Storm: Junior Large Group, age 11\n"
    )
    expect printed.contains("""

      No longer eligible
        Storm, for Teen Team Cup: it's now in Junior
        Neon, for Teen Team Cup: the team has fewer than 2 routines that count

      Organizer's charges
      """)
    expect printed.contains("\n  Lee gets back 198.33\n")
    expect printed.contains("\n  Silva owes 209.99\n")
    expect printed.ends_with("\nThe team owes 30.00.\n")
  })
}

test "the picks keep the awards, and their request gives the same report" with scenarios {
  with_example(() => {
    add_uma()
    standbys = standbys_named(["Zoe", "Uma"])
    first_section = substitutes_section(["Storm: Uma joins", "Echo: Zoe joins"])
    printed = run_with(standbys).stdout
    expect printed.starts_with(
      example_date_line + first_section + "Amended\n  Storm: Teen Large Group, age 12\n"
    )
    expect not printed.contains("No longer eligible")
    expect printed.contains("\n  Diaz owes 51.66\n") and printed.contains("\n  Silva owes 158.33\n")
    expect printed.ends_with("\nThe team owes 30.00.\n")

    json_output = run_with(standbys, "--json").stdout
    result = json.parse(json_output)
    expect json.encode(result.at("substitutes").decode<Map<Text, List<Text>>>())
      == `{"Storm":["Uma"],"Echo":["Zoe"]}`
    var request = json.decode<Request>(changes_file)
    request.changes += [joins("Uma", "Storm"), joins("Zoe", "Echo")]
    expect result.at("request").decode<Request>() == request

    write_file("changes", result.at("request").json())
    expect with_section(first_section, run_command("rules team changes").stdout) == printed
    expect json.decode_strict<Amendment>(run_command("rules team changes --json").stdout)
      == json.decode<Amendment>(json_output)
  })
}

test "an earlier routine can use up a standby" with scenarios {
  with_example(() => {
    add_lark()
    printed = run_with(standbys_named(["Zoe"])).stdout
    expect printed.starts_with(
      example_date_line
        + substitutes_section(["Storm: Zoe joins", "Echo: no standby helps"])
        + "Withdrawn\n  Echo: "
    )
    expect printed.contains("    cast: Dev\n\nAmended\n")
    expect printed.contains("\n  Tides: Teen Duet/Trio, age 12\n")
    expect printed.ends_with("\nThe team gets back 55.00.\n")
    expect run_with(standbys_named(["Zoe"]), "--json").stdout.contains(`"Echo": []`)
  })
}

test "a standby only takes the routines that they're listed for" with scenarios {
  with_example(() => {
    add_lark()
    printed = run_with(`[{"dancer": "Zoe", "routines": ["Echo"]}]`).stdout
    expect printed.starts_with(
      example_date_line
        + substitutes_section(["Storm: no standby helps", "Echo: Zoe joins"])
        + "Amended\n  Storm: Junior Small Group, age 11\n"
    )
    expect printed.ends_with("\nThe team owes 17.50.\n")
  })
}

test "two standbys join one routine, and another needs nobody" with scenarios {
  with_example(() => {
    add_uma()
    write_changes("2027-01-20", [
      leaves("Mia", "Storm"),
      leaves("Ava"),
      leaves("Dev", "Wren"),
      leaves("Bea", "Tides"),
    ])
    printed = run_with(standbys_named(["Uma", "Elin", "Zoe"])).stdout
    expect printed.starts_with(
      example_date_line
        + substitutes_section(["Storm: Uma and Zoe join", "Tides: needs nobody"])
        + "Withdrawn\n  Wren: "
    )
    expect printed.contains("\nAmended\n  Storm: Teen Large Group, age 12\n")
    expect printed.contains("\n    cast: Bea, Cleo, Dev, Elin, Uma, Zoe\n")
    expect not printed.contains("No longer eligible")
    expect printed.ends_with("\nThe team gets back 80.00.\n")
  })
}

test "after the deadline nobody is picked, and that's no refusal" with scenarios {
  with_example(() => {
    write_changes("2027-02-16", [leaves("Mia")])
    first_section = substitutes_section([
      "Storm: too late for substitutes",
      "Echo: too late for substitutes",
      "Tides: too late for substitutes",
    ])
    rest = run_command("rules team changes").stdout
    expect run_with(standbys_named(["Zoe"]))
      == CommandResult { stdout: with_section(first_section, rest) }
    expect rest.ends_with("\nThe team owes 20.00.\n")
  })
}

test "an empty list of standbys helps nobody" with scenarios {
  with_example(() => {
    first_section = substitutes_section(["Storm: no standby helps", "Echo: no standby helps"])
    expect run_with("[]").stdout == with_section(first_section, example_report)
  })
}

test "if no routine is short, there's no section on substitutes" with scenarios {
  with_example(() => {
    write_changes("2027-01-20", [swaps("Mia", "Zoe", "Tides")])
    expect run_with(standbys_named(["Ava"])) == run_command("rules team changes")
    expect run_with(standbys_named(["Ava"]), "--json").stdout.contains(`"substitutes": {}`)
  })
}

test "bad standbys are refused" with scenarios {
  with_example(() => {
    expect run_with(standbys_named(["Zoe", "Zoe"])) == refusal("standby 2: Zoe is listed twice")
    expect run_with(`[{"dancer": "Zoe", "routine": "Echo"}]`).exit_code == 1
    expect run_command("rules team changes --standbys missing").exit_code == 2

    write_changes("2027-02-16", [])
    expect run_with(standbys_named(["Uma"])) == refusal("standby 1: Uma isn't on the team")
  })
}

test "a second list of standbys is refused as a wrong option" with scenarios {
  with_example(() => {
    write_file("nobody", "[]")
    outcome = run_with(standbys_file, each("--standbys nobody", "--standbys=nobody"))
    expect outcome.exit_code == 2 and outcome.stdout == ""
    expect outcome.stderr.contains("--standbys was given twice")
  })
}

fn set_leavers_pay(value: Str) {
  edit_file("changes", `"submitted"`, `"leavers_pay_change_fee": ` + value + `, "submitted"`)
}

// Returns the report from its section "Families" on.
fn bills_in(report: Str) -> Text {
  (_, bills) = report.cut_text("\nFamilies\n")
  bills else panic("a report has the families")
}

test "the leaver can pay the change fees" with scenarios {
  with_example(() => {
    set_leavers_pay("true")
    expect run_command("rules team changes").stdout
      == example_report.trim_suffix(bills_in(example_report)) + """
          Lee gets back 125.00
            Ava owes 5.00 for Storm
            Mia gets back 27.50 for Storm
            Mia gets back 37.50 for Echo
            Mia gets back 65.00 for Tides
          Okafor owes 5.00
            Bea owes 5.00 for Storm
          Novak owes 5.00
            Cleo owes 5.00 for Storm
          Rao gets back 32.50
            Dev owes 5.00 for Storm
            Dev gets back 37.50 for Echo
          Berg owes 5.00
            Elin owes 5.00 for Storm
          Silva owes 75.00
            Zoe owes 75.00 for Tides

        The team gets back 67.50.

        """
  })
}

test "a dancer who is swapped out is a leaver" with scenarios {
  with_example(() => {
    write_changes("2027-01-20", [swaps("Mia", "Zoe", "Tides")])
    set_leavers_pay("true")
    expect bills_in(run_command("rules team changes").stdout) == """
        Lee gets back 65.00
          Mia gets back 65.00 for Tides
        Okafor owes nothing
        Novak owes nothing
        Rao owes nothing
        Berg owes nothing
        Silva owes 75.00
          Zoe owes 75.00 for Tides

      The team owes 10.00.

      """
  })
}

test "a leaver's odd cent goes by the paid cast, and not by the changes" with scenarios {
  with_example(() => {
    write_changes("2027-01-20", ["Cleo", "Bea", "Ava"].map(name => leaves(name, "Storm")))
    set_leavers_pay("true")
    expect bills_in(run_command("rules team changes").stdout) == """
        Lee gets back 9.16
          Ava gets back 34.16 for Storm
          Mia owes 25.00 for Storm
        Okafor gets back 34.17
          Bea gets back 34.17 for Storm
        Novak gets back 34.17
          Cleo gets back 34.17 for Storm
        Rao owes 25.00
          Dev owes 25.00 for Storm
        Berg owes 25.00
          Elin owes 25.00 for Storm
        Silva owes nothing

      The team gets back 27.50.

      """
  })
}

test "if nobody left, the new cast still shares the change fee" with scenarios {
  with_example(() => {
    write_changes("2027-01-20", [joins("Ava", "Tides")])
    without = run_command("rules team changes")
    set_leavers_pay("true")
    expect run_command("rules team changes") == without
    expect without.stdout.ends_with("\nThe team owes 7.50.\n")
  })
}

test "once refunds have ended, a leaver still isn't charged for the routine" with scenarios {
  with_example(() => {
    write_changes("2027-02-16", [leaves("Bea", "Tides")])
    set_leavers_pay("true")
    printed = run_command("rules team changes").stdout
    expect printed.contains("\n    Mia owes 5.00 for Tides\n  Okafor owes nothing\n")
    expect printed.contains("\n    Cleo owes 5.00 for Tides\n")
    expect printed.ends_with("\nThe team owes 10.00.\n")
  })
}

test "the leaver can pay with standbys too, and the picks' request says so" with scenarios {
  with_example(() => {
    set_leavers_pay("true")
    first_section = substitutes_section(["Storm: Zoe joins", "Echo: Zoe joins"])
    printed = run_with(standbys_named(["Zoe"])).stdout
    expect bills_in(printed) == """
        Lee gets back 170.00
          Mia gets back 40.00 for Storm
          Mia gets back 65.00 for Echo
          Mia gets back 65.00 for Tides
        Okafor owes nothing
        Novak owes nothing
        Rao owes nothing
        Berg owes nothing
        Silva owes 200.00
          Zoe owes 50.00 for Storm
          Zoe owes 75.00 for Echo
          Zoe owes 75.00 for Tides

      The team owes 30.00.

      """

    result = json.parse(run_with(standbys_named(["Zoe"]), "--json").stdout)
    write_file("changes", result.at("request").json())
    expect with_section(first_section, run_command("rules team changes").stdout) == printed
  })
}

test "leavers_pay_change_fee set to false is the same as leaving it out" with scenarios {
  with_example(() => {
    json_without = run_with(standbys_named(["Zoe"]), "--json")
    expect not json_without.stdout.contains("leavers_pay_change_fee")

    set_leavers_pay("false")
    expect run_command("rules team changes") == CommandResult { stdout: example_report }
    expect run_with(standbys_named(["Zoe"]), "--json") == json_without
  })
}

test "leavers_pay_change_fee has to be true or false" with scenarios {
  with_example(() => {
    value = each(`"yes"`, `"true"`, "1", "null")
    set_leavers_pay(value)
    reason = if value == "null" { "is null" } else { "must be true or false" }
    expect run_command("rules team changes")
      == refusal(`in the changes: "leavers_pay_change_fee": ` + reason)
  })
}

test "the picks' request keeps an empty list of changes" with scenarios {
  with_example(() => {
    write_changes("2027-01-20", [])
    result = json.parse(run_with("[]", "--json").stdout)
    expect result.at("request").json() == `{"submitted":"2027-01-20","changes":[]}`
  })
}

const standbys_file: Str = embed "../../example/standbys.json"

test "the report begins with its date and the deadline that has passed" with scenarios {
  with_example(() => {
    expect run_command("rules team changes").stdout.starts_with(example_date_line + "Withdrawn\n")
    expect run_with(standbys_file).stdout.starts_with(example_date_line + "Substitutes\n")
  })
}

test "the report says so if no deadline has passed, as with a wrong year" with scenarios {
  with_example(() => {
    submitted = each("2026-01-20", "2027-01-15")
    printed = run_edited("changes", "2027-01-20", submitted).stdout
    expect printed.starts_with("Submitted on {submitted}, with no deadline passed.\n\n")
    expect printed.ends_with("\nThe team gets back 175.00.\n")
  })
}

test "the report gives the latest deadline that has passed, and not the last listed"
    with scenarios {
  with_example(() => {
    var rules = json.decode<Rules>(rules_file)
    rules.deadlines.reverse()
    write_file("rules", json.encode(rules))
    write_changes("2027-02-16", [leaves("Mia")])
    printed = run_command("rules team changes").stdout
    expect printed.starts_with("Submitted on 2027-02-16, after the deadline of 2027-02-15.\n\n")
    expect printed.ends_with("\nThe team owes 20.00.\n")
  })
}

// Days from the date submitted. Small ones are drawn most, so deadlines tie and fall on that day.
type DaysAway = Int where -400 <= it <= 400
type DeadlineDays = List<DaysAway> where it.size <= 4
type Day = Int where 0 <= it <= 40_000

test "every report begins with its date and the latest deadline passed" (
  day: Day,
  deadline_days: DeadlineDays,
  has_changes: Bool,
  has_standbys: Bool,
) with scenarios {
  submitted = Date.from_day_number(day)
  var rules = json.decode<Rules>(rules_file), request = json.decode<Request>(changes_file)
  rules.deadlines = deadline_days.map(days => Deadline { after: Date.from_day_number(day + days) })
  request.submitted = submitted
  if not has_changes { request.changes = [] }

  expected = match deadline_days.filter(days => days < 0).max() {
    some(days) => "after the deadline of {Date.from_day_number(day + days)}"
    none => "with no deadline passed"
  }

  with_example(() => {
    write_file("rules", json.encode(rules))
    write_file("changes", json.encode(request))
    outcome = if has_standbys { run_with(standbys_file) } else { run_command("rules team changes") }
    expect outcome.stdout.lines().first_items(2) == ["Submitted on {submitted}, {expected}.", ""]
  })
}

test "a routine that never qualified says so, even if its reason is still the same" with scenarios {
  with_example(() => {
    write_changes("2027-01-20", [])
    printed = run_edited("team", "2016-05-14", "1916-05-14").stdout
    expect printed.contains("""

        Storm: no division takes an average age of 28
          didn't qualify as paid for: no division takes an average age of 28
          cast: Ava, Bea, Cleo, Dev, Elin, Mia

      """)
    expect printed.ends_with("\nThe team gets back 150.00.\n")
  })
}

test "a withdrawal says so if the paid entries were already over its limit" with scenarios {
  with_example(() => {
    write_changes("2027-01-20", [])
    printed = run_edited("rules", `_dancer": 4`, `_dancer": 3`).stdout
    expect printed.contains("""

        Wren: Dev would be over the limit of 3 entries
          was: Teen Solo, age 12
          the paid entries were already over this limit
          cast: Dev

      """)
    expect printed.ends_with("\nThe team gets back 62.50.\n")
  })
}

test "paid entries that just filled a limit weren't over it" with scenarios {
  with_example(() => {
    write_changes("2027-01-20", [joins("Dev", "Tides")])
    printed = run_command("rules team changes").stdout
    expect printed.contains("\n  Tides: Dev would be over the limit of 4 entries\n")
    expect not printed.contains("already over")
  })
}

// Puts the `entries` of a run with `--json` in the team, as a coach does before the next request.
fn keep_entries(outcome: CommandResult) {
  var team = json.decode<Team>(read_file("team") else panic("the example has this file"))
  team.entries = json.decode<Amendment>(outcome.stdout).entries
  write_file("team", json.encode(team))
}

test "a dancer who dropped out earlier is picked if she's still on standby" with scenarios {
  with_example(() => {
    keep_entries(run_with(standbys_named(["Mia", "Zoe"]), "--json"))
    write_changes("2027-01-25", [leaves("Ava")])
    with_mia = run_with(standbys_named(["Mia", "Zoe"])).stdout
    expect with_mia.contains("\n  Storm: Mia joins\n")
    expect with_mia.contains("\n    Mia owes 51.66 for Storm\n")
    expect with_mia.ends_with("\nThe team owes 10.00.\n")

    without_mia = run_with(standbys_named(["Zoe"])).stdout
    expect without_mia.contains("\n  Storm: no standby helps\n")
    expect without_mia.ends_with("\nThe team gets back 2.50.\n")
  })
}

test "no discount survives a change, so a dropout can raise the bill" with scenarios {
  with_example(() => {
    write_changes("2027-01-10", [leaves("Ava", "Storm")])
    printed = run_edited("team", "300", "240").stdout
    expect printed.contains("\n    Ava gets back 40.00 for Storm\n")
    for name in ["Bea", "Cleo", "Dev", "Elin", "Mia"] {
      expect printed.contains("\n    {name} owes 15.00 for Storm\n")
    }

    expect printed.ends_with("\nThe team owes 35.00.\n")
  })
}

test "changes to one routine can cost more in two requests than in one" with scenarios {
  with_example(() => {
    write_changes("2027-01-20", [leaves("Mia", "Storm"), joins("Zoe", "Storm")])
    expect run_command("rules team changes").stdout.ends_with("\nThe team owes 10.00.\n")

    write_changes("2027-01-20", [leaves("Mia", "Storm")])
    expect run_command("rules team changes").stdout.ends_with("\nThe team gets back 2.50.\n")
    keep_entries(run_command("rules team changes --json"))
    write_changes("2027-01-20", [joins("Zoe", "Storm")])
    expect run_command("rules team changes").stdout.ends_with("\nThe team owes 35.00.\n")
  })
}

test "once refunds have ended, teammates can still pay a leaver's refund" with scenarios {
  with_example(() => {
    write_changes("2027-02-16", [leaves("Mia", "Storm")])
    printed = run_command("rules team changes").stdout
    expect printed.contains("\n  Storm     275.00      25.00       10.00  300.00       10.00\n")
    expect printed.contains("\n    Mia gets back 25.00 for Storm\n")
    for name in ["Ava", "Bea", "Cleo", "Dev", "Elin"] {
      expect printed.contains("\n    {name} owes 7.00 for Storm\n")
    }

    expect printed.ends_with("\nThe team owes 10.00.\n")
  })
}

test "the organizer can average ages in whole years" with scenarios {
  with_example(() => {
    printed = run_edited("rules", `"down"`, `"down", "basis": "whole_years"`).stdout
    expect printed.contains("\n  Storm: Junior Small Group, age 10\n")
    expect printed.contains("\n  Tides: Junior Duet/Trio, age 11\n")
    expect printed.contains("\n  Neon: Junior Small Group, age 11\n")
    expect printed.contains(
      "\nNo longer eligible\n  Storm, for Top Large Group: it's now in Small Group\n\n"
    )
    expect printed.ends_with("\nThe team gets back 67.50.\n")
  })
}

test "with no entries and no changes, the report has just the families" with scenarios {
  with_example(() => {
    write_file("team", json.encode(Team { ..json.decode<Team>(team_file), entries: [] }))
    write_changes("2027-01-20", [])
    expect run_command("rules team changes").stdout == example_date_line + """
      Families
        Lee owes nothing
        Okafor owes nothing
        Novak owes nothing
        Rao owes nothing
        Berg owes nothing
        Silva owes nothing

      The team owes nothing.

      """
  })
}

test "--json may be given twice" with scenarios {
  with_example(() => {
    once = run_command("rules team changes --json").stdout
    expect run_command("rules team changes --json --json") == CommandResult { stdout: once }
  })
}
