// What the command's report says of dates, routines and awards, from its top to its bottom.
import dance_entries { Deadline, Request, Rules, Team }
import json
import time { Date }
import server/scenarios { run_command, write_file }
import ../samples { joins, leaves }
import ./main {
  changes_file, example_date_line, rules_file, run_edited, run_with, standbys_file, team_file,
  with_example, write_changes,
}

// Days from the date submitted. Small ones are drawn most, so deadlines tie and fall on that day.
type DaysAway = Int where -400 <= it <= 400
type DeadlineDays = List<DaysAway> where it.size <= 4
type Day = Int where 0 <= it <= 40_000

test "the report begins with its date and the deadline that has passed" with scenarios {
  with_example(() => {
    expect run_command("rules team changes").stdout.starts_with(example_date_line + "Withdrawn\n")
    expect run_with(standbys_file).stdout.starts_with(example_date_line + "Substitutes\n")
  })
}

test "the report says so if no deadline has passed, as with a wrong year" with scenarios {
  with_example(() => {
    submitted = each("2026-01-20", "2027-01-15")
    printed = run_edited("changes", "2027-01-20", submitted).stdout
    expect printed.starts_with("Submitted on {submitted}, with no deadline passed.\n\n")
    expect printed.ends_with("\nThe team gets back 175.00.\n")
  })
}

test "the report gives the latest deadline that has passed, and not the last listed"
    with scenarios {
  with_example(() => {
    var rules = json.decode<Rules>(rules_file)
    rules.deadlines.reverse()
    write_file("rules", json.encode(rules))
    write_changes("2027-02-16", [leaves("Mia")])
    printed = run_command("rules team changes").stdout
    expect printed.starts_with("Submitted on 2027-02-16, after the deadline of 2027-02-15.\n\n")
    expect printed.ends_with("\nThe team owes 20.00.\n")
  })
}

test "every report begins with its date and the latest deadline passed" (
  day: Day,
  deadline_days: DeadlineDays,
  has_changes: Bool,
  has_standbys: Bool,
) with scenarios {
  submitted = Date.from_day_number(day)
  var rules = json.decode<Rules>(rules_file), request = json.decode<Request>(changes_file)
  rules.deadlines = deadline_days.map(days => Deadline { after: Date.from_day_number(day + days) })
  request.submitted = submitted
  if not has_changes { request.changes = [] }

  expected = match deadline_days.filter(days => days < 0).max() {
    some(days) => "after the deadline of {Date.from_day_number(day + days)}"
    none => "with no deadline passed"
  }

  with_example(() => {
    write_file("rules", json.encode(rules))
    write_file("changes", json.encode(request))
    outcome = if has_standbys { run_with(standbys_file) } else { run_command("rules team changes") }
    expect outcome.stdout.lines().first_items(2) == ["Submitted on {submitted}, {expected}.", ""]
  })
}

test "the report says why a routine is withdrawn" with scenarios {
  with_example(() => {
    expect run_edited("rules", `"max": 5`, `"max": 4`).stdout
      .contains("Storm: no size category takes 5 dancers\n")
    expect run_edited("rules", `"max": 11`, `"max": 10`).stdout
      .contains("Storm: no division takes an average age of 11\n")
    expect run_edited("rules", `"max_entries": 5`, `"max_entries": 2`).stdout
      .contains("Wren: the team would be over the limit of 2 entries in Teen\n")
    expect run_edited("rules", `_dancer": 4`, `_dancer": 2`).stdout
      .contains("Neon: Bea would be over the limit of 2 entries\n")
  })
}

test "a routine that never qualified says so, even if its reason is still the same" with scenarios {
  with_example(() => {
    write_changes("2027-01-20", [])
    printed = run_edited("team", "2016-05-14", "1916-05-14").stdout
    expect printed.contains("""

        Storm: no division takes an average age of 28
          didn't qualify as paid for: no division takes an average age of 28
          cast: Ava, Bea, Cleo, Dev, Elin, Mia

      """)
    expect printed.ends_with("\nThe team gets back 150.00.\n")
  })
}

test "a withdrawal says so if the paid entries were already over its limit" with scenarios {
  with_example(() => {
    write_changes("2027-01-20", [])
    printed = run_edited("rules", `_dancer": 4`, `_dancer": 3`).stdout
    expect printed.contains("""

        Wren: Dev would be over the limit of 3 entries
          was: Teen Solo, age 12
          the paid entries were already over this limit
          cast: Dev

      """)
    expect printed.ends_with("\nThe team gets back 62.50.\n")
  })
}

test "paid entries that just filled a limit weren't over it" with scenarios {
  with_example(() => {
    write_changes("2027-01-20", [joins("Dev", "Tides")])
    printed = run_command("rules team changes").stdout
    expect printed.contains("\n  Tides: Dev would be over the limit of 4 entries\n")
    expect not printed.contains("already over")
  })
}

test "a join can grow a cast beyond what was paid for" with scenarios {
  with_example(() => {
    write_changes("2027-01-20", [joins("Ava", "Tides")])
    printed = run_command("rules team changes").stdout
    expect printed.starts_with(example_date_line + "Amended\n  Tides: Teen Small Group, age 12\n")
    expect printed.contains("\n    in: Ava\n    cast: Bea, Cleo, Mia, Ava\n")
    expect printed.contains("\n  Tides     220.00       2.50       10.00  225.00        7.50\n")
    expect printed.ends_with("\nThe team owes 7.50.\n")
  })
}

test "the organizer can average ages in whole years" with scenarios {
  with_example(() => {
    printed = run_edited("rules", `"down"`, `"down", "basis": "whole_years"`).stdout
    expect printed.contains("\n  Storm: Junior Small Group, age 10\n")
    expect printed.contains("\n  Tides: Junior Duet/Trio, age 11\n")
    expect printed.contains("\n  Neon: Junior Small Group, age 11\n")
    expect printed.contains(
      "\nNo longer eligible\n  Storm, for Top Large Group: it's now in Small Group\n\n"
    )
    expect printed.ends_with("\nThe team gets back 67.50.\n")
  })
}

test "a withdrawn routine's lost award is reported" with scenarios {
  with_example(() => {
    write_changes("2027-01-20", [leaves("Dev", "Wren")])
    printed =
      run_edited("rules", `"awards": {`, `"awards": {"Top Solo": {"sizes": ["Solo"]},`).stdout
    expect printed.contains("\nNo longer eligible\n  Wren, for Top Solo: it's withdrawn\n\n")
    expect printed.contains("\n  Rao gets back 62.50\n")
    expect printed.ends_with("\nThe team gets back 62.50.\n")
  })
}

test "the report's lines that the example doesn't show" with scenarios {
  with_example(() => {
    expect run_edited("changes", `"Mia"}`, `"Dev"}`).stdout.contains("Wren: no dancers are left\n")
    expect run_edited("rules", `"min": 6`, `"min": 7`).stdout
      .contains("didn't qualify as paid for: no size category takes 6 dancers\n")
    expect run_edited("rules", `"sizes": ["Large Group"]`, `"min_dancers": 6`).stdout
      .contains("Storm, for Top Large Group: it has fewer than 6 dancers\n")
    expect run_edited("changes", "Zoe", "Ava").stdout.contains("Silva owes nothing\n")
  })
}

test "with no entries and no changes, the report has just the families" with scenarios {
  with_example(() => {
    write_file("team", json.encode(Team { ..json.decode<Team>(team_file), entries: [] }))
    write_changes("2027-01-20", [])
    expect run_command("rules team changes").stdout == example_date_line + """
      Families
        Lee owes nothing
        Okafor owes nothing
        Novak owes nothing
        Rao owes nothing
        Berg owes nothing
        Silva owes nothing

      The team owes nothing.

      """
  })
}

test "a title can't send control characters to the terminal" with scenarios {
  with_example(() => {
    outcome = run_edited("team", "Storm", `\u001b[2J`)
    expect outcome.exit_code == 0 and not outcome.stdout.has(27)
  })
}
