// The command with `--standbys`.
import dance_entries { Amendment, Request }
import json
import server/scenarios { CommandResult, run_command, write_file }
import ../samples { joins, leaves, swaps }
import ./main {
  changes_file, edit_file, example_date_line, example_report, keep_entries, run_with,
  standbys_named, substitutes_section, with_example, with_section, write_changes,
}

fn add_uma() {
  edit_file("team", `"Zoe": {`, `"Uma": {"family": "Diaz", "born": "2010-09-01"}, "Zoe": {`)
}

fn add_lark() {
  edit_file("team", "125}", `125}, {"title": "Lark", "cast": ["Zoe"], "paid": 125}`)
}

test "a standby whom the changes take out is passed over" with scenarios {
  with_example(() => {
    printed = run_with(standbys_named(["Mia", "Zoe"])).stdout
    expect printed.starts_with(
      example_date_line
        + substitutes_section(["Storm: Zoe joins", "Echo: Zoe joins"])
        + "Amended\n  Storm: Junior Large Group, age 11\n"
    )
    expect printed.contains("""

      No longer eligible
        Storm, for Teen Team Cup: it's now in Junior
        Neon, for Teen Team Cup: the team has fewer than 2 routines that count

      Organizer's charges
      """)
    expect printed.contains("\n  Lee gets back 198.33\n")
    expect printed.contains("\n  Silva owes 209.99\n")
    expect printed.ends_with("\nThe team owes 30.00.\n")
  })
}

test "a dancer who dropped out earlier is picked if she's still on standby" with scenarios {
  with_example(() => {
    keep_entries(run_with(standbys_named(["Mia", "Zoe"]), "--json"))
    write_changes("2027-01-25", [leaves("Ava")])
    with_mia = run_with(standbys_named(["Mia", "Zoe"])).stdout
    expect with_mia.contains("\n  Storm: Mia joins\n")
    expect with_mia.contains("\n    Mia owes 51.66 for Storm\n")
    expect with_mia.ends_with("\nThe team owes 10.00.\n")

    without_mia = run_with(standbys_named(["Zoe"])).stdout
    expect without_mia.contains("\n  Storm: no standby helps\n")
    expect without_mia.ends_with("\nThe team gets back 2.50.\n")
  })
}

test "an earlier routine can use up a standby" with scenarios {
  with_example(() => {
    add_lark()
    printed = run_with(standbys_named(["Zoe"])).stdout
    expect printed.starts_with(
      example_date_line
        + substitutes_section(["Storm: Zoe joins", "Echo: no standby helps"])
        + "Withdrawn\n  Echo: "
    )
    expect printed.contains("    cast: Dev\n\nAmended\n")
    expect printed.contains("\n  Tides: Teen Duet/Trio, age 12\n")
    expect printed.ends_with("\nThe team gets back 55.00.\n")
    expect run_with(standbys_named(["Zoe"]), "--json").stdout.contains(`"Echo": []`)
  })
}

test "a standby only takes the routines that they're listed for" with scenarios {
  with_example(() => {
    add_lark()
    printed = run_with(`[{"dancer": "Zoe", "routines": ["Echo"]}]`).stdout
    expect printed.starts_with(
      example_date_line
        + substitutes_section(["Storm: no standby helps", "Echo: Zoe joins"])
        + "Amended\n  Storm: Junior Small Group, age 11\n"
    )
    expect printed.ends_with("\nThe team owes 17.50.\n")
  })
}

test "two standbys join one routine, and another needs nobody" with scenarios {
  with_example(() => {
    add_uma()
    write_changes("2027-01-20", [
      leaves("Mia", "Storm"),
      leaves("Ava"),
      leaves("Dev", "Wren"),
      leaves("Bea", "Tides"),
    ])
    printed = run_with(standbys_named(["Uma", "Elin", "Zoe"])).stdout
    expect printed.starts_with(
      example_date_line
        + substitutes_section(["Storm: Uma and Zoe join", "Tides: needs nobody"])
        + "Withdrawn\n  Wren: "
    )
    expect printed.contains("\nAmended\n  Storm: Teen Large Group, age 12\n")
    expect printed.contains("\n    cast: Bea, Cleo, Dev, Elin, Uma, Zoe\n")
    expect not printed.contains("No longer eligible")
    expect printed.ends_with("\nThe team gets back 80.00.\n")
  })
}

test "after the deadline nobody is picked, and that's no refusal" with scenarios {
  with_example(() => {
    write_changes("2027-02-16", [leaves("Mia")])
    first_section = substitutes_section([
      "Storm: too late for substitutes",
      "Echo: too late for substitutes",
      "Tides: too late for substitutes",
    ])
    rest = run_command("rules team changes").stdout
    expect run_with(standbys_named(["Zoe"]))
      == CommandResult { stdout: with_section(first_section, rest) }
    expect rest.ends_with("\nThe team owes 20.00.\n")
  })
}

test "an empty list of standbys helps nobody" with scenarios {
  with_example(() => {
    first_section = substitutes_section(["Storm: no standby helps", "Echo: no standby helps"])
    expect run_with("[]").stdout == with_section(first_section, example_report)
  })
}

test "if no routine is short, there's no section on substitutes" with scenarios {
  with_example(() => {
    write_changes("2027-01-20", [swaps("Mia", "Zoe", "Tides")])
    expect run_with(standbys_named(["Ava"])) == run_command("rules team changes")
    expect run_with(standbys_named(["Ava"]), "--json").stdout.contains(`"substitutes": {}`)
  })
}

test "the picks keep the awards, and their request gives the same report" with scenarios {
  with_example(() => {
    add_uma()
    standbys = standbys_named(["Zoe", "Uma"])
    first_section = substitutes_section(["Storm: Uma joins", "Echo: Zoe joins"])
    printed = run_with(standbys).stdout
    expect printed.starts_with(
      example_date_line + first_section + "Amended\n  Storm: Teen Large Group, age 12\n"
    )
    expect not printed.contains("No longer eligible")
    expect printed.contains("\n  Diaz owes 51.66\n") and printed.contains("\n  Silva owes 158.33\n")
    expect printed.ends_with("\nThe team owes 30.00.\n")

    json_output = run_with(standbys, "--json").stdout
    result = json.parse(json_output)
    expect json.encode(result.at("substitutes").decode<Map<Text, List<Text>>>())
      == `{"Storm":["Uma"],"Echo":["Zoe"]}`
    var request = json.decode<Request>(changes_file)
    request.changes += [joins("Uma", "Storm"), joins("Zoe", "Echo")]
    expect result.at("request").decode<Request>() == request

    write_file("changes", result.at("request").json())
    expect with_section(first_section, run_command("rules team changes").stdout) == printed
    expect json.decode_strict<Amendment>(run_command("rules team changes --json").stdout)
      == json.decode<Amendment>(json_output)
  })
}

test "the picks' request keeps an empty list of changes" with scenarios {
  with_example(() => {
    write_changes("2027-01-20", [])
    result = json.parse(run_with("[]", "--json").stdout)
    expect result.at("request").json() == `{"submitted":"2027-01-20","changes":[]}`
  })
}
