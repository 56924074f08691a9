// What the command says that each family and the team owe.
import json
import server/scenarios { CommandResult, run_command, write_file }
import ../samples { joins, leaves, swaps }
import ./main {
  example_report, keep_entries, run_edited, run_with, set_leavers_pay, standbys_named,
  substitutes_section, with_example, with_section, write_changes,
}

// Returns the report from its section "Families" on.
fn bills_in(report: Str) -> Text {
  (_, bills) = report.cut_text("\nFamilies\n")
  bills else panic("a report has the families")
}

test "families whose names differ only in case have their own bills" with scenarios {
  with_example(() => {
    printed = run_edited("team", `"Mia": {"family": "Lee"`, `"Mia": {"family": "lee"`).stdout
    expect printed.contains("\n  Lee owes 7.00\n")
    expect printed.contains("\n  lee gets back 150.00\n")
    expect printed.ends_with("\nThe team gets back 67.50.\n")
  })
}

test "a debt of less than 1.00 is shown" with scenarios {
  with_example(() => {
    write_changes("2027-01-20", [swaps("Mia", "Zoe", "Tides")])
    printed = run_edited("rules", `"change_fee": 10`, `"change_fee": 2`).stdout
    expect printed.contains("\n  Okafor owes 0.67\n    Bea owes 0.67 for Tides\n")
    expect printed.contains("\n  Novak owes 0.67\n    Cleo owes 0.67 for Tides\n")
    expect printed.contains("\n  Lee gets back 75.00\n")
    expect printed.contains("\n  Silva owes 75.66\n")
    expect printed.ends_with("\nThe team owes 2.00.\n")
  })
}

test "a refund of one cent is shown" with scenarios {
  with_example(() => {
    write_changes("2027-01-15", [swaps("Mia", "Zoe", "Tides")])
    printed = run_edited("team", "225", "225.03").stdout
    expect printed.contains("\n  Okafor gets back 0.01\n    Bea gets back 0.01 for Tides\n")
    expect printed.contains("\n  Novak gets back 0.01\n    Cleo gets back 0.01 for Tides\n")
    expect printed.contains("\n  Lee gets back 75.01\n")
    expect printed.contains("\n  Silva owes 75.00\n")
    expect printed.ends_with("\nThe team gets back 0.03.\n")
  })
}

test "no discount survives a change, so a dropout can raise the bill" with scenarios {
  with_example(() => {
    write_changes("2027-01-10", [leaves("Ava", "Storm")])
    printed = run_edited("team", "300", "240").stdout
    expect printed.contains("\n    Ava gets back 40.00 for Storm\n")
    for name in ["Bea", "Cleo", "Dev", "Elin", "Mia"] {
      expect printed.contains("\n    {name} owes 15.00 for Storm\n")
    }

    expect printed.ends_with("\nThe team owes 35.00.\n")
  })
}

test "changes to one routine can cost more in two requests than in one" with scenarios {
  with_example(() => {
    write_changes("2027-01-20", [leaves("Mia", "Storm"), joins("Zoe", "Storm")])
    expect run_command("rules team changes").stdout.ends_with("\nThe team owes 10.00.\n")

    write_changes("2027-01-20", [leaves("Mia", "Storm")])
    expect run_command("rules team changes").stdout.ends_with("\nThe team gets back 2.50.\n")
    keep_entries(run_command("rules team changes --json"))
    write_changes("2027-01-20", [joins("Zoe", "Storm")])
    expect run_command("rules team changes").stdout.ends_with("\nThe team owes 35.00.\n")
  })
}

test "once refunds have ended, teammates can still pay a leaver's refund" with scenarios {
  with_example(() => {
    write_changes("2027-02-16", [leaves("Mia", "Storm")])
    printed = run_command("rules team changes").stdout
    expect printed.contains("\n  Storm     275.00      25.00       10.00  300.00       10.00\n")
    expect printed.contains("\n    Mia gets back 25.00 for Storm\n")
    for name in ["Ava", "Bea", "Cleo", "Dev", "Elin"] {
      expect printed.contains("\n    {name} owes 7.00 for Storm\n")
    }

    expect printed.ends_with("\nThe team owes 10.00.\n")
  })
}

test "the leaver can pay the change fees" with scenarios {
  with_example(() => {
    set_leavers_pay("true")
    expect run_command("rules team changes").stdout
      == example_report.trim_suffix(bills_in(example_report)) + """
          Lee gets back 125.00
            Ava owes 5.00 for Storm
            Mia gets back 27.50 for Storm
            Mia gets back 37.50 for Echo
            Mia gets back 65.00 for Tides
          Okafor owes 5.00
            Bea owes 5.00 for Storm
          Novak owes 5.00
            Cleo owes 5.00 for Storm
          Rao gets back 32.50
            Dev owes 5.00 for Storm
            Dev gets back 37.50 for Echo
          Berg owes 5.00
            Elin owes 5.00 for Storm
          Silva owes 75.00
            Zoe owes 75.00 for Tides

        The team gets back 67.50.

        """
  })
}

test "a dancer who is swapped out is a leaver" with scenarios {
  with_example(() => {
    write_changes("2027-01-20", [swaps("Mia", "Zoe", "Tides")])
    set_leavers_pay("true")
    expect bills_in(run_command("rules team changes").stdout) == """
        Lee gets back 65.00
          Mia gets back 65.00 for Tides
        Okafor owes nothing
        Novak owes nothing
        Rao owes nothing
        Berg owes nothing
        Silva owes 75.00
          Zoe owes 75.00 for Tides

      The team owes 10.00.

      """
  })
}

test "a leaver's odd cent goes by the paid cast, and not by the changes" with scenarios {
  with_example(() => {
    write_changes("2027-01-20", ["Cleo", "Bea", "Ava"].map(name => leaves(name, "Storm")))
    set_leavers_pay("true")
    expect bills_in(run_command("rules team changes").stdout) == """
        Lee gets back 9.16
          Ava gets back 34.16 for Storm
          Mia owes 25.00 for Storm
        Okafor gets back 34.17
          Bea gets back 34.17 for Storm
        Novak gets back 34.17
          Cleo gets back 34.17 for Storm
        Rao owes 25.00
          Dev owes 25.00 for Storm
        Berg owes 25.00
          Elin owes 25.00 for Storm
        Silva owes nothing

      The team gets back 27.50.

      """
  })
}

test "if nobody left, the new cast still shares the change fee" with scenarios {
  with_example(() => {
    write_changes("2027-01-20", [joins("Ava", "Tides")])
    without = run_command("rules team changes")
    set_leavers_pay("true")
    expect run_command("rules team changes") == without
    expect without.stdout.ends_with("\nThe team owes 7.50.\n")
  })
}

test "once refunds have ended, a leaver still isn't charged for the routine" with scenarios {
  with_example(() => {
    write_changes("2027-02-16", [leaves("Bea", "Tides")])
    set_leavers_pay("true")
    printed = run_command("rules team changes").stdout
    expect printed.contains("\n    Mia owes 5.00 for Tides\n  Okafor owes nothing\n")
    expect printed.contains("\n    Cleo owes 5.00 for Tides\n")
    expect printed.ends_with("\nThe team owes 10.00.\n")
  })
}

test "the leaver can pay with standbys too, and the picks' request says so" with scenarios {
  with_example(() => {
    set_leavers_pay("true")
    first_section = substitutes_section(["Storm: Zoe joins", "Echo: Zoe joins"])
    printed = run_with(standbys_named(["Zoe"])).stdout
    expect bills_in(printed) == """
        Lee gets back 170.00
          Mia gets back 40.00 for Storm
          Mia gets back 65.00 for Echo
          Mia gets back 65.00 for Tides
        Okafor owes nothing
        Novak owes nothing
        Rao owes nothing
        Berg owes nothing
        Silva owes 200.00
          Zoe owes 50.00 for Storm
          Zoe owes 75.00 for Echo
          Zoe owes 75.00 for Tides

      The team owes 30.00.

      """

    result = json.parse(run_with(standbys_named(["Zoe"]), "--json").stdout)
    write_file("changes", result.at("request").json())
    expect with_section(first_section, run_command("rules team changes").stdout) == printed
  })
}

test "leavers_pay_change_fee set to false is the same as leaving it out" with scenarios {
  with_example(() => {
    json_without = run_with(standbys_named(["Zoe"]), "--json")
    expect not json_without.stdout.contains("leavers_pay_change_fee")

    set_leavers_pay("false")
    expect run_command("rules team changes") == CommandResult { stdout: example_report }
    expect run_with(standbys_named(["Zoe"]), "--json") == json_without
  })
}
