// Input that the command refuses, and what it says.
import json
import server/scenarios { CommandResult, run_command, write_file }
import ../samples { joins }
import ./main {
  refusal, rules_file, run_edited, run_with, set_leavers_pay, standbys_named, team_file,
  with_example, write_changes,
}

// Where each kind of name is in the example, and the fields of its details.
table Named | file: Str | group: Str  | sample: Str     | fields: Str {
  dancer    | "team"    | "dancers"   | "Cleo"          | "family born"
  size      | "rules"   | "sizes"     | "Solo"          | "dancers fee max_entries_per_dancer"
  division  | "rules"   | "divisions" | "Teen"          | "ages max_entries"
  award     | "rules"   | "awards"    | "Teen Team Cup" | "divisions min_dancers min_routines"
}

type Slip = wrong_type | unknown_field | repeated_field
type Letter = Int where 0 <= it <= 9
type Letters = List<Letter> where it.size <= 8

const letters: List<Text> = ["a", "B", " ", ".", "/", "'", "\"", "\\", "ë", "李"]

// Some programs write every character that isn't ASCII as an escape.
fn json_name(name: Str, is_escaped: Bool) -> Text {
  quoted = json.quote(name)
  if is_escaped { quoted.replace("ë", `\u00eb`).replace("李", `\u674e`) } else { quoted }
}

fn expect_refusal_naming(outcome: CommandResult, name: Str, field: Str) {
  expect outcome.exit_code == 1 and outcome.stdout == ""
  expect outcome.stderr.contains(name) and outcome.stderr.contains(field)
}

test "bad input is refused, with what's wrong" with scenarios {
  with_example(() => {
    expect run_edited("rules", `"min": 12`, `"min": 11`)
      == refusal("the divisions Junior and Teen overlap")
    expect run_edited("rules", `"min": 12`, `"min": 15`)
      == refusal(`in the rules: "divisions.Teen.ages": min is above max`)
    expect run_edited("team", `["Dev"]`, `["Deb"]`)
      == refusal("Wren lists Deb, who isn't on the team")
    expect run_edited("changes", "Zoe", "Bea") == refusal("change 1: Bea is already in Tides")
    expect run_edited("changes", `"routine"`, `"routines"`).exit_code == 1
    expect run_edited("team", "2016-02-29", "2015-02-29").exit_code == 1
    expect run_edited("team", "300", "-300").exit_code == 1
    expect run_edited("team", "300", "300.001").exit_code == 1
  })
}

test "a mistake in the rules or the team is named" with scenarios {
  with_example(() => {
    expect run_edited("rules", `"min": 6`, `"min": 5`)
      == refusal("the sizes Small Group and Large Group overlap")
    expect run_edited("rules", `["Large Group"]`, `["Line"]`)
      == refusal("the award Top Large Group names Line, which isn't a size")
    expect run_edited("rules", `["Teen"]`, `["Mini"]`)
      == refusal("the award Teen Team Cup names Mini, which isn't a division")
    expect run_edited("rules", "55", "92233720368547758")
      == refusal("the amounts are too large to add up")
    expect run_edited("team", "2016-05-14", "2027-01-02")
      == refusal("Ava was born after 2027-01-01, when ages are taken")
    expect run_edited("team", "Neon", "Echo") == refusal("two entries are called Echo")
    expect run_edited("team", `["Dev"]`, "[]") == refusal("Wren has no dancers")
    expect run_edited("team", `["Dev"]`, `["Dev", "Dev"]`) == refusal("Wren lists Dev twice")
  })
}

test "an award with an empty list is refused" with scenarios {
  with_example(() => {
    expect run_edited("rules", `["Teen"]`, `["Teen"], "sizes": []`)
      == refusal("the award Teen Team Cup has an empty list of sizes; leave it out to allow any")
    expect run_edited("rules", `["Large Group"]`, `["Large Group"], "divisions": []`) == refusal(
      "the award Top Large Group has an empty list of divisions; leave it out to allow any"
    )
  })
}

test "of the dancers with a blank family, the first is named" with scenarios {
  with_example(() => {
    write_file("team", team_file.replace("Silva", ""))
    expect run_edited("team", `"Mia": {"family": "Lee"`, `"Mia": {"family": ""`)
      == refusal("Mia has no family name")
  })
}

test "a blank family is refused, even for a dancer who is in no routine" with scenarios {
  with_example(() => {
    write_changes("2027-01-20", [])
    uma = `"Uma": {"family": " \t", "born": "2014-05-05"}`
    expect run_edited("team", `"Zoe": {`, uma + `, "Zoe": {`) == refusal("Uma has no family name")
  })
}

test "a family name that begins or ends with white space is refused" with scenarios {
  with_example(() => {
    expect run_edited("team", "Silva", each("Lee ", "\u{a0}Lee"))
      == refusal("Zoe's family name begins or ends with white space")
    expect run_edited("team", "Silva", "De Silva").stdout.contains("\n  De Silva owes 78.33\n")
  })
}

test "a refusal says whose details are wrong, even in a file of one line" with scenarios {
  with_example(() => {
    if each(false, true) {
      write_file("rules", rules_file.replace("\n", ""))
      write_file("team", team_file.replace("\n", ""))
    }

    expect_refusal_naming(run_edited("team", "2015-03-21", "2015-02-30"), "Cleo", "born")
    expect_refusal_naming(run_edited("rules", "55", "-5"), "Small Group", "per_dancer")
    expect_refusal_naming(run_edited("rules", `"min": 12`, `"min": 15`), "Teen", "ages")
    misspelled = run_edited("rules", "min_dancers", "min_dancer")
    expect_refusal_naming(misspelled, "Teen Team Cup", "min_dancer")
  })
}

test "any mistake in anyone's details is refused with their name and the field" (
  named: Named,
  spelling: Letters,
  is_escaped: Bool,
  slip: Slip,
) with scenarios {
  name = spelling.map(letter => letters[letter]).join("")
  with_example(() => {
    details = json.parse(if named is :dancer { team_file } else { rules_file })
    for field in named.fields.words() {
      value = details.at(named.group).at(named.sample).at(field).json()
      (wrong_field, members) = match slip {
        :wrong_type => ("{field}", "\"{field}\": true")
        :unknown_field => ("{field}_", "\"{field}_\": {value}")
        :repeated_field => ("{field}", "\"{field}\": {value}, \"{field}\": {value}")
      }

      sample = "\"{named.sample}\": \{"
      mistaken = "{json_name(name, is_escaped)}: \{{members}}, "
      outcome = run_edited(named.file, sample, mistaken + sample)
      expect_refusal_naming(outcome, "{named.group}.{name}.", ".{wrong_field}")
    }
  })
}

test "a mistake in a change is named" with scenarios {
  with_example(() => {
    expect run_edited("changes", "Zoe", "Zed") == refusal("change 1: Zed isn't on the team")
    expect run_edited("changes", "Tides", "Lark")
      == refusal("change 1: there's no entry called Lark")
    expect run_edited("changes", "Tides", "Wren") == refusal("change 1: Mia isn't in Wren")
    expect run_edited("changes", `"Tides"`, "null") == refusal("change 2: Mia isn't in any routine")
  })
}

test "a substitute after the deadline is refused" with scenarios {
  with_example(() => {
    expect run_edited("changes", "2027-01-20", "2027-02-16")
      == refusal("Zoe can't join Tides, as the deadline for substitutes has passed")
  })
}

test "a join is refused as a swap's substitute is, and needs a routine" with scenarios {
  with_example(() => {
    write_changes("2027-01-20", [joins("Ava", "Tides")])
    expect run_edited("changes", "2027-01-20", "2027-02-16")
      == refusal("Ava can't join Tides, as the deadline for substitutes has passed")
    expect run_edited("changes", "Ava", "Bea") == refusal("change 1: Bea is already in Tides")
    expect run_edited("changes", `,"routine":"Tides"`, "").exit_code == 1
  })
}

test "leavers_pay_change_fee has to be true or false" with scenarios {
  with_example(() => {
    value = each(`"yes"`, `"true"`, "1", "null")
    set_leavers_pay(value)
    reason = if value == "null" { "is null" } else { "must be true or false" }
    expect run_command("rules team changes")
      == refusal(`in the changes: "leavers_pay_change_fee": ` + reason)
  })
}

test "bad standbys are refused" with scenarios {
  with_example(() => {
    expect run_with(standbys_named(["Zoe", "Zoe"])) == refusal("standby 2: Zoe is listed twice")
    expect run_with(`[{"dancer": "Zoe", "routine": "Echo"}]`).exit_code == 1
    expect run_command("rules team changes --standbys missing").exit_code == 2

    write_changes("2027-02-16", [])
    expect run_with(standbys_named(["Uma"])) == refusal("standby 1: Uma isn't on the team")
  })
}
