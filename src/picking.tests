import ./organizer { Award }
import ./deadlines { Deadline }
import ./samples { born_aged, date, early, joins, leaves, sample_rules, sample_team, swaps }
import ./teams { Dancer, Entry }

// The sample team with more spares. Gus and Hal are 12, Ida is 17 and Jo is 9.
fn team_with_spares() -> Team {
  var team = sample_team()
  for (name, years) in [("Gus", 12), ("Hal", 12), ("Ida", 17), ("Jo", 9)] {
    team.dancers[name] = Dancer { family: name, born: born_aged(years) }
  }

  team
}

// `favorites` has the standbys' names, with spaces between them.
fn picks(rules: Rules, changes: List<Change>, favorites: Str) -> Map<Text, Pick> {
  standbys = favorites.words().map(dancer => Standby { dancer })
  pick_substitutes(rules, team_with_spares(), Request { submitted: early, changes }, standbys).picks
}

test "a routine is short if it has fewer dancers than were paid for, but not none" {
  expect picks(sample_rules(), [leaves("Ann"), swaps("Di", "Fay")], "").keys() == ["Storm"]
  expect picks(sample_rules(), [leaves("Di", "Echo"), joins("Fay", "Echo")], "Gus").is_empty()
}

test "a standby who keeps the category is picked before a favorite who doesn't" {
  expect picks(sample_rules(), [leaves("Eve", "Storm")], "Gus Ida")["Storm"] == :joining(["Ida"])
}

test "a routine is kept going with as few standbys as it takes, favorites first" {
  changes: List<Change> = [leaves("Eve"), leaves("Ann")]
  expect picks(sample_rules(), changes, "Jo Gus Hal")["Storm"] == :joining(["Jo"])
}

test "pairs go by their first standby, and then by their second" {
  changes: List<Change> = [leaves("Eve"), leaves("Ann")]
  expect picks(sample_rules(), changes, "Jo Gus Fay Ida")["Storm"] == :joining(["Jo", "Ida"])
}

test "no more join than a routine is short by" {
  expect picks(sample_rules(), [leaves("Eve")], "Gus Fay Hal")["Storm"] == :no_standby_helps
}

test "a dancer who is taken out of any routine is passed over, even if they're put back" {
  changes = each<List<Change>>(
    [leaves("Ann", "Wren")],
    [swaps("Ann", "Gus", "Wren")],
    [leaves("Ann", "Wren"), joins("Ann", "Wren")],
  )
  expect picks(sample_rules(), [leaves("Di", "Echo")], "Ann")["Echo"] == :joining(["Ann"])
  expect picks(sample_rules(), changes + [leaves("Di", "Echo")], "Ann")["Echo"] == :no_standby_helps
}

test "a standby is picked just to save an award" {
  var rules = sample_rules()
  expect picks(rules, [leaves("Eve", "Storm")], "Gus")["Storm"] == :no_standby_helps
  rules.awards["Cup"] = Award { min_dancers: 5 }
  expect picks(rules, [leaves("Eve", "Storm")], "Gus")["Storm"] == :joining(["Gus"])
}

test "two awards aren't won back at the cost of a third" {
  var rules = sample_rules()
  rules.awards["Top Duet"] = Award { sizes: ["Duet"] }
  rules.awards["Together"] = Award { min_dancers: 2 }
  expect picks(rules, [leaves("Eve", "Echo")], "Jo")["Echo"] == :joining(["Jo"])
  rules.awards["Top Teen"] = Award { divisions: ["Teen"] }
  expect picks(rules, [leaves("Eve", "Echo")], "Jo")["Echo"] == :no_standby_helps
}

test "after the deadline nobody is picked, and a routine may still need nobody" {
  var rules = sample_rules()
  rules.sizes["Large"].dancers.min = 4
  _ = rules.sizes.swap_remove("Small")
  rules.deadlines = [Deadline { after: date("2026-12-31"), allows_substitutes: false }]
  expect picks(rules, [leaves("Ann"), leaves("Di", "Echo")], "Gus")
    == Map.of_pairs([("Storm", Pick.needs_nobody), ("Echo", Pick.too_late)])
}

// Each dancer has one entry, and Junior has one place. Eve's dropout moves Echo there, so that Lark
// and Wren wait behind it. A standby who takes Echo back to Teen lets one of them go on.
fn echo_pick(changes: List<Change>, favorites: [Str]) -> Pick {
  var rules = sample_rules(), team = team_with_spares()
  rules.max_entries_per_dancer = 1
  rules.divisions["Junior"].max_entries = 1
  rules.awards["Any"] = Award {}
  for name in ["Kit", "Lou", "Max"] {
    team.dancers[name] = Dancer { family: name, born: born_aged(14) }
  }

  team.dancers["Ned"] = team.dancers["Jo"]
  team.entries = [
    Entry { title: "Echo", cast: ["Ann", "Eve"], paid: 150 },
    Entry { title: "Lark", cast: ["Kit", "Gus"], paid: 150 },
    Entry { title: "Wren", cast: ["Lou", "Hal"], paid: 150 },
  ]
  to_junior: List<Change> = [leaves("Eve"), swaps("Gus", "Jo"), swaps("Hal", "Ned")]
  request = Request { submitted: early, changes: to_junior + changes }
  pick_substitutes(rules, team, request, favorites.map(dancer => Standby { dancer })).picks["Echo"]
}

test "a standby isn't picked if the routine that would then go on has paid for them" {
  expect echo_pick([], ["Kit", "Lou"]) == :joining(["Lou"])
}

test "of two standbys who would save different routines, the favorite is picked" {
  expect echo_pick([swaps("Kit", "Max")], ["Max", "Ida"]) == :joining(["Max"])
  expect echo_pick([swaps("Kit", "Max")], ["Ida", "Max"]) == :joining(["Ida"])
}
