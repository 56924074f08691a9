import ./deadlines { Deadline }
import ./organizer { Category }
import ./samples { amend_early, date, joins, leaves, sample_rules, sample_team, swaps }

fn amended(changes: List<Change>) -> Amendment {
  amend_early(sample_rules(), sample_team(), changes)
}

test "one injury moves two routines, and leaves the third alone" {
  routines = amended([leaves("Eve")]).routines
  expect routines[0].before == :qualifies(Category { size: "Large", division: "Teen", age: 12 })
  expect routines[0].after == :qualifies(Category { size: "Small", division: "Junior", age: 11 })
  expect routines[1].after == :qualifies(Category { size: "Solo", division: "Teen", age: 12 })
  expect routines.map(routine => routine.is_affected()) == [true, true, false]
}

test "routines that no longer qualify are withdrawn" {
  routines = amended([leaves("Ann"), leaves("Bea")]).routines
  expect routines[0].after == :withdrawn(:no_size_for(3))
  expect routines[2].after == :withdrawn(:no_dancers)
}

test "a routine says who left and who joined" {
  storm = amended([leaves("Bea"), swaps("Cy", "Fay")]).routines[0]
  expect storm.leavers() == ["Bea", "Cy"]
  expect storm.joiners() == ["Fay"]
}

test "swaps that only reorder a cast don't affect it" {
  storm = amended([swaps("Bea", "Fay"), swaps("Cy", "Bea"), swaps("Fay", "Cy")]).routines[0]
  expect not storm.is_affected()
}

test "leaving and joining again changes nothing, even after the deadline" {
  var rules = sample_rules()
  rules.deadlines = [Deadline { after: date("2026-12-31"), allows_substitutes: false }]
  amendment = amend_early(rules, sample_team(), [leaves("Di", "Echo"), joins("Di", "Echo")])
  expect amendment.entries == sample_team().entries and amendment.charges == []
}

test "only affected routines are priced again" {
  var team = sample_team()
  team.entries[2].paid = 80
  amendment = amend_early(sample_rules(), team, [leaves("Eve")])
  expect amendment.charges.map(charge => charge.title) == ["Storm", "Echo"]
  expect amendment.team_adjustment == -30
}

test "once substitutions close, a dancer can still leave" {
  var rules = sample_rules()
  rules.deadlines = [Deadline { after: date("2026-12-31"), allows_substitutes: false }]
  expect amend_early(rules, sample_team(), [swaps("Eve", "Fay")]) fails LateSubstitute {
    title: "Storm",
    dancer: "Fay",
  }

  expect amend_early(rules, sample_team(), [leaves("Eve")]).team_adjustment == -30
}

test "the amended entries can be amended again" {
  first = amended([leaves("Ann")])
  expect first.entries == [
    Entry { title: "Storm", cast: ["Bea", "Cy", "Di", "Eve"], paid: 220 },
    Entry { title: "Echo", cast: ["Di", "Eve"], paid: 150 },
  ]

  team = Team { ..sample_team(), entries: first.entries }
  expect amend_early(sample_rules(), team, [leaves("Bea")]).team_adjustment == -220
}

test "changes that cancel out don't move an odd cent to another dancer" {
  var team = sample_team()
  team.entries[1].paid = 150.01
  trade_places: List<Change> = [
    swaps("Di", "Fay", "Echo"),
    swaps("Eve", "Di", "Echo"),
    swaps("Fay", "Eve", "Echo"),
  ]
  team.entries = amend_early(sample_rules(), team, trade_places).entries

  refunds =
    amend_early(sample_rules(), team, [leaves("Di", "Echo"), leaves("Eve", "Echo")]).families
  expect refunds["Das"] == -75.01 and refunds["Abe"] == -75
}
