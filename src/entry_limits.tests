import ./roster { Change }
import ./samples { amend_early, leaves, sample_rules, sample_team, swaps }
import ./teams { Entry }

// Enters routines called A, B and so on with these casts, and returns the limit, if any, that each
// is withdrawn over.
fn limits_hit(rules: Rules, casts: [Str], changes: List<Change>) -> List<Limit?> {
  var team = sample_team()
  for name in ["Gus", "Hal", "Ida", "Jo", "Kit", "Lou"] { team.dancers[name] = team.dancers["Fay"] }
  team.entries.clear()
  for index, names in casts {
    cast = names.words().map(name => "{name}")
    team.entries.push(Entry { title: "ABCDEF"[index..index + 1], cast, paid: 0 })
  }

  amend_early(rules, team, changes).routines.map(limit_hit)
}

fn limit_hit(routine: Routine) -> Limit? {
  if routine.after is :withdrawn(:over_limit(limit, _)) { limit } else { none }
}

fn limited(per_dancer: Size? = none, teens: Size? = none, solos: Size? = none) -> Rules {
  var rules = sample_rules()
  rules.max_entries_per_dancer = per_dancer
  rules.divisions["Teen"].max_entries = teens
  rules.sizes["Solo"].max_entries_per_dancer = solos
  rules
}

test "a substitute who is at the limit keeps the routine that they paid for" {
  expect limits_hit(limited(per_dancer: 1), ["Ann Bea", "Fay"], [swaps("Ann", "Fay")])
    == [:dancer("Fay"), none]
}

test "a duet that becomes a second solo is withdrawn" {
  expect limits_hit(limited(solos: 1), ["Di Eve", "Di"], [leaves("Eve")])
    == [:dancer_in_size("Di", "Solo"), none]
}

test "a routine that moves into a full division gives way, even to one that changed too" {
  changes: List<Change> = [leaves("Ann"), swaps("Fay", "Bea")]
  expect limits_hit(limited(teens: 1), ["Ann Di", "Fay Eve"], changes) == [:division("Teen"), none]
}

test "of two routines that want the last place, the one listed first gets it" {
  expect limits_hit(limited(teens: 1), ["Ann Di", "Ann Fay"], [leaves("Ann")])
    == [none, :division("Teen")]
}

test "a withdrawn routine frees its other places" {
  changes: List<Change> = [leaves("Ann"), swaps("Fay", "Bea")]
  expect limits_hit(limited(per_dancer: 1, teens: 1), ["Ann Di", "Fay Eve", "Bea"], changes)
    == [none, :dancer("Bea"), none]
}

test "a place that's held for a routine that can't go on doesn't upset the coach's order" {
  // A and B both want Cy. A also wants Fay, who is free because C can't have Eve.
  changes: List<Change> = [
    swaps("Ann", "Fay"),
    swaps("Bea", "Cy"),
    swaps("Di", "Cy"),
    swaps("Gus", "Eve"),
  ]
  expect limits_hit(limited(per_dancer: 1), ["Ann Bea", "Di", "Fay Gus", "Eve"], changes)
    == [none, :dancer("Cy"), :dancer("Eve"), none]
}

test "a freed place can settle another routine, which frees a place in turn" {
  // A gets Eve, so B frees Fay for C. C keeps Ida, so D frees Kit for E, which gets Cy before F.
  casts = ["Gus", "Fay Hal", "Ida Jo", "Kit Lou", "Ann Bea", "Di"]
  changes: List<Change> = [
    swaps("Gus", "Eve"),
    swaps("Hal", "Eve"),
    swaps("Jo", "Fay"),
    swaps("Lou", "Ida"),
    swaps("Ann", "Kit"),
    swaps("Bea", "Cy"),
    swaps("Di", "Cy"),
  ]
  expect limits_hit(limited(per_dancer: 1), casts, changes)
    == [none, :dancer("Eve"), none, :dancer("Ida"), none, :dancer("Cy")]
}

test "of routines that want each other's places, the one listed first goes on" {
  changes: List<Change> = [swaps("Bea", "Cy"), swaps("Di", "Fay"), swaps("Gus", "Ann")]
  expect limits_hit(limited(per_dancer: 1), ["Ann Bea", "Cy Di", "Fay Gus"], changes)
    == [none, :dancer("Cy"), :dancer("Ann")]
}

test "a routine that waits behind a ring keeps its turn" {
  // A and B both want Cy. A also wants Fay, who is free once C has won its ring with D.
  casts = ["Ann Bea", "Di", "Gus Hal", "Jo Ida Fay Kit"]
  changes: List<Change> = [
    swaps("Ann", "Fay"),
    swaps("Bea", "Cy"),
    swaps("Di", "Cy"),
    swaps("Hal", "Ida"),
    swaps("Jo", "Gus"),
  ]
  expect limits_hit(limited(per_dancer: 1), casts, changes)
    == [none, :dancer("Cy"), none, :dancer("Gus")]
}

test "an entry that was over a limit already doesn't upset the coach's order" {
  // A and B both want Cy. A also wants Fay, who is free because D was Eve's second entry.
  changes: List<Change> = [swaps("Ann", "Fay"), swaps("Bea", "Cy"), swaps("Di", "Cy")]
  expect limits_hit(limited(per_dancer: 1), ["Ann Bea", "Di", "Eve", "Eve Fay"], changes)
    == [none, :dancer("Cy"), none, :dancer("Eve")]
}

test "a ring is broken without taking a paid place, if it can be" {
  // B and C both paid for Cy. If A won its ring with B, then C would lose Cy without changing.
  changes: List<Change> = [swaps("Bea", "Cy"), swaps("Di", "Ann")]
  expect limits_hit(limited(per_dancer: 1), ["Ann Bea", "Cy Di", "Cy"], changes)
    == [:dancer("Cy"), :dancer("Cy"), none]
}

test "the reason is the place that a routine lost, and not one that its withdrawal freed" {
  // A can't have Eve. Only because of that does B get Ann.
  changes: List<Change> = [swaps("Bea", "Eve"), swaps("Di", "Ann")]
  expect limits_hit(limited(per_dancer: 1), ["Ann Bea", "Di", "Eve"], changes)
    == [:dancer("Eve"), none, none]
}

test "entries that were over a limit already are reported, unless the changes mend that" {
  expect limits_hit(limited(solos: 1), ["Di", "Di"], []) == [none, :dancer_in_size("Di", "Solo")]
  expect limits_hit(limited(solos: 1), ["Di", "Di"], [swaps("Di", "Fay", "A")]) == [none, none]
}

test "a limit of zero admits nothing" {
  expect limits_hit(limited(teens: 0), ["Di", "Ann"], []) == [:division("Teen"), none]
}
