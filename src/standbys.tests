import ./samples { sample_team }

// Returns what's wrong with a second standby, after Fay.
fn refusal(dancer: Text, routines: List<Text>? = none) -> Text? {
  validate([Standby { dancer: "Fay" }, Standby { dancer, routines }], sample_team()) catch e {
    return "{e}"
  }

  none
}

test "standbys may be any of the team's dancers, or none" {
  expect validate([], sample_team()) succeeds
  expect refusal("Ann") is none
  expect refusal("Ann", ["Echo", "Wren", "Echo"]) is none
}

test "a mistake in a standby is named" {
  expect refusal("Uma") == "standby 2: Uma isn't on the team"
  expect refusal("Fay", ["Echo"]) == "standby 2: Fay is listed twice"
  expect refusal("Ann", ["Echo", "Rain"]) == "standby 2: there's no entry called Rain"
  expect refusal("Ann", [])
    == "standby 2: Ann has an empty list of routines; leave it out to allow any"
}

test "of several bad standbys, the first is named" {
  strangers = [Standby { dancer: "Uma" }, Standby { dancer: "Zoe" }]
  expect validate(strangers, sample_team()) fails StandbyError { number: 1, .. }
}
