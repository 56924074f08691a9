import ./samples { date, sample_team }

fn validate_with(title: Str, cast: List<Text>) {
  var team = sample_team()
  team.entries.push(Entry { title, cast, paid: 0 })
  team.validate(date("2027-01-01"))
}

test "an entry needs a title of its own, and different dancers from the team" {
  validate_with("Lark", ["Ann", "Fay"])
  expect validate_with("Wren", ["Fay"]) fails :repeated_title("Wren")
  expect validate_with("Lark", []) fails :empty_cast("Lark")
  expect validate_with("Lark", ["Zoe"]) fails :unknown_dancer("Lark", "Zoe")
  expect validate_with("Lark", ["Fay", "Ann", "Fay"]) fails :repeated_dancer("Lark", "Fay")
}

test "nobody may be born after ages are taken" {
  sample_team().validate(date("2017-01-01"))
  expect sample_team().validate(date("2016-12-31")) fails :born_too_late("Ann", _)
}
