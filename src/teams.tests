import ./samples { date, sample_team }

fn validate_with(title: Str, cast: List<Text>) {
  var team = sample_team()
  team.entries.push(Entry { title, cast, paid: 0 })
  team.validate(date("2027-01-01"))
}

test "an entry needs a title of its own, and different dancers from the team" {
  validate_with("Lark", ["Ann", "Fay"])
  expect validate_with("Wren", ["Fay"]) fails :repeated_title("Wren")
  expect validate_with("Lark", []) fails :empty_cast("Lark")
  expect validate_with("Lark", ["Zoe"]) fails :unknown_dancer("Lark", "Zoe")
  expect validate_with("Lark", ["Fay", "Ann", "Fay"]) fails :repeated_dancer("Lark", "Fay")
}

test "nobody may be born after ages are taken" {
  sample_team().validate(date("2017-01-01"))
  expect sample_team().validate(date("2016-12-31")) fails :born_too_late("Ann", _)
}

fn validate_families(families: [Text]) {
  var team = sample_team()
  for index, family in families {
    team.dancers["spare {9 - index}"] = Dancer { family, born: date("2014-05-05") }
  }

  team.validate(date("2027-01-01"))
}

test "the first dancer listed whose family is empty or all white space is named" {
  blank = each("", " \t", "\r\n", "\u{a0}", "\u{3000}", "\u{200b}")
  expect validate_families(["Lee", blank, ""]) fails :blank_family("spare 8")
}

test "so is the first whose family begins or ends with white space, if they come earlier" {
  space = each(" ", "\t", "\r\n", "\u{a0}", "\u{3000}", "\u{200b}", "\u{200d}", "\u{feff}")
  padded = each("{space}Lee", "Lee{space}", "{space}李{space}")
  expect validate_families(["Lee", padded, "", " Lee"]) fails :padded_family("spare 8")
  expect validate_families(["Lee", space, padded]) fails :blank_family("spare 8")
}

test "a family name may have white space inside it" {
  expect validate_families(["de la Cruz", "a\u{a0}\u{200d}b", "Voilà", "李", "-"]) succeeds
}
