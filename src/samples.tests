// Values that the tests of several modules share.
import time { Date }
import ./ages { AgeRule }
import ./amendments { Amendment, Request }
import ./organizer { Division, Rules, SizeCategory, Span }
import ./roster { Change, Join, Leave, Swap }
import ./teams { Dancer, Entry, Team }

pub fn date(text: Str) -> Date { Date.parse(text) else panic("a test's date is valid") }

// The date of birth of someone who is exactly this old on the sample rules' date.
pub fn born_aged(years: Int) -> Date { Date { year: 2027 - years, month: 1, day: 1 } }

// There's no size for three dancers, and no division below 9 or above 19.
pub fn sample_rules() -> Rules {
  Rules {
    age: AgeRule { on: date("2027-01-01"), rounding: :down },
    sizes: Map.of_pairs([
      ("Solo", SizeCategory { dancers: Span { min: 1, max: 1 }, fee: :per_routine(100) }),
      ("Duet", SizeCategory { dancers: Span { min: 2, max: 2 }, fee: :per_routine(150) }),
      ("Small", SizeCategory { dancers: Span { min: 4, max: 4 }, fee: :per_dancer(55) }),
      ("Large", SizeCategory { dancers: Span { min: 5 }, fee: :per_dancer(40) }),
    ]),
    divisions: Map.of_pairs([
      ("Junior", Division { ages: Span { min: 9, max: 11 } }),
      ("Teen", Division { ages: Span { min: 12, max: 14 } }),
      ("Senior", Division { ages: Span { min: 15, max: 19 } }),
    ]),
  }
}

// Ann and Eve are sisters, and Fay is a spare.
pub fn sample_team() -> Team {
  Team {
    dancers: Map.of_pairs([
      ("Ann", Dancer { family: "Abe", born: born_aged(10) }),
      ("Bea", Dancer { family: "Bell", born: born_aged(11) }),
      ("Cy", Dancer { family: "Cruz", born: born_aged(11) }),
      ("Di", Dancer { family: "Das", born: born_aged(12) }),
      ("Eve", Dancer { family: "Abe", born: born_aged(16) }),
      ("Fay", Dancer { family: "Fox", born: born_aged(13) }),
    ]),
    entries: [
      Entry { title: "Storm", cast: ["Ann", "Bea", "Cy", "Di", "Eve"], paid: 200 },
      Entry { title: "Echo", cast: ["Di", "Eve"], paid: 150 },
      Entry { title: "Wren", cast: ["Ann"], paid: 100 },
    ],
  }
}

pub fn leaves(dancer: Str, routine: Text? = none) -> Change { :leave(Leave { dancer, routine }) }

pub fn swaps(dancer: Str, substitute: Str, routine: Text? = none) -> Change {
  :swap(Swap { dancer, substitute, routine })
}

pub fn joins(dancer: Str, routine: Str) -> Change { :join(Join { dancer, routine }) }

pub const early = Date { year: 2027, month: 1, day: 1 }

pub fn amend_early(
  rules: Rules,
  team: Team,
  changes: List<Change>,
  leavers_pay_change_fee: Bool = false,
) -> Amendment {
  amendments.amend(rules, team, Request { submitted: early, changes, leavers_pay_change_fee })
}
