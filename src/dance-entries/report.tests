// Reads the printed report back as a coach would, and compares it with the result. The wording of
// the reasons is tested in wording.tests.
import dance_entries { Award, Share }
import ../generated_cases { World, crowded_case, tangled_case }
import ../plain_model { Case }
import ../samples { early, sample_rules }

// Returns results with their rules. In the crowded one, a single withdrawal loses many awards.
fn varied_results(world: World, seed: u32) -> List<(Rules, Amendment)> {
  var crowded = crowded_case(seed)
  crowded.rules.awards = Map.of_pairs([
    ("any", Award {}),
    ("whole team", Award { min_routines: crowded.team.entries.size }),
  ])
  [world.case(), crowded].map(case => (case.rules, case.amended()))
}

// Returns the lines below a heading, without the indent that they all have.
fn lines_under(report: Str, heading: Str) -> List<Text> {
  var lines = List<Text>(), current_heading = ""
  for line in report.lines() {
    if line.strip_prefix("  ") is some(rest) {
      if current_heading == heading { lines.push(rest) }
    } else {
      current_heading = line
    }
  }

  lines
}

// Returns the title of each routine below a heading, and what's said of it on that line.
fn routines_under(report: Str, heading: Str) -> List<(Text, Text)> {
  lines_under(report, heading)
    .filter(line => not line.starts_with(" "))
    .map(line => split_at(line, ": "))
}

fn split_at(line: Str, separator: Str) -> (Text, Text) {
  (before, rest) = line.cut_text(separator)
  after = rest else panic("`{line}` should have `{separator}`")
  (before, after)
}

test "the report shows every withdrawal, and only survivors as going on" (world: World, seed: u32) {
  for (rules, amendment) in varied_results(world, seed) {
    var withdrawals = List<(Text, Text)>(), survivors = List<Text>()
    for routine in amendment.routines {
      match routine.after {
        :withdrawn(reason) => withdrawals.push((routine.entry.title, reason_text(reason)))
        :qualifies(_) => survivors.push(routine.entry.title)
      }
    }

    report = render(rules, early, amendment)
    going_on = routines_under(report, "Amended") + routines_under(report, "Unchanged")
    expect routines_under(report, "Withdrawn") == withdrawals
    expect going_on.map(((title, _)) => title).sorted() == survivors.sorted()
  }
}

// Returns the lines below each withdrawn routine, apart from those that list its dancers.
fn remarks_by_title(report: Str) -> Map<Text, List<Text>> {
  var remarks = Map<Text, List<Text>>(), title = ""
  for line in lines_under(report, "Withdrawn") {
    if line.strip_prefix("  ") is some(remark) {
      if ["out: ", "in: ", "cast: "].any(label => remark.starts_with(label)) { continue }
      remarks.get_or_insert(title, []).push(remark)
    } else {
      title = split_at(line, ": ").0
    }
  }

  remarks
}

// Counts the paid entries that had a size and a division, and that the limit applied to.
fn Case.paid_entries_under(self, limit: Limit) -> Int {
  @as_paid().count(paid => match limit {
    :dancer(name) => paid.cast.has(name)
    :dancer_in_size(name, size) => paid.cast.has(name) and paid.category.size == size
    :division(division) => paid.category.division == division
  })
}

test "a withdrawal says just what was wrong with the entries as paid" (world: World, seed: u32) {
  var case = each(world.case(), tangled_case(seed))
  if each(false, true) { case.changes = [] }

  amendment = case.amended()
  var expected = Map<Text, List<Text>>()
  for routine in amendment.routines {
    :withdrawn(reason) = routine.after else continue
    edit lines = expected.get_or_insert(routine.entry.title, [])
    if case.plain_category(routine.entry.cast) is some(category) {
      lines.push("was: {category_text(category)}")
    } else {
      :withdrawn(first_reason) = routine.before else panic("it had no category")
      lines.push("didn't qualify as paid for: {reason_text(first_reason)}")
    }

    if reason is :over_limit(limit, allowed) and case.paid_entries_under(limit) > allowed {
      lines.push("the paid entries were already over this limit")
    }
  }

  expect remarks_by_title(render(case.rules, early, amendment)) == expected
}

test "the report shows every lost award" (world: World, seed: u32) {
  for (rules, amendment) in varied_results(world, seed) {
    shown = lines_under(render(rules, early, amendment), "No longer eligible").map(line => {
      (subject, _) = split_at(line, ": ")
      split_at(subject, ", for ")
    })

    expect shown == amendment.lost_awards.map(lost => (lost.title, lost.award))
  }
}

// Reads an amount that has no sign and exactly two decimal places.
fn cents_in(amount: Str) -> i128 {
  (whole, cents) = split_at(amount, ".")
  expect cents.size == 2
  (whole + cents).to_u64() else panic("`{amount}` should be an amount")
}

// Reads words such as "Lee gets back 0.01", and returns the name and the cents owed.
fn read_balance(words: Str) -> (Text, i128) {
  if words.strip_suffix(" owes nothing") is some(name) { return (name, 0) }
  is_owed = words.contains(" owes ")
  (name, amount) = split_at(words, if is_owed { " owes " } else { " gets back " })
  expect cents_in(amount) > 0
  (name, if is_owed { cents_in(amount) } else { -cents_in(amount) })
}

// `shares` has the title, the dancer and the cents of each line below the family's.
data Bill { family: Text, cents: i128, shares: List<(Text, Text, i128)> = [] }

fn read_bills(report: Str) -> List<Bill> {
  var bills = List<Bill>()
  for line in lines_under(report, "Families") {
    if line.strip_prefix("  ") is some(share) {
      (balance, title) = split_at(share, " for ")
      (dancer, cents) = read_balance(balance)
      bills[bills.size - 1].shares.push((title, dancer, cents))
    } else {
      (family, cents) = read_balance(line)
      bills.push(Bill { family, cents })
    }
  }

  bills
}

fn expect_every_cent_shown(rules: Rules, amendment: Amendment) {
  report = render(rules, early, amendment)
  bills = read_bills(report)
  expect bills == amendment.families.map((family, adjustment) => {
    own = amendment.shares.filter(share => share.family == family)
    shares = own.map(share => (share.title, share.dancer, i128(share.adjustment.units)))
    Bill { family, cents: adjustment.units, shares }
  })

  // What's printed adds up by itself, too.
  team_line = report.lines().last()?.strip_suffix(".") else panic("the report ends in a sentence")
  expect read_balance(team_line) == ("The team", bills.sum(bill => bill.cents))
  for bill in bills {
    expect bill.cents == bill.shares.sum(((_, _, cents)) => cents)
  }
}

test "the report shows every family and every share to the cent" (world: World, seed: u32) {
  for (rules, amendment) in varied_results(world, seed) {
    expect_every_cent_shown(rules, amendment)
  }
}

// Generated competitions seldom come within a few cents of zero, and never have large amounts.
test "no amount is too small or too large to show" {
  sizes =
    List.filled_by(200, cents => cents + 1) + List.filled_by(16, power => 10.pow(power + 3) + 1)
  for cents in sizes + sizes.map(size => -size) + [Int.min_value(), Int.max_value()] {
    adjustment = Money.units(cents)
    expect_every_cent_shown(sample_rules(), Amendment {
      entries: [],
      routines: [],
      lost_awards: [],
      charges: [],
      team_adjustment: adjustment,
      shares: [Share { title: "Wren", dancer: "Dev", family: "Rao", adjustment }],
      families: Map.of_pairs([("Rao", adjustment)]),
    })
  }
}

test "the report shows every figure of every charge" (world: World, seed: u32) {
  for (rules, amendment) in varied_results(world, seed) {
    rows = lines_under(render(rules, early, amendment), "Organizer's charges")
    expect rows.last_items(amendment.charges.size).map(row => row.words().list().join(" "))
      == amendment.charges.map(it => {
        "{it.title} {it.fee} {it.forfeited} {it.change_fee} {it.paid} {it.adjustment}"
      })
  }
}
