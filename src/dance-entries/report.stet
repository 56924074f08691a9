// Writes an amendment for a coach to read.
import dance_entries {
  Amendment, Category, Charge, Limit, LostAward, Money, Pick, Reason, Routine, Rules,
}
import printf
import time { Date }
import unicode

pub fn render(
  rules: Rules,
  submitted: Date,
  amendment: Amendment,
  picks: Map<Text, Pick> = Map(),
) -> Text {
  affected = amendment.routines.filter(routine => routine.is_affected())
  withdrawn = affected.filter(routine => routine.after is :withdrawn(_))
  amended = affected.filter(routine => routine.after is :qualifies(_))
  unchanged = amendment.routines.filter(routine => not routine.is_affected())
  exceeded = dance_entries.limits_exceeded_as_paid(rules, amendment)
  sections = [
    date_line(rules, submitted),
    section("Substitutes", picks.map(pick_line)),
    section("Withdrawn", withdrawn.flat_map(routine => routine_lines(routine, exceeded))),
    section("Amended", amended.flat_map(routine => routine_lines(routine, exceeded))),
    section("Unchanged", unchanged.map(headline)),
    section("No longer eligible", amendment.lost_awards.map(lost_award_line)),
    section("Organizer's charges", charge_lines(amendment.charges)),
    section("Families", family_lines(amendment)),
    "The team {balance_text(amendment.team_adjustment)}.\n",
  ]
  sections.filter(text => not text.is_empty()).join("\n")
}

// The date is taken on trust, so the coach has to see it to notice a wrong one.
fn date_line(rules: Rules, submitted: Date) -> Text {
  "Submitted on {submitted}, " + match dance_entries.latest_deadline_passed(rules, submitted) {
    some(deadline) => "after the deadline of {deadline}.\n"
    none => "with no deadline passed.\n"
  }
}

// Returns nothing if there are no lines.
fn section(heading: Str, lines: [Text]) -> Text {
  if lines.is_empty() { return "" }
  "{heading}\n" + lines.map(line => "  {printf.replace_control_chars(line)}\n").join("")
}

fn pick_line(title: Text, pick: Pick) -> Text {
  "{title}: " + match pick {
    :joining(names) => names.join(" and ") + if names.size == 1 { " joins" } else { " join" }
    :needs_nobody => "needs nobody"
    :too_late => "too late for substitutes"
    :no_standby_helps => "no standby helps"
  }
}

fn headline(routine: Routine) -> Text {
  "{routine.entry.title}: " + match routine.after {
    :qualifies(category) => category_text(category)
    :withdrawn(reason) => reason_text(reason)
  }
}

// `exceeded` has the limits that the paid entries were over.
fn routine_lines(routine: Routine, exceeded: Set<Limit>) -> List<Text> {
  var lines: List<Text> = [headline(routine)]
  match routine.before {
    :qualifies(category) => if routine.after != routine.before {
      lines.push("  was: {category_text(category)}")
    }
    :withdrawn(reason) => lines.push("  didn't qualify as paid for: {reason_text(reason)}")
  }

  if routine.after is :withdrawn(:over_limit(limit, _)) and exceeded.has(limit) {
    lines.push("  the paid entries were already over this limit")
  }

  groups = [("out", routine.leavers()), ("in", routine.joiners()), ("cast", routine.cast)]
  for (label, names) in groups {
    if not names.is_empty() { lines.push("  {label}: {names.join(", ")}") }
  }

  lines
}

fn category_text(category: Category) -> Text {
  "{category.division} {category.size}, age {category.age}"
}

fn reason_text(reason: Reason) -> Text {
  match reason {
    :no_dancers => "no dancers are left"
    :no_size_for(count) => "no size category takes {count.with_noun("dancer", "dancers")}"
    :no_division_for(age) => "no division takes an average age of {age}"
    :over_limit(limit, allowed) => limit_text(limit, allowed)
  }
}

fn limit_text(limit: Limit, allowed: Int) -> Text {
  over = "would be over the limit of {allowed.with_noun("entry", "entries")}"
  match limit {
    :dancer(name) => "{name} {over}"
    :dancer_in_size(name, size) => "{name} {over} in {size}"
    :division(division) => "the team {over} in {division}"
  }
}

fn lost_award_line(lost: LostAward) -> Text {
  "{lost.title}, for {lost.award}: " + match lost.shortfall {
    :withdrawn => "it's withdrawn"
    :wrong_size(name) | :wrong_division(name) => "it's now in {name}"
    :too_few_dancers(needed) => "it has fewer than {needed} dancers"
    :too_few_routines(needed) => "the team has fewer than {needed} routines that count"
  }
}

fn charge_lines(charges: [Charge]) -> List<Text> {
  if charges.is_empty() { return [] }

  var rows: List<List<Text>> = [
    ["Routine", "New fee", "Forfeited", "Change fee", "Paid", "Adjustment"],
  ]
  for charge in charges {
    amounts: List<Money> = [
      charge.fee,
      charge.forfeited,
      charge.change_fee,
      charge.paid,
      charge.adjustment,
    ]
    rows.push([charge.title] + amounts.map(amount => amount.text()))
  }

  aligned = unicode.format_table(rows, [:left, :right, :right, :right, :right, :right])
  aligned.lines().map(line => "{line}")
}

fn family_lines(amendment: Amendment) -> List<Text> {
  shares_by_family = amendment.shares.group_by(share => share.family)
  var lines = List<Text>()
  for family, adjustment in amendment.families {
    lines.push("{family} {balance_text(adjustment)}")
    for share in shares_by_family.get(family) else continue {
      lines.push("  {share.dancer} {balance_text(share.adjustment)} for {share.title}")
    }
  }

  lines
}

fn balance_text(adjustment: Money) -> Text {
  if adjustment > 0 {
    "owes {adjustment}"
  } else if adjustment < 0 {
    "gets back {adjustment.text().trim_prefix("-")}"
  } else {
    "owes nothing"
  }
}
