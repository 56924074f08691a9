import ./deadlines { Deadline }
import ./money { Amount, Percent, TooLarge }
import ./roster { Change }
import ./samples { amend_early, date, leaves, sample_rules, sample_team, swaps }

// The adjustments of the families Abe, Bell, Cruz, Das and Fox.
fn adjustments(
  changes: List<Change>,
  refund_percent: Percent = 100,
  change_fee: Amount = 0,
  leavers_pay: Bool = false,
) -> List<Money> {
  var rules = sample_rules()
  rules.deadlines = [Deadline { after: date("2026-12-01"), refund_percent, change_fee }]
  amend_early(rules, sample_team(), changes, leavers_pay).families.values()
}

test "sisters share a bill, and those who stay pay the higher rate" {
  expect adjustments([leaves("Eve", "Storm")]) == [-25, 15, 15, 15, 0]
}

test "a substitute pays back the dancer that they replace, even when refunds have ended" {
  expect adjustments([swaps("Cy", "Fay")], refund_percent: 0) == [0, 0, -40, 0, 40]
}

test "a forfeit comes out of the refund" {
  expect adjustments([leaves("Eve", "Echo")], refund_percent: 50) == [-50, 0, 0, 25, 0]
}

test "the new cast shares the change fee, with the odd cents on those listed first" {
  expect adjustments([swaps("Cy", "Fay")], change_fee: 0.07) == [0.03, 0.02, -40, 0.01, 40.01]
}

test "leavers can share the change fee, with the odd cents on those listed first" {
  changes: List<Change> = [leaves("Cy"), swaps("Bea", "Fay")]
  expect adjustments(changes, change_fee: 0.07, leavers_pay: true) == [30, -39.96, -39.97, 15, 55]
}

test "a leaver loses no more than their refund, and the new cast shares the rest" {
  changes: List<Change> = [swaps("Cy", "Fay")]
  expect adjustments(changes, change_fee: 40, leavers_pay: true) == [0, 0, 0, 0, 40]
  expect adjustments(changes, change_fee: 40.01, leavers_pay: true) == [0.01, 0, 0, 0, 40]
  expect adjustments(changes, change_fee: 50, leavers_pay: true) == [4, 2, 0, 2, 42]
}

test "a leaver's refund for one routine doesn't pay the change fee of another" {
  // Eve has 40 of refund for Storm, and 75 for Echo.
  expect adjustments([leaves("Eve")], change_fee: 60, leavers_pay: true) == [5, 20, 20, 45, 0]
}

test "a withdrawal refunds those who paid, and not a substitute" {
  changes: List<Change> = [swaps("Cy", "Fay"), leaves("Bea"), leaves("Di", "Storm")]
  expect adjustments(changes, refund_percent: 25, change_fee: 10) == [-20, -10, -10, -10, 0]
}

test "the largest amount is divided exactly, and a total beyond it is refused" {
  var team = sample_team()
  team.entries[1].paid = Money.units(Int.max_value())
  echo_ends: List<Change> = [leaves("Di", "Echo"), leaves("Eve", "Echo")]
  expect amend_early(sample_rules(), team, echo_ends).families.values().sum()
    == -team.entries[1].paid
  expect amend_early(sample_rules(), team, echo_ends + [leaves("Ann", "Wren")]) fails TooLarge {}
}
