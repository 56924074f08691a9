import ./roster { Change }
import ./samples { amend_early, leaves, sample_rules, sample_team, swaps }

const late = Terms { refund_percent: 50, change_fee: 10 }

// The charge for Storm, whose five dancers paid this much between them.
fn storm_charge(terms: Terms, changes: List<Change>, paid: Amount = 200) -> Charge {
  var team = sample_team()
  team.entries[0].paid = paid
  charge_for(sample_rules(), terms, amend_early(sample_rules(), team, changes).routines[0])
}

fn Charge.figures(self) -> Text {
  "{@fee} + {@forfeited} + {@change_fee} - {@paid} = {@adjustment}"
}

test "a smaller group can cost more" {
  expect storm_charge(Terms {}, [leaves("Eve")]).figures()
    == "220.00 + 0.00 + 0.00 - 200.00 = 20.00"
}

test "a late swap costs just the change fee" {
  expect storm_charge(late, [swaps("Cy", "Fay")]).figures()
    == "200.00 + 0.00 + 10.00 - 200.00 = 10.00"
}

test "only an overpayment is forfeited" {
  expect storm_charge(late, [leaves("Eve")], 300).figures()
    == "220.00 + 40.00 + 10.00 - 300.00 = -30.00"
}

test "a withdrawal has no change fee, and its refund is rounded down" {
  changes: List<Change> = [leaves("Bea"), leaves("Cy")]
  expect storm_charge(Terms {}, changes).figures() == "0.00 + 0.00 + 0.00 - 200.00 = -200.00"
  expect storm_charge(late, changes, 200.01).figures() == "0.00 + 100.01 + 0.00 - 200.01 = -100.00"
}

test "a fee that's too large to count is refused" {
  var rules = sample_rules()
  rules.sizes["Small"].fee = :per_dancer(Money.units(Int.max_value()))
  expect amend_early(rules, sample_team(), [leaves("Eve")]) fails TooLarge {}
}
