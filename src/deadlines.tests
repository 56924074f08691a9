import ./samples { date }

test "a deadline applies from the next day, whatever order they're listed in" {
  var deadlines: List<Deadline> = [
    Deadline { after: date("2027-02-01"), refund_percent: 50, change_fee: 10 },
    Deadline { after: date("2027-03-01"), refund_percent: 0 },
    Deadline { after: date("2027-03-01"), allows_substitutes: false },
  ]
  if each(false, true) { deadlines.reverse() }

  expect terms_on(deadlines, date("2027-02-01")) == Terms {}
  expect terms_on(deadlines, date("2027-02-02")) == Terms { refund_percent: 50, change_fee: 10 }
  expect terms_on(deadlines, date("9999-12-31"))
    == Terms { refund_percent: 0, change_fee: 10, allows_substitutes: false }
}

expect terms_on([], date("2027-02-01")) == Terms {}
