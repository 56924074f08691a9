// Exact amounts of money, in whatever currency the organizer uses.

pub type Money = Decimal(2)
pub type Amount = Money where it >= 0
pub type Percent = Int where 0 <= it <= 100

pub data TooLarge {}

TooLarge is Shown {
  fn text(self) -> Text { "the amounts are too large to add up" }
}

pub fn add(a: Money, b: Money) -> Money { a.checked_add(b) else fail TooLarge {} }

// Adds an amount to the total that's kept under this name.
pub fn post(edit totals: Map<Text, Money>, name: Text, amount: Money) {
  totals[name] = add(totals.get(name) else 0, amount)
}
