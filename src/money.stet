// Exact amounts of money, in whatever currency the organizer uses.

pub type Money = Decimal(2)
pub type Amount = Money where it >= 0
