// Amounts are exact, in whole cents.
pub type Money = Decimal(2)

// What something is worth, or what it cost.
pub type Value = Money where it >= 0, "Enter an amount of zero or more."

// What someone paid. The upper limit keeps every total far from overflowing.
pub type Payment = Money where 0 < it <= 10_000, "Enter an amount from 0.01 to 10,000."
