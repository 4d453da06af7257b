// Amounts are exact, in whole cents.
pub type Money = Decimal(2)

// What something is worth, or what it cost.
pub type Value = Money where it >= 0, "Enter an amount of zero or more."
