// Amounts of money and numbers of shares, both exact.

pub type Cents = Decimal(2)
pub type Money = Cents where it >= 0

pub type Billionths = Decimal(9)
pub type Shares = Billionths where it >= 0

// A total has outgrown its type, which for shares is about nine billion.
pub data TooLarge {}
