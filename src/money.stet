// Amounts of money, and how they're printed.

pub type Dollars = Int where it >= 0

pub fn dollars(amount: Int) -> Text { "${amount.with_commas()}" }
