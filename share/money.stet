// Amounts of money. They're exact, and in the agency's one currency.

pub type Money = Decimal(2)

// What a booking sold for. A form shows the message that follows each `where`.
pub type Price = Money where 0.01 <= it <= 10_000_000, "Enter a value from 0.01 to 10,000,000."
