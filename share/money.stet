// Amounts of money. They're exact, and in the agency's one currency.

pub type Money = Decimal(2)

// What a booking sold for. A form shows the message that follows each `where`.
pub type Price = Money where 0.01 <= it <= 10_000_000, "Enter a value from 0.01 to 10,000,000."

// Each of these is counted in hundredths, as Money is.
pub table Currency | code: Str | label: Str {
  usd              | "USD"     | "US dollar"
  eur              | "EUR"     | "Euro"
  gbp              | "GBP"     | "Pound sterling"
  aud              | "AUD"     | "Australian dollar"
  cad              | "CAD"     | "Canadian dollar"
  chf              | "CHF"     | "Swiss franc"
  inr              | "INR"     | "Indian rupee"
  nzd              | "NZD"     | "New Zealand dollar"
  sek              | "SEK"     | "Swedish krona"
  sgd              | "SGD"     | "Singapore dollar"
  zar              | "ZAR"     | "South African rand"
}
