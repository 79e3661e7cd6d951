// Amounts and rates. Amounts are exact, and in the agency's one currency.

pub type Money = Decimal(2)

// What a booking sold for. A form shows the message that follows each `where`.
pub type Price = Money where 0.01 <= it <= 10_000_000, "Enter a value from 0.01 to 10,000,000."

pub type Percentage = Decimal(2)
pub type Rate = Percentage where 0 <= it <= 100, "Enter a rate from 0 to 100."

pub fn commission_on(value: Price, rate: Rate) -> Money {
  // It's the nearest cent, and a half goes up.
  claim -5_000 < result.units * 10_000 - value.units * rate.units <= 5_000
  claim 0 <= result <= value

  Money.units((value.units * rate.units + 5_000) / 10_000)
}

expect commission_on(1_234.56, 7.5) == 92.59
expect commission_on(0.10, 5) == 0.01 and commission_on(0.09, 5) == 0

// What several advisers' amounts come to. One's debt can't be paid to another, so it's kept apart.
pub data Payout { payable: Money, owed_back: Money }

pub fn payout(amounts: [Money]) -> Payout {
  claim result.payable.units == amounts.sum(amount => max(amount.units, 0))
  claim result.payable.units - result.owed_back.units == amounts.sum(amount => amount.units)

  // There's enough to pay any of them, whatever the others owe.
  claim every amount in amounts { amount <= result.payable }

  Payout {
    payable: amounts.filter(amount => amount > 0).sum(amount => amount),
    owed_back: amounts.filter(amount => amount < 0).sum(amount => -amount),
  }
}

// Each of these is counted in hundredths, as Money is.
pub table Currency | code: Str | label: Str {
  usd              | "USD"     | "US dollar"
  eur              | "EUR"     | "Euro"
  gbp              | "GBP"     | "Pound sterling"
  aud              | "AUD"     | "Australian dollar"
  cad              | "CAD"     | "Canadian dollar"
  chf              | "CHF"     | "Swiss franc"
  inr              | "INR"     | "Indian rupee"
  nzd              | "NZD"     | "New Zealand dollar"
  sek              | "SEK"     | "Swedish krona"
  sgd              | "SGD"     | "Singapore dollar"
  zar              | "ZAR"     | "South African rand"
}
