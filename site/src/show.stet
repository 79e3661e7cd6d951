// How figures are written, so that they read the same on every screen.
import locale
import time { YearMonth }
import ../../share/booking { Details }
import ../../share/money { Currency, Money, Rate }

pub fn money(amount: Money, currency: Currency) -> Text { locale.money(amount, currency.code) }

// For a threshold, which is nearly always a round figure.
pub fn round_money(amount: Money, currency: Currency) -> Text {
  locale.money(amount, currency.code, decimals: if amount.units % 100 == 0 { 0 } else { 2 })
}

pub fn rate(percent: Rate) -> Text { "{locale.number(percent)}%" }

pub fn rate_change(from: Rate, to: Rate) -> Text {
  if from == to { rate(to) } else { "{rate(from)} → {rate(to)}" }
}

pub fn month(which: YearMonth) -> Text { locale.date(which.first_day(), :month_and_year) }

// Gives the name, the old value and the new one of each detail that differs.
pub fn differences(was: Details, now: Details, currency: Currency) -> List<(Text, Text, Text)> {
  compared: List<(Text, Text, Text)> = [
    ("Reference", was.reference, now.reference),
    ("Traveler", was.traveler, now.traveler),
    ("Trip", was.trip, now.trip),
    ("Value", money(was.value, currency), money(now.value, currency)),
    ("Sale date", locale.date(was.sold_on), locale.date(now.sold_on)),
    ("Departure", locale.date(was.departs_on), locale.date(now.departs_on)),
  ]

  compared.filter(it => it.1 != it.2)
}
