// What the tests share. A scene starts on 2027-03-01, just after 09:00 UTC.
import time { Date, YearMonth }
import ../share/booking { Details, Reference }
import ../share/money { Price }
import ../share/tiers { Plan, Tier }

pub const usual_plan = Plan {
  starts: YearMonth { year: 2027, month: 1 },
  tiers: [
    Tier { from: 0, rate: 5 },
    Tier { from: 10_000, rate: 8 },
    Tier { from: 20_000, rate: 10 },
  ],
}

pub fn month(text: Str) -> YearMonth { YearMonth.parse(text) else panic("not a month") }

pub fn day(text: Str) -> Date { Date.parse(text) else panic("not a date") }

pub fn details(
  reference: Str,
  value: Price = 1_000,
  sold: Str = "2027-02-10",
  departs: Str = "2027-06-01",
) -> Details {
  Details {
    reference: Reference.of(Text(reference)) else panic("not a reference"),
    traveler: "The Lees",
    trip: "Lisbon",
    value,
    sold_on: day(sold),
    departs_on: day(departs),
  }
}
