// What the tests share. A scene starts on 2027-03-01, just after 09:00 UTC.
import time { Date }
import ../share/booking { Details, Reference }
import ../share/money { Price }

pub fn day(text: Str) -> Date { Date.parse(text) else panic("not a date") }

pub fn details(
  reference: Str,
  value: Price = 1_000,
  sold: Str = "2027-02-10",
  departs: Str = "2027-06-01",
) -> Details {
  Details {
    reference: Reference.of(Text(reference)) else panic("not a reference"),
    traveler: "The Lees",
    trip: "Lisbon",
    value,
    sold_on: day(sold),
    departs_on: day(departs),
  }
}
