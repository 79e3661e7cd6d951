// A slow, plain reading of the brief, in whole cents. It shares no sums with the app, so that the
// tests can compare the two.
import time { Date }
import ../share/booking { Details, Status }
import ../share/money { Money, Price }
import ../share/statement { Line }
import ../share/tiers { Plan, Tier }
import ./helpers { day, month, usual_plan }
import ./state { Booking, Event }

// Few days and round values are drawn, so that ties and totals on a threshold are common.
pub type Drawn {
  pub status: Status,
  pub is_accepted: Bool,
  pub quarter_tiers: Quarters,
  pub cents: Cents,
  pub sold: Step,
  pub departs: Step,
}

type Quarters = Int where 1 <= it <= 5
type Cents = Int where -1 <= it <= 1
pub type Step = Int where 0 <= it <= 5

// Two steps fall in each month: its first day and its last.
pub fn date_at(step: Int) -> Date {
  which = month("2027-01").plus_months(step / 2) else panic("too late")
  if step % 2 == 0 { which.first_day() } else { which.last_day() }
}

pub fn booking_from(number: Int, drawn: Drawn) -> Booking {
  var booking = Booking {
    id: number.zero_pad(4),
    status: :accepted,
    history: [],
    details: Details {
      ..helpers.details("R{number}"),
      value: Price.of(Money.units(drawn.quarter_tiers * 250_000 + drawn.cents))
        else panic("too much"),
      sold_on: date_at(drawn.sold),
      departs_on: date_at(drawn.sold + drawn.departs),
    },
  }

  if not drawn.is_accepted { set_status(edit booking, drawn.status, date_at(drawn.sold)) }
  booking
}

// Gives a booking this status, and records it in the history if that's a cancellation.
pub fn set_status(edit booking: Booking, status: Status, on: Date) {
  booking.status = status
  if status == :canceled {
    booking.history.push(Event { at: on.start_of_day(), by: "ann", action: :cancel })
  }
}

pub const plans: List<Plan> = [
  usual_plan,
  Plan {
    starts: month("2027-03"),
    tiers: [Tier { from: 0, rate: 0 }, Tier { from: 7_500, rate: 33.33 }],
  },
]

// In hundredths of a percent, by the plans above.
pub fn rate(bookings: [Booking], sold_on: Date) -> Int {
  var total = 0
  for booking in bookings {
    is_same_month = "{booking.details.sold_on}"[..7] == "{sold_on}"[..7]
    if booking.status == :accepted and is_same_month { total += booking.details.value.units }
  }

  if sold_on >= day("2027-03-01") {
    return if total >= 750_000 { 3_333 } else { 0 }
  }

  if total >= 2_000_000 { 1_000 } else if total >= 1_000_000 { 800 } else { 500 }
}

// The commission on the trips that depart before `until`.
pub fn earned(bookings: [Booking], until: Date) -> Int {
  var total = 0
  for booking in bookings {
    if booking.status != :accepted or booking.details.departs_on >= until { continue }
    exact = booking.details.value.units * rate(bookings, booking.details.sold_on)
    total += exact / 10_000 + (if exact % 10_000 >= 5_000 { 1 } else { 0 })
  }

  total
}

// Gives the id of each canceled trip that a statement with these lines lists, and the day in UTC
// that it was canceled. The bookings are in the order that they were handed in.
pub fn canceled_trips(bookings: [Booking], lines: [Line]) -> List<(Text, Date)> {
  var listed = List<(Text, Date)>()
  for step in 0..=5 {
    sold_on = date_at(step)
    is_deducted = lines.any(
      line => line.reason.label == "Month repriced"
        and line.earned < line.earlier
        and "{line.details.sold_on}"[..7] == "{sold_on}"[..7]
    )
    for booking in bookings {
      if is_deducted and booking.status == :canceled and booking.details.sold_on == sold_on {
        listed.push((booking.id, time.date(booking.history[booking.history.size - 1].at)))
      }
    }
  }

  listed
}
