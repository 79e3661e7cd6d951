// One adviser's commission on one day. It's always worked out afresh from their bookings, so no
// saved total can go stale when a trip is canceled. proofs/ledger.stet says what's proved about it.
part proofs/ledger

import time { Date, YearMonth }
import ../share/booking { Details }
import ../share/money { Money, Rate, commission_on }
import ../share/tiers { Plan, Tiers, plan_for, rate_for, tiers_for }
import ./state { Booking }

pub type Ledger {
  pub readonly bookings: List<Booking>,
  pub readonly plans: List<Plan>,
  pub readonly today: Date,
  sales: Map<YearMonth, Money>,
}
  claim every month: YearMonth {
    (@sales.get(month) else 0).units == cents_sold(@bookings, month)
  }

pub fn Ledger.new(take bookings: List<Booking>, take plans: List<Plan>, today: Date) -> Ledger {
  claim identical(result.bookings, old bookings) and identical(result.plans, old plans)
  claim result.today == today

  var sales = Map<YearMonth, Money>()
  for booking in bookings {
    if booking.status is :accepted {
      sales.get_or_insert(booking.details.month(), 0) += booking.details.value
    }
  }

  Ledger { bookings, plans, today, sales }
}

pub fn Ledger.sales_in(self, month: YearMonth) -> Money {
  claim result.units == cents_sold(@bookings, month)

  @sales.get(month) else 0
}

pub fn Ledger.tiers_in(self, month: YearMonth) -> Tiers { tiers_for(@plans, month) }

pub fn Ledger.rate_in(self, month: YearMonth) -> Rate {
  claim @is_best_rate_in(result, month)

  rate_for(@tiers_in(month), @sales_in(month))
}

pub fn Ledger.has_departed(self, booking: Booking) -> Bool { booking.details.departs_on < @today }

// What a booking earns in all, whether or not its trip has departed.
pub fn Ledger.commission(self, booking: Booking) -> Money {
  claim @is_commission_for(result, booking)

  if booking.status is not :accepted { return 0 }
  commission_on(booking.details.value, @rate_in(booking.details.month()))
}

pub fn Ledger.earned_on(self, booking: Booking) -> Money {
  claim @is_earned_on(result, booking)

  if @has_departed(booking) { @commission(booking) } else { 0 }
}

pub fn Ledger.waiting_on(self, booking: Booking) -> Money {
  claim result == if booking.details.departs_on < @today { 0 } else { @commission(booking) }

  @commission(booking) - @earned_on(booking)
}

// The commission on departed trips, including any that's already on statements.
pub fn Ledger.earned(self) -> Money { @bookings.sum(booking => @earned_on(booking)) }

pub fn Ledger.waiting(self) -> Money { @bookings.sum(booking => @waiting_on(booking)) }

// The rate that a booking's month would have if it were accepted too.
pub fn Ledger.rate_with(self, booking: Booking) -> Rate {
  month = booking.details.month()
  rate_for(@tiers_in(month), @sales_in(month) + booking.details.value)
}

// ## What a cancellation would do

// `own` is the commission on the booking itself, and `repriced` is what the month's other bookings
// would lose. `off_statement` is the part of both that's on trips that have left. It comes off the
// next statement, whether or not it has been paid.
pub data Loss { rate: Rate, rate_after: Rate, own: Money, repriced: Money, off_statement: Money }

// The rate that an accepted booking's month would have without it.
pub fn Ledger.rate_without(self, booking: Booking) -> Rate {
  month = booking.details.month()
  rate_for(@tiers_in(month), @sales_in(month) - booking.details.value)
}

pub fn Ledger.holds_up_tier(self, booking: Booking) -> Bool {
  booking.status is :accepted and @rate_without(booking) < @rate_in(booking.details.month())
}

pub fn Ledger.loss_if_canceled(self, booking: Booking) -> Loss {
  claim @is_loss_for(result, booking)

  month = booking.details.month()
  var loss = Loss {
    rate: @rate_in(month),
    rate_after: @rate_without(booking),
    own: @commission(booking),
    repriced: 0,
    off_statement: @earned_on(booking),
  }

  for other in @bookings {
    if other.status is not :accepted or other.details.month() != month or other.id == booking.id {
      continue
    }

    lost = @commission(other) - commission_on(other.details.value, loss.rate_after)
    loss.repriced += lost
    if @has_departed(other) { loss.off_statement += lost }
  }

  loss
}

// ## What approving a request would do

// `earned` and `waiting` are what those totals would gain, and may be negative.
pub data Gain { rate_after: Rate, earned: Money, waiting: Money }

// For an accepted booking, and details that keep its sale date. This prices only that month, since
// the Review screen needs it for every request.
pub fn Ledger.gain_if_approved(self, booking: Booking, asked: Details) -> Gain {
  claim @is_gain_for(result, booking, asked)

  month = booking.details.month()
  rate = @rate_in(month)
  rate_after = rate_for(@tiers_in(month), @sales_in(month) - booking.details.value + asked.value)
  var gain = Gain { rate_after, earned: 0, waiting: 0 }
  for other in @bookings {
    if other.status is not :accepted or other.details.month() != month { continue }
    was = commission_on(other.details.value, rate)
    if @has_departed(other) { gain.earned -= was } else { gain.waiting -= was }

    (value, departs_on) = if other.id == booking.id {
      (asked.value, asked.departs_on)
    } else {
      (other.details.value, other.details.departs_on)
    }

    now = commission_on(value, rate_after)
    if departs_on < @today { gain.earned += now } else { gain.waiting += now }
  }

  gain
}
