// One adviser's commission on one day. It's always worked out afresh from their bookings, so no
// saved total can go stale when a trip is canceled.
import time { Date, YearMonth }
import ../share/booking { Details }
import ../share/money { Money, Rate, commission_on }
import ../share/tiers { Plan, Tiers, plan_for, rate_for, tiers_for }
import ./state { Booking }

pub type Ledger {
  pub readonly bookings: List<Booking>,
  pub readonly plans: List<Plan>,
  pub readonly today: Date,
  sales: Map<YearMonth, Money>,
}
  claim every month: YearMonth {
    (@sales.get(month) else 0).units == cents_sold(@bookings, month)
  }

// A month's sales, as the brief has them: the accepted bookings that were sold in it.
pub spec fn cents_sold(bookings: [Booking], month: YearMonth) -> Int {
  bookings.sum(booking => {
    Details { sold_on, value, .. } = booking.details
    is_in_month = sold_on.year == month.year and sold_on.month == month.month
    if booking.status == :accepted and is_in_month { value.units } else { 0 }
  })
}

pub fn Ledger.new(take bookings: List<Booking>, take plans: List<Plan>, today: Date) -> Ledger {
  claim identical(result.bookings, old bookings) and identical(result.plans, old plans)
  claim result.today == today

  var sales = Map<YearMonth, Money>()
  for booking in bookings {
    if booking.status is :accepted {
      sales.get_or_insert(booking.details.month(), 0) += booking.details.value
    }
  }

  Ledger { bookings, plans, today, sales }
}

pub fn Ledger.sales_in(self, month: YearMonth) -> Money {
  claim result.units == cents_sold(@bookings, month)

  @sales.get(month) else 0
}

pub fn Ledger.tiers_in(self, month: YearMonth) -> Tiers { tiers_for(@plans, month) }

pub fn Ledger.rate_in(self, month: YearMonth) -> Rate {
  // It's the best rate of the month's plan that the month's sales have reached.
  claim if plan_for(@plans, month) is some(plan) {
    (any tier in plan.tiers {
      tier.rate == result and tier.from.units <= cents_sold(@bookings, month)
    })
      and every tier in plan.tiers {
        tier.rate <= result or tier.from.units > cents_sold(@bookings, month)
      }
  }

  rate_for(@tiers_in(month), @sales_in(month))
}

pub fn Ledger.has_departed(self, booking: Booking) -> Bool { booking.details.departs_on < @today }

// What a booking earns in all, whether or not its trip has departed.
pub fn Ledger.commission(self, booking: Booking) -> Money {
  claim if booking.status == :accepted {
    result == commission_on(booking.details.value, @rate_in(booking.details.sold_on.year_month()))
  } else {
    result == 0
  }

  if booking.status is not :accepted { return 0 }
  commission_on(booking.details.value, @rate_in(booking.details.month()))
}

pub fn Ledger.earned_on(self, booking: Booking) -> Money {
  claim if booking.details.departs_on < @today { result == @commission(booking) }

  // Nothing is payable on a trip that hasn't left, or that doesn't stand accepted.
  claim if result != 0 {
    booking.status == :accepted and @today > booking.details.departs_on
  }

  if @has_departed(booking) { @commission(booking) } else { 0 }
}

pub fn Ledger.waiting_on(self, booking: Booking) -> Money {
  claim result == if booking.details.departs_on < @today { 0 } else { @commission(booking) }

  @commission(booking) - @earned_on(booking)
}

// The commission on departed trips, including any that's already on statements.
pub fn Ledger.earned(self) -> Money { @bookings.sum(booking => @earned_on(booking)) }

pub fn Ledger.waiting(self) -> Money { @bookings.sum(booking => @waiting_on(booking)) }

// The rate that a booking's month would have if it were accepted too.
pub fn Ledger.rate_with(self, booking: Booking) -> Rate {
  month = booking.details.month()
  rate_for(@tiers_in(month), @sales_in(month) + booking.details.value)
}

// ## What a cancellation would do

// `own` is the commission on the booking itself, and `repriced` is what the month's other bookings
// would lose. `off_statement` is the part of both that's on trips that have left. It comes off the
// next statement, whether or not it has been paid.
pub data Loss { rate: Rate, rate_after: Rate, own: Money, repriced: Money, off_statement: Money }

// The rate that an accepted booking's month would have without it.
pub fn Ledger.rate_without(self, booking: Booking) -> Rate {
  month = booking.details.month()
  rate_for(@tiers_in(month), @sales_in(month) - booking.details.value)
}

pub fn Ledger.holds_up_tier(self, booking: Booking) -> Bool {
  booking.status is :accepted and @rate_without(booking) < @rate_in(booking.details.month())
}

pub fn Ledger.loss_if_canceled(self, booking: Booking) -> Loss {
  claim @is_loss_for(result, booking)

  month = booking.details.month()
  var loss = Loss {
    rate: @rate_in(month),
    rate_after: @rate_without(booking),
    own: @commission(booking),
    repriced: 0,
    off_statement: @earned_on(booking),
  }

  for other in @bookings {
    if other.status is not :accepted or other.details.month() != month or other.id == booking.id {
      continue
    }

    lost = @commission(other) - commission_on(other.details.value, loss.rate_after)
    loss.repriced += lost
    if @has_departed(other) { loss.off_statement += lost }
  }

  loss
}

pub spec fn Ledger.is_loss_for(self, loss: Loss, booking: Booking) -> Bool {
  loss.rate == @rate_in(booking.details.month())
    and loss.rate_after == @rate_without(booking)
    and loss.own == @commission(booking)
    and loss.repriced.units == @bookings.sum(other => @cents_lost(other, booking, loss.rate_after))
    and loss.off_statement.units
      == @earned_on(booking).units
        + @bookings.sum(other => @cents_taken_back(other, booking, loss.rate_after))
}

// What one booking loses when another is canceled.
pub spec fn Ledger.cents_lost(self, other: Booking, canceled: Booking, rate_after: Rate) -> Int {
  if other.status == :accepted
      and other.id != canceled.id
      and other.details.month() == canceled.details.month() {
    @commission(other).units - commission_on(other.details.value, rate_after).units
  } else {
    0
  }
}

// The same, but only if its trip has departed.
pub spec fn Ledger.cents_taken_back(
  self,
  other: Booking,
  canceled: Booking,
  rate_after: Rate,
) -> Int {
  if other.details.departs_on < @today { @cents_lost(other, canceled, rate_after) } else { 0 }
}

// `after` is any ledger that's like `before`, but with one accepted booking canceled.
pub proof fn canceling(before: Ledger, after: Ledger, at: Size, other: Booking) {
  require at < before.bookings.size and before.bookings[at].status == :accepted
  require identical(after.plans, before.plans)
  require identical(
    after.bookings,
    before.bookings[..at]
      + [Booking { ..before.bookings[at], status: :canceled }]
      + before.bookings[at + 1..],
  )

  spec canceled = before.bookings[at]
  spec month = canceled.details.month()

  // The month of the sale is repriced as was foretold, and no other month is touched.
  claim after.rate_in(month) == before.rate_without(canceled)
  claim before.holds_up_tier(canceled) == (after.rate_in(month) < before.rate_in(month))
  claim if other.details.month() != month { after.commission(other) == before.commission(other) }

  // Nobody gains by a cancellation.
  claim after.commission(other) <= before.commission(other)
}

// The cost that's foretold is all that the adviser would lose, to the cent.
pub proof fn loss_is_foretold(before: Ledger, after: Ledger, at: Size, loss: Loss) {
  require at < before.bookings.size and before.bookings[at].status == :accepted
  require every i, other in before.bookings { i == at or other.id != before.bookings[at].id }
  require identical(after.plans, before.plans) and after.today == before.today
  require identical(
    after.bookings,
    before.bookings[..at]
      + [Booking { ..before.bookings[at], status: :canceled }]
      + before.bookings[at + 1..],
  )
  require before.is_loss_for(loss, before.bookings[at])

  claim loss.own.units + loss.repriced.units
    == before.bookings.sum(it => before.commission(it).units)
      - after.bookings.sum(it => after.commission(it).units)

  spec canceled = before.bookings[at]
  prove every i, other in before.bookings {
    before.commission(other).units - after.commission(after.bookings[i]).units
      == if i == at { loss.own.units } else { before.cents_lost(other, canceled, loss.rate_after) }
  } by {
    canceling(before, after, at, other)
  }
}

// ## What approving a request would do

// `earned` and `waiting` are what those totals would gain, and may be negative.
pub data Gain { rate_after: Rate, earned: Money, waiting: Money }

// For an accepted booking, and details that keep its sale date. This prices only that month, since
// the Review screen needs it for every request.
pub fn Ledger.gain_if_approved(self, booking: Booking, asked: Details) -> Gain {
  claim @is_gain_for(result, booking, asked)

  month = booking.details.month()
  rate = @rate_in(month)
  rate_after = rate_for(@tiers_in(month), @sales_in(month) - booking.details.value + asked.value)
  var gain = Gain { rate_after, earned: 0, waiting: 0 }
  for other in @bookings {
    if other.status is not :accepted or other.details.month() != month { continue }
    was = commission_on(other.details.value, rate)
    if @has_departed(other) { gain.earned -= was } else { gain.waiting -= was }

    (value, departs_on) = if other.id == booking.id {
      (asked.value, asked.departs_on)
    } else {
      (other.details.value, other.details.departs_on)
    }

    now = commission_on(value, rate_after)
    if departs_on < @today { gain.earned += now } else { gain.waiting += now }
  }

  gain
}

pub spec fn Ledger.is_gain_for(self, gain: Gain, booking: Booking, asked: Details) -> Bool {
  month = booking.details.month()
  gain.rate_after
      == rate_for(@tiers_in(month), @sales_in(month) - booking.details.value + asked.value)
    and gain.earned.units
      == @bookings.sum(other => @cents_gained(other, booking, asked, gain.rate_after, true))
    and gain.waiting.units
      == @bookings.sum(other => @cents_gained(other, booking, asked, gain.rate_after, false))
}

// What one booking adds to the commission on departed trips, or to that on the rest.
pub spec fn Ledger.cents_gained(
  self,
  other: Booking,
  changed: Booking,
  asked: Details,
  rate_after: Rate,
  is_departed: Bool,
) -> Int {
  if other.status != :accepted or other.details.month() != changed.details.month() { return 0 }
  details = if other.id == changed.id { asked } else { other.details }
  was = if (other.details.departs_on < @today) == is_departed {
    @commission(other).units
  } else {
    0
  }

  now = if (details.departs_on < @today) == is_departed {
    commission_on(details.value, rate_after).units
  } else {
    0
  }

  now - was
}

// What's foretold is what approval does, to the cent. `after` is any ledger that's like `before`,
// but with one accepted booking given the details that were asked for.
pub proof fn gain_is_foretold(
  before: Ledger,
  after: Ledger,
  at: Size,
  approved: Booking,
  gain: Gain,
) {
  require at < before.bookings.size and before.bookings[at].status == :accepted
  require every i, other in before.bookings { i == at or other.id != before.bookings[at].id }
  require approved.status == :accepted
    and approved.details.sold_on == before.bookings[at].details.sold_on
  require identical(after.plans, before.plans) and after.today == before.today
  require identical(after.bookings, before.bookings[..at] + [approved] + before.bookings[at + 1..])
  require before.is_gain_for(gain, before.bookings[at], approved.details)

  claim gain.rate_after == after.rate_in(approved.details.month())
  claim gain.earned.units
    == after.bookings.sum(it => after.earned_on(it).units)
      - before.bookings.sum(it => before.earned_on(it).units)
  claim gain.waiting.units
    == after.bookings.sum(it => after.waiting_on(it).units)
      - before.bookings.sum(it => before.waiting_on(it).units)

  spec booking = before.bookings[at]
  prove every month: YearMonth {
    cents_sold(after.bookings, month)
      == cents_sold(before.bookings, month)
        + if month == booking.details.month() {
          approved.details.value.units - booking.details.value.units
        } else {
          0
        }
  }

  prove gain.rate_after == after.rate_in(approved.details.month())
  prove every i, other in before.bookings {
    after.earned_on(after.bookings[i]).units - before.earned_on(other).units
      == before.cents_gained(other, booking, approved.details, gain.rate_after, true)
  }

  prove every i, other in before.bookings {
    after.waiting_on(after.bookings[i]).units - before.waiting_on(other).units
      == before.cents_gained(other, booking, approved.details, gain.rate_after, false)
  }
}
