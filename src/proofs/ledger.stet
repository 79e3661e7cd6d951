// What's proved about ledger.stet: the spec functions that its claims name, and what follows from
// them. None of this runs, and it mustn't be merged with the code that it checks.
part of ledger

// ## Commission

// A month's sales, as the brief has them: the accepted bookings that were sold in it.
pub spec fn cents_sold(bookings: [Booking], month: YearMonth) -> Int {
  bookings.sum(booking => {
    Details { sold_on, value, .. } = booking.details
    is_in_month = sold_on.year == month.year and sold_on.month == month.month
    if booking.status == :accepted and is_in_month { value.units } else { 0 }
  })
}

// It's the best rate of the month's plan that the month's sales have reached.
pub spec fn Ledger.is_best_rate_in(self, rate: Rate, month: YearMonth) -> Bool {
  plan = plan_for(@plans, month) else return true
  (any tier in plan.tiers {
    tier.rate == rate and tier.from.units <= cents_sold(@bookings, month)
  })
    and every tier in plan.tiers {
      tier.rate <= rate or tier.from.units > cents_sold(@bookings, month)
    }
}

pub spec fn Ledger.is_commission_for(self, amount: Money, booking: Booking) -> Bool {
  if booking.status == :accepted {
    amount == commission_on(booking.details.value, @rate_in(booking.details.sold_on.year_month()))
  } else {
    amount == 0
  }
}

// A trip that has left has earned all of its commission. And nothing is payable on one that hasn't,
// or that doesn't stand accepted.
pub spec fn Ledger.is_earned_on(self, amount: Money, booking: Booking) -> Bool {
  (booking.details.departs_on >= @today or amount == @commission(booking))
    and (amount == 0 or (booking.status == :accepted and @today > booking.details.departs_on))
}

// ## What a cancellation would do

pub spec fn Ledger.is_loss_for(self, loss: Loss, booking: Booking) -> Bool {
  loss.rate == @rate_in(booking.details.month())
    and loss.rate_after == @rate_without(booking)
    and loss.own == @commission(booking)
    and loss.repriced.units == @bookings.sum(other => @cents_lost(other, booking, loss.rate_after))
    and loss.off_statement.units
      == @earned_on(booking).units
        + @bookings.sum(other => @cents_taken_back(other, booking, loss.rate_after))
}

// What one booking loses when another is canceled.
pub spec fn Ledger.cents_lost(self, other: Booking, canceled: Booking, rate_after: Rate) -> Int {
  if other.status == :accepted
      and other.id != canceled.id
      and other.details.month() == canceled.details.month() {
    @commission(other).units - commission_on(other.details.value, rate_after).units
  } else {
    0
  }
}

// The same, but only if its trip has departed.
pub spec fn Ledger.cents_taken_back(
  self,
  other: Booking,
  canceled: Booking,
  rate_after: Rate,
) -> Int {
  if other.details.departs_on < @today { @cents_lost(other, canceled, rate_after) } else { 0 }
}

// `after` is any ledger that's like `before`, but with one accepted booking canceled.
pub proof fn canceling(before: Ledger, after: Ledger, at: Size, other: Booking) {
  require at < before.bookings.size and before.bookings[at].status == :accepted
  require identical(after.plans, before.plans)
  require identical(
    after.bookings,
    before.bookings[..at]
      + [Booking { ..before.bookings[at], status: :canceled }]
      + before.bookings[at + 1..],
  )

  spec canceled = before.bookings[at]
  spec month = canceled.details.month()

  // The month of the sale is repriced as was foretold, and no other month is touched.
  claim after.rate_in(month) == before.rate_without(canceled)
  claim before.holds_up_tier(canceled) == (after.rate_in(month) < before.rate_in(month))
  claim if other.details.month() != month { after.commission(other) == before.commission(other) }

  // Nobody gains by a cancellation.
  claim after.commission(other) <= before.commission(other)
}

// The cost that's foretold is all that the adviser would lose, to the cent.
pub proof fn loss_is_foretold(before: Ledger, after: Ledger, at: Size, loss: Loss) {
  require at < before.bookings.size and before.bookings[at].status == :accepted
  require every i, other in before.bookings { i == at or other.id != before.bookings[at].id }
  require identical(after.plans, before.plans) and after.today == before.today
  require identical(
    after.bookings,
    before.bookings[..at]
      + [Booking { ..before.bookings[at], status: :canceled }]
      + before.bookings[at + 1..],
  )
  require before.is_loss_for(loss, before.bookings[at])

  claim loss.own.units + loss.repriced.units
    == before.bookings.sum(it => before.commission(it).units)
      - after.bookings.sum(it => after.commission(it).units)

  spec canceled = before.bookings[at]
  prove every i, other in before.bookings {
    before.commission(other).units - after.commission(after.bookings[i]).units
      == if i == at { loss.own.units } else { before.cents_lost(other, canceled, loss.rate_after) }
  } by {
    canceling(before, after, at, other)
  }
}

// ## What approving a request would do

pub spec fn Ledger.is_gain_for(self, gain: Gain, booking: Booking, asked: Details) -> Bool {
  month = booking.details.month()
  gain.rate_after
      == rate_for(@tiers_in(month), @sales_in(month) - booking.details.value + asked.value)
    and gain.earned.units
      == @bookings.sum(other => @cents_gained(other, booking, asked, gain.rate_after, true))
    and gain.waiting.units
      == @bookings.sum(other => @cents_gained(other, booking, asked, gain.rate_after, false))
}

// What one booking adds to the commission on departed trips, or to that on the rest.
pub spec fn Ledger.cents_gained(
  self,
  other: Booking,
  changed: Booking,
  asked: Details,
  rate_after: Rate,
  is_departed: Bool,
) -> Int {
  if other.status != :accepted or other.details.month() != changed.details.month() { return 0 }
  details = if other.id == changed.id { asked } else { other.details }
  was = if (other.details.departs_on < @today) == is_departed {
    @commission(other).units
  } else {
    0
  }

  now = if (details.departs_on < @today) == is_departed {
    commission_on(details.value, rate_after).units
  } else {
    0
  }

  now - was
}

// What's foretold is what approval does, to the cent. `after` is any ledger that's like `before`,
// but with one accepted booking given the details that were asked for.
pub proof fn gain_is_foretold(
  before: Ledger,
  after: Ledger,
  at: Size,
  approved: Booking,
  gain: Gain,
) {
  require at < before.bookings.size and before.bookings[at].status == :accepted
  require every i, other in before.bookings { i == at or other.id != before.bookings[at].id }
  require approved.status == :accepted
    and approved.details.sold_on == before.bookings[at].details.sold_on
  require identical(after.plans, before.plans) and after.today == before.today
  require identical(after.bookings, before.bookings[..at] + [approved] + before.bookings[at + 1..])
  require before.is_gain_for(gain, before.bookings[at], approved.details)

  claim gain.rate_after == after.rate_in(approved.details.month())
  claim gain.earned.units
    == after.bookings.sum(it => after.earned_on(it).units)
      - before.bookings.sum(it => before.earned_on(it).units)
  claim gain.waiting.units
    == after.bookings.sum(it => after.waiting_on(it).units)
      - before.bookings.sum(it => before.waiting_on(it).units)

  spec booking = before.bookings[at]
  prove every month: YearMonth {
    cents_sold(after.bookings, month)
      == cents_sold(before.bookings, month)
        + if month == booking.details.month() {
          approved.details.value.units - booking.details.value.units
        } else {
          0
        }
  }

  prove gain.rate_after == after.rate_in(approved.details.month())
  prove every i, other in before.bookings {
    after.earned_on(after.bookings[i]).units - before.earned_on(other).units
      == before.cents_gained(other, booking, approved.details, gain.rate_after, true)
  }

  prove every i, other in before.bookings {
    after.waiting_on(after.bookings[i]).units - before.waiting_on(other).units
      == before.cents_gained(other, booking, approved.details, gain.rate_after, false)
  }

  prove after.bookings.sum(it => after.waiting_on(it).units)
      - before.bookings.sum(it => before.waiting_on(it).units)
    == before.bookings.sum(
      it => before.cents_gained(it, booking, approved.details, gain.rate_after, false)
    )
}
