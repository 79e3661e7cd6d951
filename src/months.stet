// One adviser's month of sales: its tier, its bookings, and the cancellations that would drop it.
import time { YearMonth }
import server/backend { Now, User }
import ../share/booking { Details, Status }
import ../share/money { Money, Rate }
import ../share/tiers { Tiers, plan_for }
import ./access
import ./account
import ./ledger { Ledger, Loss, cents_sold }
import ./state { Booking, State }

// An accepted booking. It has a `risk` if it hasn't departed, and canceling it would drop the tier.
pub data Sale { key id: Text, details: Details, commission: Money, has_departed: Bool, risk: Loss? }

// `tiers` is none if the manager hasn't set any for this month. The sales are in date order.
pub data Month {
  key month: YearMonth,
  tiers: Tiers?,
  total: Money,
  rate: Rate,
  in_review: Money,
  canceled: Money,
  earned: Money,
  waiting: Money,
  sales: List<Sale>,
}

pub data MonthPage { adviser: Text, month: Month }

export query get(user: User, db: State, now: Now, adviser_id: Text, month: YearMonth) -> MonthPage {
  claim if succeeds {
    describes(result.month, access.books(db, access.viewer(user), adviser_id, now).ledger, month)
  }

  books = access.books(db, access.viewer(user), adviser_id, now)
  MonthPage { adviser: account.name_of(db, adviser_id), month: summarize(books.ledger, month) }
}

pub fn summarize(ledger: Ledger, month: YearMonth) -> Month {
  claim describes(result, ledger, month)

  sold = ledger.bookings.filter(booking => booking.details.month() == month)
  accepted = sold.filter(it => it.status is :accepted).sorted_by(it => it.details.sold_on)
  Month {
    month,
    tiers: plan_for(ledger.plans, month)?.tiers,
    total: ledger.sales_in(month),
    rate: ledger.rate_in(month),
    in_review: value_of(sold, :submitted),
    canceled: value_of(sold, :canceled),
    earned: sold.sum(booking => ledger.earned_on(booking)),
    waiting: sold.sum(booking => ledger.waiting_on(booking)),
    sales: accepted.map(booking => sale(ledger, booking)),
  }
}

pub fn value_of(bookings: [Booking], status: Status) -> Money {
  bookings.filter(it => it.status == status).sum(it => it.details.value)
}

fn sale(ledger: Ledger, booking: Booking) -> Sale {
  claim is_sale_for(result, ledger, booking)

  has_departed = ledger.has_departed(booking)
  is_warned = not has_departed and ledger.holds_up_tier(booking)
  Sale {
    id: booking.id,
    details: booking.details,
    commission: ledger.commission(booking),
    has_departed,
    risk: if is_warned { ledger.loss_if_canceled(booking) } else { none },
  }
}

// ## What the claims mean

// The month lists each of its accepted bookings, and no others.
pub spec fn describes(shown: Month, ledger: Ledger, month: YearMonth) -> Bool {
  shown.month == month
    and shown.total.units == cents_sold(ledger.bookings, month)
    and shown.rate == ledger.rate_in(month)
    and shown.sales.size == ledger.bookings.count(booking => is_counted_in(booking, month))
    and (every sale in shown.sales {
      any booking in ledger.bookings {
        is_counted_in(booking, month) and is_sale_for(sale, ledger, booking)
      }
    })
    and every booking in ledger.bookings {
      if is_counted_in(booking, month) {
        any sale in shown.sales { is_sale_for(sale, ledger, booking) }
      }
    }
}

pub spec fn is_counted_in(booking: Booking, month: YearMonth) -> Bool {
  booking.status == :accepted and booking.details.sold_on.year_month() == month
}

// `ledger.canceling` shows that a booking holds up its tier just when canceling it lowers the rate.
pub spec fn is_at_risk(ledger: Ledger, booking: Booking) -> Bool {
  booking.details.departs_on >= ledger.today and ledger.holds_up_tier(booking)
}

pub spec fn is_sale_for(sale: Sale, ledger: Ledger, booking: Booking) -> Bool {
  sale.id == booking.id
    and sale.details == booking.details
    and sale.commission == ledger.commission(booking)
    and sale.has_departed == (booking.details.departs_on < ledger.today)
    and if sale.risk is some(loss) {
      is_at_risk(ledger, booking) and ledger.is_loss_for(loss, booking)
    } else {
      not is_at_risk(ledger, booking)
    }
}
