// An adviser's earnings at a glance: what's payable, what's waiting, and what's at risk.
import fields
import time { YearMonth }
import server/backend { Now, User }
import ../share/booking { Details }
import ../share/money { Money, Rate }
import ./access { Viewer }
import ./account
import ./books { Books }
import ./declines { Declined, undismissed }
import ./ledger { Ledger }
import ./months { Month, describes, is_at_risk, summarize, value_of }
import ./state { State }

// `payable` is what the next statement would come to. `in_review` is sales, and not commission.
pub data Totals { payable: Money, waiting: Money, stated: Money, in_review: Money }

pub data Returned { key id: Text, details: Details, reason: Text }

// The commission that's waiting on the trips that depart in a month.
pub data Departures { key month: YearMonth, trips: Int, commission: Money }

pub data MonthTotals { month: YearMonth, total: Money, rate: Rate, earned: Money, waiting: Money }

pub MonthTotals is fields.Fields

// `at_risk` has each month whose tier one cancellation would drop. It and `months` have the latest
// first.
pub data Earnings {
  adviser_id: Text,
  adviser: Text,
  totals: Totals,
  next_statement: Int,
  returned: List<Returned>,
  declined: List<Declined>,
  this_month: Month,
  at_risk: List<Month>,
  departures: List<Departures>,
  months: List<MonthTotals>,
}

export query get(user: User, db: State, now: Now, adviser_id: Text) -> Earnings {
  claim if succeeds {
    are_earnings_of(result, access.books(db, access.viewer(user), adviser_id, now))
  }

  earnings_of(db, access.viewer(user), adviser_id, now)
}

pub fn earnings_of(db: State, viewer: Viewer, adviser_id: Str, now: Moment) -> Earnings {
  claim if succeeds {
    are_earnings_of(result, access.books(db, viewer, adviser_id, now))
  }

  books = access.books(db, viewer, adviser_id, now)
  ledger = books.ledger
  sold = months_sold(ledger).map(month => summarize(ledger, month))
  at_risk = sold.filter(month => month.sales.any(sale => sale.risk is not none))
  prove every month in sold { describes(month, ledger, month.month) }
  prove every booking in ledger.bookings {
    if is_at_risk(ledger, booking) {
      any month in at_risk { month.month == booking.details.month() }
    }
  } by {
    prove any month in sold { month.month == booking.details.month() }
    prove every month in sold {
      if month.month == booking.details.month() {
        any sale in month.sales { sale.risk is not none }
      }
    }
  }

  Earnings {
    adviser_id,
    adviser: account.name_of(db, adviser_id),
    totals: totals(books),
    next_statement: books.statements.size + 1,
    returned: returned(ledger),
    declined: undismissed(db, adviser_id, ledger),
    this_month: summarize(ledger, ledger.today.year_month()),
    at_risk,
    departures: departures(ledger),
    months: sold.map(it => MonthTotals {
      month: it.month,
      total: it.total,
      rate: it.rate,
      earned: it.earned,
      waiting: it.waiting,
    }),
  }
}

pub fn totals(books: Books) -> Totals {
  claim are_totals_of(result, books)

  Totals {
    payable: books.payable(),
    waiting: books.ledger.waiting(),
    stated: books.stated(),
    in_review: value_of(books.ledger.bookings, :submitted),
  }
}

fn months_sold(ledger: Ledger) -> List<YearMonth> {
  claim every booking in ledger.bookings {
    if booking.status == :accepted { result.has(booking.details.month()) }
  }

  var found = Map<YearMonth, Bool>()
  for at, booking in ledger.bookings {
    invariant every done in ledger.bookings[..at] {
      if done.status == :accepted { found.has(done.details.month()) }
    }

    if booking.status is :accepted | :canceled { found[booking.details.month()] = true }
  }

  found.keys().sorted().reversed()
}

fn returned(ledger: Ledger) -> List<Returned> {
  ledger.bookings.filter(booking => booking.status is :returned).map(booking => Returned {
    id: booking.id,
    details: booking.details,
    reason: booking.history.last()?.note else panic("returning a booking records why"),
  })
}

fn departures(ledger: Ledger) -> List<Departures> {
  var by_month = Map<YearMonth, Departures>()
  for booking in ledger.bookings {
    if booking.status is not :accepted or ledger.has_departed(booking) { continue }
    month = booking.details.departs_on.year_month()
    edit entry = by_month.get_or_insert(month, Departures { month, trips: 0, commission: 0 })
    entry.trips += 1
    entry.commission += ledger.waiting_on(booking)
  }

  by_month.values().sorted_by(entry => entry.month)
}

// ## What the claims mean

// Each month that's shown as at risk has a true warning, and no trip at risk is left out.
pub spec fn are_earnings_of(shown: Earnings, books: Books) -> Bool {
  ledger = books.ledger
  are_totals_of(shown.totals, books)
    and describes(shown.this_month, ledger, ledger.today.year_month())
    and (every month in shown.at_risk {
      describes(month, ledger, month.month) and any sale in month.sales { sale.risk is not none }
    })
    and every booking in ledger.bookings {
      if is_at_risk(ledger, booking) {
        any month in shown.at_risk { month.month == booking.details.month() }
      }
    }
}

pub spec fn are_totals_of(shown: Totals, books: Books) -> Bool {
  ledger = books.ledger
  shown.payable == books.payable()
    and shown.stated.units == books.statements.sum(issued => issued.statement.amount.units)
    and shown.waiting.units
      == ledger.bookings.sum(booking => if booking.details.departs_on < ledger.today {
        0
      } else {
        ledger.commission(booking).units
      })
}
