// An open request as the screens show it, with what approving it would do.
import ../share/booking { Details, Note }
import ../share/money { Money, Rate }
import ./books { Books }
import ./earnings { Totals, totals }
import ./ledger { Ledger }
import ./state { Booking }

// The rate is that of the month of the sale. The amounts are the adviser's totals, for all months.
pub data Outlook { rate: Rate, payable: Money, waiting: Money }
pub data Forecast { now: Outlook, if_approved: Outlook }

pub data Proposal { asked: Details, reason: Note, forecast: Forecast }

// Returns none if the booking has no open request. `sums` are the totals of the ledger's books.
pub fn proposal(ledger: Ledger, sums: Totals, booking: Booking) -> Proposal? {
  event = try booking.history.last()
  asked = try event.asked
  Proposal { asked, reason: event.note, forecast: forecast(ledger, sums, booking, asked) }
}

// The same, for a caller that doesn't have the totals.
pub fn proposal_in(books: Books, booking: Booking) -> Proposal? {
  if booking.asked() is none { return none }
  proposal(books.ledger, totals(books), booking)
}

pub fn forecast(ledger: Ledger, sums: Totals, booking: Booking, asked: Details) -> Forecast {
  gain = ledger.gain_if_approved(booking, asked)
  Forecast {
    now: Outlook {
      rate: ledger.rate_in(booking.details.month()),
      payable: sums.payable,
      waiting: sums.waiting,
    },
    if_approved: Outlook {
      rate: gain.rate_after,
      payable: sums.payable + gain.earned,
      waiting: sums.waiting + gain.waiting,
    },
  }
}
