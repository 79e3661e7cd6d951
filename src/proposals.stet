// An open request as the screens show it, with what approving it would do.
import ../share/booking { Details, Note }
import ../share/money { Money, Rate }
import ./earnings { Totals }
import ./ledger { Ledger }
import ./state { Booking, OpenRequest }

// The rate is that of the month of the sale. The amounts are the adviser's totals, for all months.
pub data Outlook { rate: Rate, payable: Money, waiting: Money }
pub data Forecast { now: Outlook, if_approved: Outlook }

pub data Proposal { asked: Details, reason: Note, forecast: Forecast }

// `sums` are the totals of the ledger's books, which the Review screen works out once for all of an
// adviser's requests.
pub fn proposal_for(ledger: Ledger, sums: Totals, booking: Booking, open: OpenRequest) -> Proposal {
  OpenRequest { asked, reason, .. } = open
  Proposal { asked, reason, forecast: forecast(ledger, sums, booking, asked) }
}

pub fn forecast(ledger: Ledger, sums: Totals, booking: Booking, asked: Details) -> Forecast {
  gain = ledger.gain_if_approved(booking, asked)
  Forecast {
    now: Outlook {
      rate: ledger.rate_in(booking.details.month()),
      payable: sums.payable,
      waiting: sums.waiting,
    },
    if_approved: Outlook {
      rate: gain.rate_after,
      payable: sums.payable + gain.earned,
      waiting: sums.waiting + gain.waiting,
    },
  }
}
