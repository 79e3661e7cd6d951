// The declined requests that an adviser is still to be told of.
import ./account
import ./ledger { Ledger }
import ./state { Booking, State }

// `step` is the decline's position in the booking's history.
pub data Declined { key id: Text, step: Int, reference: Text, by: Text, reason: Text }

pub fn undismissed(db: State, adviser_id: Str, ledger: Ledger) -> List<Declined> {
  ledger.bookings
    .filter_map(booking => last_decline(db, booking))
    .filter(it => not db.dismissals.has((adviser_id, it.id, it.step)))
}

// Returns none if the adviser has asked again since.
pub fn last_decline(db: State, booking: Booking) -> Declined? {
  step = try booking.history.find_last_where(event => event.action is :ask | :decline)
  event = booking.history[step]
  if event.action is :ask { return none }
  Declined {
    id: booking.id,
    step,
    reference: booking.details.reference,
    by: account.name_of(db, event.by),
    reason: event.note,
  }
}
