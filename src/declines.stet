// The declined requests that an adviser is still to be told of.
import ./account
import ./ledger { Ledger }
import ./state { Booking, State }

// `step` is the decline's position in the booking's history.
pub data Declined { key id: Text, step: Int, reference: Text, by: Text, reason: Text }

// The tables are read in a `map`, since privacy.stet can't follow a filter that reads them.
pub fn undismissed(db: State, adviser_id: Str, ledger: Ledger) -> List<Declined> {
  ledger.bookings.map(booking => to_tell(db, adviser_id, booking)).filter_map(it => it)
}

pub fn to_tell(db: State, adviser_id: Str, booking: Booking) -> Declined? {
  step = try last_decline(booking)
  if db.dismissals.has((adviser_id, booking.id, step)) { return none }
  event = booking.history[step]
  Declined {
    id: booking.id,
    step,
    reference: booking.details.reference,
    by: account.name_of(db, event.by),
    reason: event.note,
  }
}

// Returns its position in the history, or none if the adviser has asked again since.
pub fn last_decline(booking: Booking) -> Int? {
  step = try booking.history.find_last_where(event => event.action is :ask | :decline)
  if booking.history[step].action is :decline { step } else { none }
}
