// What an adviser can do about a request to change their accepted booking.
import calls { Edit, Seen }
import time { Date }
import server/backend { Now, Tx, User }
import ../share/booking { Request }
import ../share/money { Price }
import ../share/years { date_problem }
import ./access
import ./booking_steps { Shown, saved_departures }
import ./declines { last_decline }
import ./earnings { totals }
import ./proposals { Forecast, forecast }
import ./state { Dismissal, State }

// For the form, as it's filled in. Returns none if these figures couldn't be asked for.
export query preview(
  user: User,
  db: State,
  now: Now,
  id: Text,
  value: Price,
  departs_on: Date,
) -> Forecast? {
  viewer = access.viewer(user)
  (adviser_id, booking) = access.find_booking(db, viewer, id)
  if not booking.allows(:ask) { return none }
  if date_problem(departs_on, saved_departures(booking), db.today(now)) is not none { return none }
  asked =
    try booking.details.changed_by(Request { ..booking.details.as_request(""), value, departs_on })
  books = access.books(db, viewer, adviser_id, now)
  forecast(books.ledger, totals(books), booking, asked)
}

// This also replaces the open request.
export mutation ask(edit db: State, edit tx: Tx, id: Text, change: Edit<Request>) -> Request {
  booking_steps.ask(edit db, tx, id, change)
}

export mutation take_back(edit db: State, edit tx: Tx, seen: Seen<Shown>) {
  booking_steps.decide(edit db, tx, seen, :take_back)
}

// `step` says which decline was read, so that an old page can't dismiss a later one.
export mutation dismiss(edit db: State, edit tx: Tx, id: Text, step: Int) {
  actor = access.actor(tx)
  (adviser_id, booking) = access.find_booking(db, actor, id)
  actor.permit(:ask, adviser_id)  // The answer is for whoever may ask.
  if last_decline(booking) == step { db.dismissals.put((adviser_id, id, step), Dismissal {}) }
}
