// Handing in bookings.
import calls
import time { Date }
import server/backend { Tx, User }
import server/private_rows { Private }
import ../share/booking { Details, reference_key }
import ./access
import ./state { Booking, State }

export query mine(user: User, db: State) -> List<Details> {
  access.own_bookings(db, user).map(booking => booking.details)
}

// Returns the new booking's id.
export mutation hand_in(edit db: State, edit tx: Tx, details: Details) -> Text {
  id = tx.new_id()
  check_sale_date(details.sold_on, db.today(tx.now))
  check_reference(db, tx.user_id, id, details.reference)
  db.bookings.insert(id, Private(tx.user_id, Booking { details }))
  id
}

fn check_sale_date(sold_on: Date, today: Date) {
  if sold_on > today {
    fail calls.invalid("A sale can't be dated in the future.", field: "sold_on")
  }
}

// This doesn't say who has the reference, since their bookings are private.
fn check_reference(db: State, adviser_id: Str, id: Str, reference: Str) {
  (holder_id, holder) = db.bookings.find(it => it.reference, reference_key(reference)) else return
  if holder_id == id { return }
  message = if holder.owner == adviser_id {
    "You've already handed in that reference."
  } else {
    "Another adviser has claimed that reference. If the sale is yours, ask your manager."
  }

  fail calls.invalid(message, field: "reference")
}
