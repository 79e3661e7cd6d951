// What only a manager can do to a booking.
import calls { Edit, Seen }
import server/backend { Now, Staff, Tx, User }
import ../share/booking { Details, Note }
import ./access
import ./account
import ./booking_steps { Shown, shown }
import ./bookings { Effect, effect }
import ./state { State }

// `returned_for` is the reason that a manager gave, if it has been returned before.
pub data Queued {
  booking: Shown,
  adviser: Text,
  returned_for: Text?,
  effect: Effect,
  may_decide: Bool,
}

export query count(_: Staff, db: State) -> Int { db.bookings.all_by(it => it.in_review).count() }

export query queue(staff: Staff, db: State, now: Now) -> List<Queued> {
  viewer = access.viewer(User.of_staff(staff))
  var queued = List<Queued>()
  for adviser_id in access.advisers(db, viewer) {
    if db.bookings.count_by(it => it.in_review, adviser_id) == 0 { continue }
    ledger = access.books(db, viewer, adviser_id, now).ledger
    for booking in ledger.bookings.filter(it => it.status is :submitted) {
      queued.push(Queued {
        booking: shown(booking),
        adviser: account.name_of(db, adviser_id),
        returned_for: booking.history.last_where(event => event.action is :send_back)?.note,
        effect: effect(ledger, booking),
        may_decide: viewer.refusal(:accept, adviser_id) is none,
      })
    }
  }

  queued.sorted_by(it => it.booking.id[..])  // Ids are in the order that they were given out.
}

export mutation accept(_: Staff, edit db: State, edit tx: Tx, seen: Seen<Shown>) {
  booking_steps.decide(edit db, tx, seen, :accept)
}

export mutation send_back(_: Staff, edit db: State, edit tx: Tx, seen: Seen<Shown>, note: Note) {
  if note.is_blank() {
    fail calls.invalid("Tell the adviser what's wrong.", field: "note")
  }

  booking_steps.decide(edit db, tx, seen, :send_back, note)
}

// For an accepted trip whose price or dates have changed.
export mutation correct(
  _: Staff,
  edit db: State,
  edit tx: Tx,
  id: Text,
  change: Edit<Details>,
) -> Details {
  booking_steps.rewrite(edit db, tx, id, change, :correct)
}

// Undoes a cancellation.
export mutation reinstate(_: Staff, edit db: State, edit tx: Tx, seen: Seen<Shown>, note: Note) {
  booking_steps.decide(edit db, tx, seen, :reinstate, note)
}
