// What only a manager can do to a booking.
import calls { Edit, Seen }
import server/backend { Staff, Tx }
import ../share/booking { Details, Note }
import ./booking_steps { Shown }
import ./state { State }

export mutation accept(_: Staff, edit db: State, edit tx: Tx, seen: Seen<Shown>) {
  booking_steps.decide(edit db, tx, seen, :accept)
}

export mutation send_back(_: Staff, edit db: State, edit tx: Tx, seen: Seen<Shown>, note: Note) {
  if note.is_blank() {
    fail calls.invalid("Tell the adviser what's wrong.", field: "note")
  }

  booking_steps.decide(edit db, tx, seen, :send_back, note)
}

// For an accepted trip whose price or dates have changed.
export mutation correct(
  _: Staff,
  edit db: State,
  edit tx: Tx,
  id: Text,
  change: Edit<Details>,
) -> Details {
  booking_steps.rewrite(edit db, tx, id, change, :correct)
}

// Undoes a cancellation.
export mutation reinstate(_: Staff, edit db: State, edit tx: Tx, seen: Seen<Shown>, note: Note) {
  booking_steps.decide(edit db, tx, seen, :reinstate, note)
}
