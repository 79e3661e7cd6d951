// What an adviser can do about a request to change their accepted booking.
import calls { Edit, Seen }
import server/backend { Tx }
import ../share/booking { Request }
import ./booking_steps { Shown }
import ./state { State }

// This also replaces the open request.
export mutation ask(edit db: State, edit tx: Tx, id: Text, change: Edit<Request>) -> Request {
  booking_steps.ask(edit db, tx, id, change)
}

export mutation take_back(edit db: State, edit tx: Tx, seen: Seen<Shown>) {
  booking_steps.decide(edit db, tx, seen, :take_back)
}
