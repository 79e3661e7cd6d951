// One booking, and what its adviser can do to it. What only a manager can do is in review.stet.
import calls { Edit, Seen }
import server/backend { Tx, User }
import ../share/booking { Action, Details, Note }
import ./access
import ./account
import ./booking_steps { Shown, shown }
import ./state { State }

// `replaced` is what the details were before this step, if it changed them.
pub data Step { at: Moment, by: Text, action: Action, note: Text, replaced: Details? }

pub data BookingPage {
  booking: Shown,
  adviser_id: Text,
  adviser: Text,
  actions: List<Action>,
  history: List<Step>,
}

export query get(user: User, db: State, id: Text) -> BookingPage {
  viewer = access.viewer(user)
  (adviser_id, booking) = access.find_booking(db, viewer, id)
  BookingPage {
    booking: shown(booking),
    adviser_id,
    adviser: account.name_of(db, adviser_id),
    actions: Action.all.filter(action => {
      booking.status.after(action) is not none and viewer.refusal(action, adviser_id) is none
    }),
    history: booking.history.map(event => Step {
      at: event.at,
      by: account.name_of(db, event.by),
      action: event.action,
      note: event.note,
      replaced: event.replaced,
    }),
  }
}

// Returns the new booking's id.
export mutation hand_in(edit db: State, edit tx: Tx, details: Details) -> Text {
  booking_steps.add(edit db, edit tx, details)
}

// This also hands a returned booking in again.
export mutation revise(edit db: State, edit tx: Tx, id: Text, change: Edit<Details>) -> Details {
  booking_steps.rewrite(edit db, tx, id, change, :revise)
}

export mutation withdraw(edit db: State, edit tx: Tx, seen: Seen<Shown>, note: Note) {
  booking_steps.decide(edit db, tx, seen, :withdraw, note)
}

export mutation cancel(edit db: State, edit tx: Tx, seen: Seen<Shown>, note: Note) {
  booking_steps.decide(edit db, tx, seen, :cancel, note)
}
