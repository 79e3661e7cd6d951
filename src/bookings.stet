// One booking, and what its adviser can do to it. What only a manager can do is in review.stet.
import calls { Edit, Seen }
import time { YearMonth }
import server/backend { Now, Tx, User }
import ../share/booking { Action, Details, Note, Request, Stage }
import ../share/money { Money, Rate }
import ../share/tiers { plan_for }
import ./access
import ./account
import ./booking_steps { Shown, request_draft, shown }
import ./earnings { totals }
import ./ledger { Ledger, Loss }
import ./proposals { Proposal, proposal_for }
import ./state { Booking, State, contents }

// `replaced` is what the details were before this step, if it changed them. `asked` is what they
// would be, if it's a request.
pub data Step {
  at: Moment,
  by: Text,
  action: Action,
  note: Text,
  replaced: Details?,
  asked: Details?,
}

// What accepting a booking would do to its month.
pub data Effect {
  month: YearMonth,
  has_tiers: Bool,
  total_after: Money,
  rate: Rate,
  rate_after: Rate,
}

// What an accepted booking earns, and what canceling it would cost.
pub data Pricing { commission: Money, if_canceled: Loss }

// `stated` is all that the statements so far have given this booking. `proposal` is its open
// request, and `request_draft` is what the form for a request starts from.
pub data BookingPage {
  booking: Shown,
  stage: Stage,
  effect: Effect?,
  pricing: Pricing?,
  proposal: Proposal?,
  request_draft: Request,
  stated: Money,
  adviser_id: Text,
  adviser: Text,
  actions: List<Action>,
  history: List<Step>,
}

export query get(user: User, db: State, now: Now, id: Text) -> BookingPage {
  // An accepted booking's page has what canceling it would cost, from its own adviser's books.
  claim if succeeds {
    db.bookings.row(id) is some(row)
      and if contents(row).status == :accepted {
        result.pricing is some(priced)
          and access.books(db, access.viewer(user), row.owner, now).ledger
            .is_loss_for(priced.if_canceled, contents(row))
      } else {
        result.pricing is none
      }
  }

  viewer = access.viewer(user)
  (adviser_id, booking) = access.find_booking(db, viewer, id)
  books = access.books(db, viewer, adviser_id, now)
  BookingPage {
    booking: shown(booking),
    stage: booking.status.stage(books.ledger.has_departed(booking)),
    effect: if booking.status is :submitted { effect(books.ledger, booking) } else { none },
    pricing: pricing(books.ledger, booking),
    proposal: booking.open_request()
      .map(open => proposal_for(books.ledger, totals(books), booking, open)),
    request_draft: request_draft(booking),
    stated: books.latest_lines().get(id)?.earned else 0,
    adviser_id,
    adviser: account.name_of(db, adviser_id),
    actions: Action.all.filter(action => {
      booking.allows(action) and viewer.refusal(action, adviser_id) is none
    }),
    history: booking.history.map(event => Step {
      at: event.at,
      by: account.name_of(db, event.by),
      action: event.action,
      note: event.note,
      replaced: event.replaced,
      asked: event.asked,
    }),
  }
}

pub fn effect(ledger: Ledger, booking: Booking) -> Effect {
  month = booking.details.month()
  Effect {
    month,
    has_tiers: plan_for(ledger.plans, month) is not none,
    total_after: ledger.sales_in(month) + booking.details.value,
    rate: ledger.rate_in(month),
    rate_after: ledger.rate_with(booking),
  }
}

fn pricing(ledger: Ledger, booking: Booking) -> Pricing? {
  if booking.status is not :accepted { return none }
  Pricing { commission: ledger.commission(booking), if_canceled: ledger.loss_if_canceled(booking) }
}

// Returns the new booking's id.
export mutation hand_in(edit db: State, edit tx: Tx, details: Details) -> Text {
  booking_steps.add(edit db, edit tx, details)
}

// This also hands a returned booking in again.
export mutation revise(edit db: State, edit tx: Tx, id: Text, change: Edit<Details>) -> Details {
  booking_steps.rewrite(edit db, tx, id, change, :revise)
}

export mutation withdraw(edit db: State, edit tx: Tx, seen: Seen<Shown>, note: Note) {
  booking_steps.decide(edit db, tx, seen, :withdraw, note)
}

export mutation cancel(edit db: State, edit tx: Tx, seen: Seen<Shown>, note: Note) {
  booking_steps.decide(edit db, tx, seen, :cancel, note)
}
