// What only a manager can do to a booking.
import calls { Edit, Seen }
import server/backend { Now, Staff, Tx, User }
import ../share/booking { Details, Note }
import ./access
import ./account
import ./booking_steps { Shown, shown }
import ./bookings { Effect, effect }
import ./earnings { totals }
import ./proposals { Proposal, proposal_for }
import ./state { State, contents }

// `returned_for` is the reason that a manager gave, if it has been returned before.
pub type Question = booking(effect: Effect, returned_for: Text?) | request(Proposal)

// `since` is when the booking was handed in, or when the request was last asked.
pub data Queued {
  booking: Shown,
  adviser: Text,
  question: Question,
  since: Moment,
  may_decide: Bool,
}

export query count(_: Staff, db: State) -> Int { db.bookings.all_by(it => it.in_review).count() }

export query queue(staff: Staff, db: State, now: Now) -> List<Queued> {
  viewer = access.viewer(User.of_staff(staff))
  var queued = List<Queued>()
  for adviser_id in access.advisers(db, viewer) {
    if db.bookings.count_by(it => it.in_review, adviser_id) == 0 { continue }
    books = access.books(db, viewer, adviser_id, now)
    sums = totals(books)
    for booking in books.ledger.bookings {
      if not booking.awaits_review() { continue }
      (question, since): (Question, Moment) = if booking.open_request() is some(open) {
        (:request(proposal_for(books.ledger, sums, booking, open)), open.asked_at)
      } else {
        returned_for = booking.history.last_where(event => event.action is :send_back)?.note
        (:booking(effect(books.ledger, booking), returned_for), booking.history[0].at)
      }

      queued.push(Queued {
        booking: shown(booking),
        adviser: account.name_of(db, adviser_id),
        question,
        since,
        may_decide: viewer.refusal(
          if question is :request(_) { :approve } else { :accept },
          adviser_id,
        ) is none,
      })
    }
  }

  // Ids are in the order that they were given out.
  queued.sorted_by(it => (it.since, it.booking.id[..]))
}

export mutation accept(_: Staff, edit db: State, edit tx: Tx, seen: Seen<Shown>) {
  booking_steps.decide(edit db, tx, seen, :accept)
}

export mutation send_back(_: Staff, edit db: State, edit tx: Tx, seen: Seen<Shown>, note: Note) {
  if note.is_blank() {
    fail calls.invalid("Tell the adviser what's wrong.", field: "note")
  }

  booking_steps.decide(edit db, tx, seen, :send_back, note)
}

// For an accepted trip whose price or dates have changed. The form gives the `revision` that it
// showed, so that it doesn't end a request that it hadn't warned of.
export mutation correct(
  _: Staff,
  edit db: State,
  edit tx: Tx,
  id: Text,
  change: Edit<Details>,
  revision: Int? = none,
) -> Details {
  (_, booking) = access.find_booking(db, access.actor(tx), id)
  if booking.has_request() and revision is some(known) and known != booking.history.size {
    fail calls.invalid("Its adviser has just asked for a change, which saving this would end.")
  }

  booking_steps.rewrite(edit db, tx, id, change, :correct)
}

// Undoes a cancellation.
export mutation reinstate(_: Staff, edit db: State, edit tx: Tx, seen: Seen<Shown>, note: Note) {
  booking_steps.decide(edit db, tx, seen, :reinstate, note)
}

// ## Requests

export mutation approve(
  _: Staff,
  edit db: State,
  edit tx: Tx,
  seen: Seen<Shown>,
  proposal: Seen<Proposal>,
) {
  // The booking gets just the details that the manager was shown.
  claim if succeeds {
    db.bookings.row(seen.value.id) is some(row) and contents(row).details == proposal.value.asked
  }

  check_proposal(db, tx, seen.value.id, proposal)
  booking_steps.decide(edit db, tx, seen, :approve)
}

export mutation decline(
  _: Staff,
  edit db: State,
  edit tx: Tx,
  seen: Seen<Shown>,
  proposal: Seen<Proposal>,
  note: Note,
) {
  if note.is_blank() { fail calls.invalid("Tell the adviser why.", field: "note") }
  check_proposal(db, tx, seen.value.id, proposal)
  booking_steps.decide(edit db, tx, seen, :decline, note)
}

// A page is out of date if the request has changed, or if what it would do has.
fn check_proposal(db: State, tx: Tx, id: Str, proposal: Seen<Proposal>) {
  claim if succeeds {
    db.bookings.row(id) is some(row) and contents(row).open_request()?.asked == proposal.value.asked
  }

  actor = access.actor(tx)
  (adviser_id, booking) = access.find_booking(db, actor, id)
  open = booking.open_request() else fail calls.invalid("This request is no longer open.")
  books = access.books(db, actor, adviser_id, tx.now)
  proposal.check_unchanged(proposal_for(books.ledger, totals(books), booking, open))
}
