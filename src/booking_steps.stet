// The checks and the record keeping that every change to a booking shares.
import calls { Edit, Seen }
import time { Date, YearMonth }
import server/backend { Tx }
import server/private_rows { Private }
import ../share/booking { Action, Details, Note, Request, Status, reference_key }
import ../share/years { date_problem }
import ./access
import ./state {
  Booking, Event, State, contents, have_begun, keeps_closed, max_steps, max_unaccepted,
}

// A booking as someone saw it when they decided about it. Their screen may be out of date, so the
// page passes this back in place of an id. `revision` catches a change that was later undone.
pub data Shown { key id: Text, details: Details, status: Status, revision: Int }

pub fn shown(booking: Booking) -> Shown {
  Shown {
    id: booking.id,
    details: booking.details,
    status: booking.status,
    revision: booking.history.size,
  }
}

// Returns the new booking's id.
pub fn add(edit db: State, edit tx: Tx, details: Details) -> Text {
  access.actor(tx).permit(:hand_in, tx.user_id)
  if db.bookings.count_by(it => it.unaccepted, tx.user_id) >= max_unaccepted {
    fail calls.invalid("Too many of your bookings haven't been accepted. Ask your manager.")
  }

  id = tx.new_id()
  check_details(db, tx, id, details)
  event = Event { at: tx.now, by: tx.user_id, action: :hand_in }
  db.bookings.insert(id, Private(tx.user_id, Booking {
    id,
    details,
    status: :submitted,
    history: [event],
  }))

  id
}

// For an action that brings no details of its own. An approval takes those of the request.
pub fn decide(edit db: State, tx: Tx, seen: Seen<Shown>, action: Action, note: Note = "") {
  // Nobody decides about a booking that has changed since they saw it.
  claim if succeeds {
    (old db).bookings.row(seen.value.id) is some(row)
      and contents(row).details == seen.value.details
      and contents(row).status == seen.value.status
      and contents(row).history.size == seen.value.revision
  }

  (adviser_id, booking) = find_for(db, tx, seen.value.id, action)
  seen.check_unchanged(shown(booking))
  var changed = Booking { ..booking, status: next_status(booking, action) }
  var event = Event { at: tx.now, by: tx.user_id, action, note }
  if action is :approve {
    changed.details = approved_details(booking)
    event.replaced = booking.details
  }

  save(edit db, seen.value.id, adviser_id, booking, changed, event)

  // An approval keeps the sale date, so no ended month loses its sales.
  spec this_month = db.today(tx.now).year_month()
  prove every month: YearMonth {
    if month < this_month and (old db).has_or_ended_with_sales(month) {
      db.has_or_ended_with_sales(month)
    }
  }
}

fn approved_details(booking: Booking) -> Details {
  claim booking.open_request()?.asked == result and result.sold_on == booking.details.sold_on

  asked = booking.open_request()?.asked else panic("only an open request is approved")
  if asked.sold_on != booking.details.sold_on { panic("no request changes the sale date") }
  asked
}

// For an action that replaces the details. Returns them as they were saved.
pub fn rewrite(edit db: State, tx: Tx, id: Str, change: Edit<Details>, action: Action) -> Details {
  (adviser_id, booking) = find_for(db, tx, id, action)
  status = next_status(booking, action)
  details = change.over(booking.details)
  if details == booking.details and status == booking.status { return details }
  if action is :revise and booking.history.size >= max_steps {
    fail calls.invalid("This has been changed too many times. Withdraw it, and hand it in again.")
  }

  check_details(db, tx, id, details, saved: [booking.details])
  event = Event { at: tx.now, by: tx.user_id, action, replaced: booking.details }
  save(edit db, id, adviser_id, booking, Booking { ..booking, details, status }, event)
  details
}

// Makes a request, or replaces the open one. Returns it as it was saved.
pub fn ask(edit db: State, tx: Tx, id: Str, change: Edit<Request>) -> Request {
  (adviser_id, booking) = find_for(db, tx, id, :ask)
  status = next_status(booking, :ask)
  saved = request_draft(booking)
  request = change.over(saved)
  check_date(request.departs_on, saved_departures(booking), db.today(tx.now), "departs_on")
  asked = check_request(booking.details, request)
  if request == saved { return request }
  if booking.history.size >= max_steps {
    fail calls.invalid("This has been changed too many times. Ask a manager to correct it.")
  }

  event = Event { at: tx.now, by: tx.user_id, action: :ask, note: request.reason, asked }
  save(edit db, id, adviser_id, booking, Booking { ..booking, status }, event)
  request
}

// What the form for a request starts from: the open one, or else the booking as it stands.
pub fn request_draft(booking: Booking) -> Request {
  open = booking.open_request() else return booking.details.as_request("")
  open.asked.as_request(open.reason)
}

// A request may keep the departure that its booking has, or that the open request has.
pub fn saved_departures(booking: Booking) -> List<Date> {
  open = booking.open_request() else return [booking.details.departs_on]
  [booking.details.departs_on, open.asked.departs_on]
}

// Returns the details that it asks for.
fn check_request(details: Details, request: Request) -> Details {
  asked = details.changed_by(request)
    else fail calls.invalid("A trip can't depart before it's sold.", field: "departs_on")
  if asked == details {
    fail calls.invalid("Nothing differs from the booking. Change at least one of its details.")
  }

  if request.reason.is_blank() {
    fail calls.invalid("Say why it should change.", field: "reason")
  }

  asked
}

fn find_for(db: State, tx: Tx, id: Str, action: Action) -> (Text, Booking) {
  claim if succeeds {
    db.bookings.row(id) is some(row)
      and identical(result, (row.owner, contents(row)))
      and access.actor(tx).refusal(action, row.owner) is none
  }

  actor = access.actor(tx)
  (adviser_id, booking) = access.find_booking(db, actor, id)
  actor.permit(action, adviser_id)
  (adviser_id, booking)
}

fn next_status(booking: Booking, action: Action) -> Status {
  claim if succeeds {
    booking.status.after(action) == result and booking.allows(action)
  }

  if action.answers_request() and not booking.has_request() {
    fail calls.invalid("This booking has no open request.")
  }

  booking.status.after(action) else {
    status = booking.status.label.lower_ascii()
    fail calls.invalid("This booking is {status}, so it can't be {action.done}.")
  }
}

// Saves a step, which `event` records. `was` is the booking before it.
fn save(
  edit db: State,
  id: Str,
  adviser_id: Str,
  was: Booking,
  take booking: Booking,
  take event: Event,
) {
  claim db.bookings.differs_only_at((old db).bookings, id)
  claim if succeeds {
    db.bookings.row(id) is some(row)
      and row.owner == adviser_id
      and identical(contents(row), Booking { ..old booking, history: contents(row).history })
      and identical(contents(row).history, old booking.history + [old event])
  }

  claim if succeeds and old booking.status is :accepted {
    have_begun(db.plans, old booking.details.month())
  }

  claim if succeeds {
    keeps_closed(old db, db, was, db.today(old event.at).year_month())
  }

  if booking.status is :accepted and not db.has_tiers(booking.details.month()) {
    fail calls.invalid("The month of this sale has no tiers. Set them on the Plan screen first.")
  }

  db.keep_month_closed(was, db.today(event.at).year_month())
  booking.history.push(event)
  db.bookings.put(id, Private(adviser_id, booking))
}

fn check_details(db: State, tx: Tx, id: Str, details: Details, saved: [Details] = []) {
  claim if succeeds { details.sold_on <= db.today(tx.now) }

  today = db.today(tx.now)
  check_date(details.sold_on, saved.map(it => it.sold_on), today, "sold_on")
  check_date(details.departs_on, saved.map(it => it.departs_on), today, "departs_on")
  if details.sold_on > today {
    fail calls.invalid("A sale can't be dated in the future.", field: "sold_on")
  }

  holder = db.bookings.find(it => it.reference, reference_key(details.reference))
  if holder is some((holder_id, row)) and holder_id != id {
    fail calls.invalid(taken_message(access.actor(tx), row.owner), field: "reference")
  }
}

fn check_date(date: Date, saved: [Date], today: Date, field: Str) {
  if date_problem(date, saved, today) is some(problem) { fail calls.invalid(problem, field: field) }
}

// This doesn't say who has the reference, since their bookings are private.
fn taken_message(actor: access.Viewer, holder_id: Str) -> Str {
  if holder_id == actor.id {
    "You've already handed in that reference."
  } else if actor.is_manager {
    "Another booking has that reference."
  } else {
    "Another adviser has claimed that reference. If the sale is yours, ask your manager."
  }
}
