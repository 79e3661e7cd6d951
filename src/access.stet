// Who may see and do what. Queries and mutations get their rows from these functions, and don't
// test the user themselves.
import calls
import time { YearMonth }
import server/backend { Tx, User }
import server/private_rows { Reader }
import ../share/booking { Action }
import ./books { Books }
import ./roles { Role }
import ./state { Booking, State, contents }

// Who is asking. Only this module can make one, so a query can't ask as someone else.
pub check Viewer { pub readonly id: Text, pub readonly is_manager: Bool }

pub fn viewer(user: User) -> Viewer {
  claim result.id == user.id and result.is_manager == (user.role >= Role.manager.rank())

  Viewer { id: user.id, is_manager: user.role >= Role.manager.rank() }
}

// Who is making a change, as `State.rules` knows them.
pub fn actor(tx: Tx) -> Viewer {
  Viewer { id: tx.user_id, is_manager: tx.role >= Role.manager.rank() }
}

// This is the only way to look inside an adviser's rows, as main.stet claims.
pub fn Viewer.reader_for(self, adviser_id: Str) -> Reader {
  claim succeeds == (@is_manager or @id == adviser_id)
  claim if succeeds { result.owner == adviser_id }

  if not @is_manager and @id != adviser_id { fail nothing_there() }
  private_rows.read_as(adviser_id)
}

// Someone else's row is refused just as a missing one is, so nobody can tell what exists.
pub fn nothing_there() -> calls.CallError {
  calls.not_found("There's nothing of yours at this address.")
}

// The ids of the advisers whose earnings the viewer may see. For a manager, that's everyone who has
// handed in a booking, even if they've since left or been promoted.
pub fn advisers(db: State, viewer: Viewer) -> List<Text> {
  if not viewer.is_manager { return [viewer.id] }
  db.names.all().keys().filter(id => db.bookings.count_by(it => it.adviser, id) > 0)
}

pub fn books(db: State, viewer: Viewer, adviser_id: Str, now: Moment) -> Books {
  claim succeeds == (db.names.has(adviser_id) and (viewer.is_manager or viewer.id == adviser_id))
  claim if succeeds { db.are_books_of(result, adviser_id, now) }

  if not db.names.has(adviser_id) { fail nothing_there() }
  db.books(viewer.reader_for(adviser_id), now)
}

// Gives what `f` makes of each of those advisers' id and books, or of just the chosen ones. An
// adviser has a case of their own, since privacy.stet can't follow a loop that reads the tables.
pub fn map_books<T: Owned>(
  db: State,
  viewer: Viewer,
  now: Moment,
  f: fn(Str, Books) -> T,
  chosen: [Text] = [],
) -> List<T> {
  if not viewer.is_manager {
    if not chosen.is_empty() and not chosen.has(viewer.id) { return [] }
    return [f(viewer.id, books(db, viewer, viewer.id, now))]
  }

  advisers(db, viewer)
    .filter(id => chosen.is_empty() or chosen.has(id))
    .map(id => f(id, books(db, viewer, id, now)))
}

pub fn Viewer.may_issue(self, adviser_id: Str) -> Bool { @is_manager and @id != adviser_id }

// A manager who was once an adviser leaves the months of their own bookings to another.
pub fn Viewer.may_set_tiers(self, db: State, starts: YearMonth) -> Bool {
  @is_manager and not db.would_price_own(starts, @reader_for(@id))
}

// Returns a booking's adviser, and the booking.
pub fn find_booking(db: State, viewer: Viewer, id: Str) -> (Text, Booking) {
  claim succeeds
    == (db.bookings.row(id) is some(row) and (viewer.is_manager or viewer.id == row.owner))
  claim if succeeds {
    db.bookings.row(id) is some(row) and identical(result, (row.owner, contents(row)))
  }

  row = db.bookings.get(id) else fail nothing_there()
  (row.owner, row.read(viewer.reader_for(row.owner)) else fail nothing_there())
}

// Returns why the viewer may not do this to one of an adviser's bookings, or none if they may. The
// screens ask this too, so they offer only what the server would allow.
pub fn Viewer.refusal(self, action: Action, adviser_id: Str) -> Str? {
  booking_rules(action, is_own: @id == adviser_id, is_manager: @is_manager)
}

pub fn Viewer.permit(self, action: Action, adviser_id: Str) {
  if @refusal(action, adviser_id) is some(reason) { fail calls.forbidden(reason) }
}

// The first row that matches wins.
table booking_rules(action: Action, is_own: Bool, is_manager: Bool) -> Str? {
  :hand_in                                  | _     | true  => "Managers don't hand in bookings."
  :hand_in or :revise or :ask or :take_back | true  | _     => none
  :hand_in or :revise or :ask or :take_back | false | _     => "Only its adviser can do that."
  :withdraw or :cancel                      | true  | _     => none
  _                                         | _     | false => "Only a manager can do that."
  _                                         | true  | true  => "Another manager has to do that for your own booking."
  _                                         | false | true  => none
}
