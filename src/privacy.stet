// Proves that nothing an adviser can read depends on anyone else's bookings or statements. Nothing
// calls this code.
import time { Date, YearMonth }
import extra/data_table { Query }
import server/backend { Now, User }
import server/private_rows { Private }
import ../share/money { Price }
import ./account
import ./agency
import ./booking_list
import ./bookings
import ./declines { to_tell, undismissed }
import ./earnings
import ./home
import ./ledger { Ledger }
import ./months
import ./plans
import ./requests
import ./roles { Role }
import ./state { Booking, State, owned }
import ./statements

// Every query that doesn't take `Staff`, with its arguments. Add a case for each new one.
pub type Asked =
  | me
  | agency
  | plans
  | home
  | earnings(adviser_id: Text)
  | month(adviser_id: Text, month: YearMonth)
  | booking(id: Text)
  | preview(id: Text, value: Price, departs_on: Date)
  | search(query: Query)
  | statement(adviser_id: Text, number: Int)
  | statements

// Take two agencies that differ in any way at all in the other advisers' rows. Whatever an adviser
// asks, they get the same reply from both, or the same refusal.
pub fn others_rows_change_no_reply(
  user: User,
  a: State,
  b: State,
  now: Now,
  asked: Asked,
) -> ProofOnly<Bool> fails nothing {
  proved require user.role < Role.manager.rank() and look_alike(a, b, user.id)
  claim result by { cases asked }

  proof own_rows_alike(a, b, user.id)

  // The dismissals may differ too, but only this adviser's are read.
  prove every booking: Booking {
    identical(to_tell(a, user.id, booking), to_tell(b, user.id, booking))
  }

  prove every ledger: Ledger {
    identical(undismissed(a, user.id, ledger), undismissed(b, user.id, ledger))
  }

  match asked {
    :me => agree(a, b, db => account.me(user, db))
    :agency => agree(a, b, db => agency.get(user, db, now))
    :plans => agree(a, b, db => plans.list(user, db, now))
    :home => agree(a, b, db => home.get(user, db, now))
    :earnings(adviser_id) => agree(a, b, db => earnings.get(user, db, now, adviser_id))
    :month(adviser_id, month) => agree(a, b, db => months.get(user, db, now, adviser_id, month))
    :booking(id) => {
      prove identical(if_owned(a.bookings.row(id), user.id), if_owned(b.bookings.row(id), user.id))
      agree(a, b, db => bookings.get(user, db, now, id))
    }
    :preview(id, value, departs_on) => {
      prove identical(if_owned(a.bookings.row(id), user.id), if_owned(b.bookings.row(id), user.id))
      agree(a, b, db => requests.preview(user, db, now, id, value, departs_on))
    }
    :search(query) => agree(a, b, db => booking_list.search(user, db, now, query))
    :statement(adviser_id, number) =>
      agree(a, b, db => statements.get(user, db, now, adviser_id, number))
    :statements => agree(a, b, db => statements.list(user, db, now))
  }
}

type Outcome<T, E> = replied(T) | refused(E)

fn outcome<T, E>(db: State, query: fn(State) -> T fails E) -> Outcome<T, E> {
  :replied(query(db) catch refusal { return :refused(refusal) })
}

fn agree<T, E>(a: State, b: State, query: fn(State) -> T fails E) -> ProofOnly<Bool> {
  (first, second) = (outcome(a, query), outcome(b, query))
  proof_only(identical(first, second))
}

// They have the same settings, tiers and names, and the same rows of this one adviser's.
pub spec fn look_alike(a: State, b: State, adviser_id: Str) -> Bool {
  identical(a.settings, b.settings)
    and identical(a.plans, b.plans)
    and identical(a.names, b.names)
    and (every id: Text {
      identical(if_owned(a.bookings.row(id), adviser_id), if_owned(b.bookings.row(id), adviser_id))
    })
    and (every key: (Text, Text, Int) {
      key.0 != adviser_id or identical(a.dismissals.row(key), b.dismissals.row(key))
    })
    and every key: (Text, Int) {
      identical(
        if_owned(a.statements.row(key), adviser_id),
        if_owned(b.statements.row(key), adviser_id),
      )
    }
}

pub spec fn if_owned<T>(row: Private<T>?, adviser_id: Str) -> Private<T>? {
  if row is some(found) and found.owner == adviser_id { row } else { none }
}

proof fn own_rows_alike(a: State, b: State, adviser_id: Str) {
  require look_alike(a, b, adviser_id)

  claim identical(owned(a.bookings.entries(), adviser_id), owned(b.bookings.entries(), adviser_id))
  claim identical(
    owned(a.statements.entries(), adviser_id),
    owned(b.statements.entries(), adviser_id),
  )

  state.index_finds_owned(
    a.bookings.entries().filter(entry => entry.1.owner == adviser_id),
    b.bookings.entries(),
    adviser_id,
  )
  state.index_finds_owned(
    a.statements.entries().filter(entry => entry.1.owner == adviser_id),
    b.statements.entries(),
    adviser_id,
  )
}
