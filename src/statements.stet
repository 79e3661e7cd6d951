// Issuing statements, and reading them.
import calls { Seen }
import fields
import time { Date }
import server/backend { Now, Staff, Tx, User }
import server/private_rows { Private }
import ../share/money { Currency, Money }
import ../share/statement { CanceledTrip, Line, Statement }
import ./access
import ./account
import ./books { Books }
import ./state { Issued, State, contents, owned }

// A next statement, as a manager saw it when they chose to issue it.
pub data Due {
  key adviser_id: Text,
  number: Int,
  amount: Money,
  currency: Currency,
  lines: List<Line>,
  canceled: List<CanceledTrip>,
}

// A booking whose open request holds a statement back.
pub data Hold { key booking_id: Text, reference: Text, traveler: Text }

pub type Standing = preview(may_issue: Bool, holds: List<Hold>) | issued(on: Date, by: Text)
pub data StatementPage { adviser: Text, statement: Statement, standing: Standing, due: Due }

pub data ListedStatement {
  adviser_id: Text,
  adviser: Text,
  number: Int,
  issued_on: Date,
  amount: Money,
}

pub ListedStatement is fields.Fields

pub data ListedDue { due: Due, adviser: Text, may_issue: Bool, is_held: Bool }
pub data StatementList { next: List<ListedDue>, issued: List<ListedStatement> }

fn due(adviser_id: Str, statement: Statement, currency: Currency) -> Due {
  Due {
    adviser_id,
    number: statement.number,
    amount: statement.amount,
    currency,
    lines: statement.lines,
    canceled: statement.canceled,
  }
}

export query list(user: User, db: State, now: Now) -> StatementList {
  viewer = access.viewer(user)
  lists = access.map_books(db, viewer, now, (id, books) => {
    list_for(viewer, id, account.name_of(db, id), books, db.settings.currency)
  })

  StatementList { next: lists.flat_map(it => it.next), issued: lists.flat_map(it => it.issued) }
}

fn list_for(
  viewer: access.Viewer,
  adviser_id: Str,
  adviser: Str,
  books: Books,
  currency: Currency,
) -> StatementList {
  claim result.issued.size == books.statements.size
  claim every i, issued in books.statements { is_listed_as_issued(result.issued[i], issued) }

  var list = StatementList { next: [], issued: [] }
  next = books.next_statement()
  if not next.lines.is_empty() {
    list.next.push(ListedDue {
      due: due(adviser_id, next, currency),
      adviser,
      may_issue: viewer.may_issue(adviser_id),
      is_held: books.is_held(next),
    })
  }

  for issued in books.statements {
    list.issued.push(ListedStatement {
      adviser_id,
      adviser: issued.adviser,
      number: issued.statement.number,
      issued_on: issued.issued_on,
      amount: issued.statement.amount,
    })
  }

  list
}

// The number after an adviser's last statement gives their next one, as it would be if it were
// issued now. So a preview's address becomes the statement's.
export query get(user: User, db: State, now: Now, adviser_id: Text, number: Int) -> StatementPage {
  claim if succeeds {
    saved = access.books(db, access.viewer(user), adviser_id, now).statements
    if saved.get(number - 1) is some(issued) { is_shown_as_issued(result, issued) }
  }

  viewer = access.viewer(user)
  books = access.books(db, viewer, adviser_id, now)
  if not (1 <= number <= books.statements.size + 1) { fail access.nothing_there() }
  if books.statements.get(number - 1) is some(Issued { statement, adviser, issued_on, issued_by }) {
    return StatementPage {
      adviser,
      statement,
      standing: :issued(issued_on, issued_by),
      due: due(adviser_id, statement, db.settings.currency),
    }
  }

  next = books.next_statement()
  holds = books.holding(next).map(booking => Hold {
    booking_id: booking.id,
    reference: booking.details.reference,
    traveler: booking.details.traveler,
  })

  StatementPage {
    adviser: account.name_of(db, adviser_id),
    statement: next,
    standing: :preview(viewer.may_issue(adviser_id), holds),
    due: due(adviser_id, next, db.settings.currency),
  }
}

export mutation issue(_: Staff, edit db: State, edit tx: Tx, seen: Seen<Due>) {
  // What goes on the record is what the manager saw, line by line, and in the same currency.
  claim if succeeds {
    db.statements.row((seen.value.adviser_id, seen.value.number)) is some(row)
      and is_due_for(seen.value, contents(row).statement, db.settings.currency)
  }

  (actor, adviser_id) = (access.actor(tx), seen.value.adviser_id)
  if not actor.may_issue(adviser_id) {
    fail calls.forbidden("Another manager has to issue your own statement.")
  }

  books = access.books(db, actor, adviser_id, tx.now)
  statement = books.next_statement()
  check_seen(seen, books, statement, db.settings.currency)
  issued = Issued {
    statement,
    adviser: account.name_of(db, adviser_id),
    issued_on: books.ledger.today,
    issued_by: account.name_of(db, actor.id),
  }

  db.statements.insert((adviser_id, statement.number), Private(adviser_id, issued))

  // The rules work the statement out afresh, from the same books.
  spec ruled = (old db).books(private_rows.read_as(adviser_id), tx.now)
  prove identical(ruled, books)
  prove db.statements.row((adviser_id, statement.number)) is some(row)
    and contents(row).statement == ruled.next_statement()
    and contents(row).issued_on == (old db).today(tx.now)
}

fn check_seen(seen: Seen<Due>, books: Books, statement: Statement, currency: Currency) {
  claim if succeeds {
    is_due_for(seen.value, statement, currency) and not books.is_held(statement)
  }

  if seen.value.number < statement.number {
    fail calls.invalid("That statement has already been issued.")
  }

  seen.check_unchanged(
    due(seen.value.adviser_id, statement, currency),
    message: "This statement has changed since you saw it. Check it, and try again.",
  )
  if statement.lines.is_empty() {
    fail calls.invalid("Nothing has changed since the last statement.")
  }

  if books.is_held(statement) {
    fail calls.invalid("This statement is held until a request to change a booking is decided.")
  }
}

// A statement names only bookings that are saved as its adviser's. And it never calls a trip
// canceled while that trip is earning them anything.
pub proof fn names_only_own(db: State, books: Books, adviser_id: Str, now: Moment) {
  require db.are_books_of(books, adviser_id, now)

  spec own = owned(db.bookings.entries(), adviser_id)
  claim if books.next_statement() returns statement {
    (every line in statement.lines {
      any booking in own { booking.id == line.booking_id }
    })
      and every trip in statement.canceled {
        any booking in own {
          booking.id == trip.booking_id and books.ledger.commission(booking) == 0
        }
      }
  }
}

// ## What the claims mean

pub spec fn is_due_for(shown: Due, statement: Statement, currency: Currency) -> Bool {
  opaque

  shown.number == statement.number
    and shown.amount == statement.amount
    and shown.lines == statement.lines
    and shown.canceled == statement.canceled
    and shown.currency == currency
}

// An issued statement reads as it was saved, whatever has changed since.
pub spec fn is_shown_as_issued(page: StatementPage, issued: Issued) -> Bool {
  page.adviser == issued.adviser
    and page.statement == issued.statement
    and page.standing == :issued(issued.issued_on, issued.issued_by)
}

spec fn is_listed_as_issued(listed: ListedStatement, issued: Issued) -> Bool {
  listed.adviser == issued.adviser
    and listed.number == issued.statement.number
    and listed.issued_on == issued.issued_on
    and listed.amount == issued.statement.amount
}
