// What the server saves. Rows are held in memory, and each change is synced to a log on disk before
// the reply is sent.
part closed_months
part rules
part proofs/state

import time { Date, YearMonth }
import tzdata
import server/members
import server/private_rows { Private, Reader }
import server/saved_state
import server/store
import ../share/booking { Action, Details, Note, Status, reference_key }
import ../share/money { Currency }
import ../share/statement { Line, Statement }
import ../share/tiers { Plan, Tiers, plan_for }
import ./books { Books }
import ./ledger { Ledger }
import ./roles { Role }

// A form shows the message that follows each `where`.
pub type UserName = Text
  where not it.is_blank() and it.char_count() <= 100, "Enter a name of up to 100 characters."

pub data Settings { currency: Currency = :usd, zone: Text = "UTC" }

pub data PlanRow { tiers: Tiers }

pub data ClosedMonth {}

pub data Dismissal {}

// `by` is a user's id, and `replaced` is what the details were before, if this event changed them.
// `asked` is what they would be, if it's a request.
pub data Event {
  at: Moment,
  by: Text,
  action: Action,
  note: Note = "",
  replaced: Details? = none,
  asked: Details? = none,
}

pub data Booking { id: Text, details: Details, status: Status, history: List<Event> }

// `asked` is what the booking's details would be.
pub data OpenRequest { asked: read Details, reason: read Note, asked_at: Moment }

// A request is open until the booking's next step, whatever that is, so there's never a second one,
// and none comes back.
pub fn Booking.open_request(self) -> OpenRequest? {
  event = try @history.last()
  OpenRequest { asked: try event.asked, reason: event.note, asked_at: event.at }
}

pub fn Booking.has_request(self) -> Bool { @open_request() is not none }

pub fn Booking.awaits_review(self) -> Bool { @status is :submitted or @has_request() }

pub fn Booking.allows(self, action: Action) -> Bool {
  @status.after(action) is not none and (@has_request() or not action.answers_request())
}

// Each step saves a booking's whole history again, so an adviser can't change one past this many.
pub const max_steps = 50

// An adviser can't hand in any more while this many are in review, returned or withdrawn.
pub const max_unaccepted = 1_000

pub data BookingIndexes {
  adviser: store.Index<Text>,
  in_review: store.Index<Text>,   // by adviser
  unaccepted: store.Index<Text>,  // by adviser
  reference: store.Index<Text>,
  priced_month: store.Index<YearMonth>,
}

pub BookingIndexes is store.Indexes<Text, Private<Booking>> {
  fn add_keys(edit self, _id: Text, stored: Private<Booking>) {
    @adviser.add(stored.owner)
    booking = stored.read_for_index(@reference)
    if booking.awaits_review() { @in_review.add(stored.owner) }

    // A canceled booking is included, since it may be reinstated.
    if booking.status is :accepted | :canceled {
      @priced_month.add(booking.details.month())
    } else {
      @unaccepted.add(stored.owner)
    }

    if booking.status is :withdrawn { return }

    // The store refuses any change that would give a reference to a second booking.
    @reference.add_unique(reference_key(booking.details.reference))
  }
}

// `adviser` and `issued_by` are their names on that day, since a name can be changed later.
pub data Issued { statement: Statement, adviser: Text, issued_on: Date, issued_by: Text }

// The key begins with the adviser too, but the rule about amounts is only proved through an index.
pub data IssuedIndexes { adviser: store.Index<Text>, line_month: store.Index<YearMonth> }

pub IssuedIndexes is store.Indexes<(Text, Int), Private<Issued>> {
  fn add_keys(edit self, _key: (Text, Int), stored: Private<Issued>) {
    claim every id: Text {
      @adviser.has(id) == ((old self).adviser.has(id) or id == stored.owner)
    }

    claim every month: YearMonth {
      @line_month.has(month)
        == ((old self).line_month.has(month)
          or has_line_in(contents(stored).statement.lines, month))
    }

    @adviser.add(stored.owner)
    lines = stored.read_for_index(@line_month).statement.lines
    for at, line in lines {
      invariant every month: YearMonth {
        @line_month.has(month)
          == ((old self).line_month.has(month) or has_line_in(lines[..at], month))
      }

      @line_month.add(line.details.month())
    }
  }
}

// A private row's owner is its adviser. access.stet says who else may look inside it.
pub type State {
  pub settings: Settings = Settings {},
  pub plans: store.Table<YearMonth, PlanRow> = store.Table(),  // by first month

  // An ended month is noted here when one of its sales is changed, which may leave it with none.
  closed_months: store.Table<YearMonth, ClosedMonth> = store.Table(),

  // By user id. Show these to others, and not email addresses.
  pub names: store.Table<Text, UserName> = store.Table(),

  // The id of the manager who last invited each person, by that person's id. It stays once they've
  // accepted, and is missing for anyone who was invited before this table was added.
  pub invited_by: store.Table<Text, Text> = store.Table(),
  pub bookings: store.Table<Text, Private<Booking>, store.InMemory, BookingIndexes> = store.Table(),

  // The declines that have been read, by adviser, booking and position in its history. They're kept
  // apart from the booking, so that dismissing one isn't a step.
  pub dismissals: store.Table<(Text, Text, Int), Dismissal> = store.Table(),

  // By adviser and number. Each adviser's are numbered from 1.
  pub statements: store.Table<(Text, Int), Private<Issued>, store.InMemory, IssuedIndexes> =
    store.Table(),
}

pub State is store.Tables

// The date at the agency, which decides whether a trip has departed and whether a month has ended.
pub fn State.today(self, now: Moment) -> Date {
  claim tzdata.load(@settings.zone) is some(agency) and result == agency.to_local(now).date

  date_in(@settings.zone, now)
}

fn date_in(zone_name: Str, now: Moment) -> Date {
  zone = tzdata.load(zone_name) else panic("only a known zone is saved")
  zone.to_local(now).date
}

// The books of the adviser whom `reader` is for.
pub fn State.books(self, reader: Reader, now: Moment) -> Books {
  claim @are_books_of(result, reader.owner, now)

  bookings = @bookings.all_with_key(it => it.adviser, reader.owner).to_list()
  statements = @statements.all_with_key(it => it.adviser, reader.owner).to_list()
  proof index_finds_owned(bookings, @bookings.entries(), reader.owner)
  proof index_finds_owned(statements, @statements.entries(), reader.owner)
  Books {
    ledger: Ledger(opened(bookings, reader), @all_plans(), @today(now)),
    statements: opened(statements, reader),
    zone: @settings.zone,
  }
}

// They have the agency's date, time zone and tiers, and each of that adviser's rows once, in the
// order of their keys.
pub spec fn State.are_books_of(self, books: Books, adviser_id: Str, now: Moment) -> Bool {
  books.ledger.today == @today(now)
    and books.zone == @settings.zone
    and identical(
      books.ledger,
      Ledger(books.ledger.bookings, books.ledger.plans, books.ledger.today),
    )
    and identical(books.ledger.plans, @saved_plans())
    and identical(books.ledger.bookings, owned(@bookings.entries(), adviser_id))
    and identical(books.statements, owned(@statements.entries(), adviser_id))
}

pub spec fn owned<K, T>(entries: [(K, Private<T>)], adviser_id: Str) -> List<T> {
  entries.filter(entry => entry.1.owner == adviser_id).map(entry => contents(entry.1))
}

// Claims may look inside any row, since they never run.
pub spec fn contents<T>(row: Private<T>) -> T { inside(row) }

fn opened<K, T: Copy + Owned>(rows: [(K, Private<T>)], reader: Reader) -> List<T> {
  rows.map(((_, row)) => copy (row.read(reader) else panic("these rows were found by their owner")))
}

pub spec fn State.saved_plans(self) -> List<Plan> {
  @plans.entries().map(((starts, row)) => Plan { starts, tiers: row.tiers })
}

pub fn State.all_plans(self) -> List<Plan> {
  claim identical(result, @saved_plans())

  @plans.all().to_list().map(((starts, row)) => Plan { starts, tiers: row.tiers })
}

pub const database = saved_state.Database<State>.new()

// Users sign in with an email address that they've shown is theirs. Their session is in a cookie.
pub const store_options: saved_state.Options = saved_state.Options {
  members: members.Options {
    token_transport: :cookie,
    names: :confirmed_emails,
    // So that a manager who leaves can be disabled by another.
    top_role: Role.manager.rank(),
  },
}
