// An adviser's ledger and their statements, from which their next statement follows.
// proofs/books.stet says what's proved about them.
part proofs/books

import time { Date, YearMonth }
import tzdata
import ../share/money { Money }
import ../share/statement { CanceledTrip, Line, Reason, Statement }
import ./ledger { Ledger, Loss, cents_sold }
import ./state { Booking, Issued }

// The statements are in the order that they were issued. `zone` is the agency's time zone.
pub data Books { ledger: Ledger, statements: List<Issued>, zone: Text }

pub fn Books.stated(self) -> Money { @statements.sum(issued => issued.statement.amount) }

// This is negative if cancellations have taken back more than has been earned since.
pub fn Books.payable(self) -> Money {
  claim @is_payable(result)

  @ledger.earned() - @stated()
}

pub fn Books.next_statement(self) -> Statement {
  claim @has_next_figures(result)
  claim @are_next_lines(result.lines)
  claim @are_canceled_behind(result.canceled, result.lines)

  lines = @next_lines()
  Statement {
    number: @statements.size + 1,
    earned: @ledger.earned(),
    earlier: @stated(),
    amount: @payable(),
    canceled: @canceled_behind(lines),
    lines,
  }
}

// ## Lines

fn Books.next_lines(self) -> List<Line> {
  claim @are_next_lines(result)

  latest = @latest_lines()
  proof one_line_each(self, latest, @ledger.bookings)
  @ledger.bookings
    .filter_map(booking => line_for(@ledger, booking, latest.get(booking.id)))
    .sorted_by(line => (line.details.month(), line.details.departs_on))
}

// Gives the last line about each booking, by its id. That line's `earned` is all that the
// statements have given the booking.
pub fn Books.latest_lines(self) -> Map<Text, Line> {
  claim every id: Text { identical(result.get(id), @last_line(id)) }

  var latest = Map<Text, Line>()
  for done, issued in @statements {
    invariant are_last_of(latest, lines_of(@statements[..done]))

    for at, line in issued.statement.lines {
      invariant are_last_of(latest, lines_of(@statements[..done]) + issued.statement.lines[..at])

      latest[line.booking_id] = line
    }
  }

  latest
}

fn line_for(ledger: Ledger, booking: Booking, last: Line?) -> Line? {
  (earned, earlier) = (ledger.earned_on(booking), last?.earned else 0)
  if earned == earlier { return none }
  Line {
    booking_id: booking.id,
    details: booking.details,
    reason: reason_for(ledger, booking, last),
    rate: ledger.rate_in(booking.details.month()),
    earlier_rate: last?.rate,
    earned,
    earlier,
  }
}

fn reason_for(ledger: Ledger, booking: Booking, last: Line?) -> Reason {
  claim is_true_reason(result, booking, ledger.today, last)

  if booking.status is :canceled { return :canceled }
  if booking.status is not :accepted { return :returned }
  if not ledger.has_departed(booking) { return :postponed }
  line = last else return :departed
  if line.reason is :canceled | :returned | :postponed { return :departed }
  if line.details.value != booking.details.value { return :corrected }
  if line.details.month() == booking.details.month() { :repriced } else { :moved }
}

// ## Canceled trips

// The canceled trips of each month in which one of these lines takes money back by repricing. Ids
// sort in the order that their bookings were handed in.
fn Books.canceled_behind(self, lines: [Line]) -> List<CanceledTrip> {
  claim @are_canceled_behind(result, lines)

  deductions = lines.filter(line => line.reason is :repriced and line.change() < 0)
  if deductions.is_empty() { return [] }
  months = Set.of(deductions.map(line => line.details.month()))
  zone = tzdata.load(@zone) else panic("only a known zone is saved")
  canceled = @ledger.bookings.filter(
    booking => booking.status is :canceled and months.has(booking.details.month())
  )
  trips = canceled.map(booking => CanceledTrip {
    booking_id: booking.id,
    reference: booking.details.reference,
    traveler: booking.details.traveler,
    value: booking.details.value,
    sold_on: booking.details.sold_on,
    canceled_on: zone.to_local(canceled_at(booking)).date,
  })

  proof entries_explain(self, lines, canceled, trips)
  trips.sorted_by(trip => (trip.sold_on, trip.booking_id[..]))
}

// It may have been canceled before, and reinstated.
fn canceled_at(booking: Booking) -> Moment {
  booking.history.last_where(event => event.action is :cancel)?.at
    else panic("a cancellation is recorded in the history")
}

// ## Holds

// The bookings whose open requests hold this statement back.
pub fn Books.holding(self, statement: Statement) -> List<Booking> {
  claim identical(result, @ledger.bookings.filter(booking => holds(booking, statement.lines)))

  months = Set.of(statement.lines.map(line => line.details.month()))
  @ledger.bookings.filter(booking => booking.has_request() and months.has(booking.details.month()))
}

pub fn Books.is_held(self, statement: Statement) -> Bool {
  claim result == @has_hold_on(statement)

  not @holding(statement).is_empty()
}
