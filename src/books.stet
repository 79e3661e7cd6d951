// An adviser's ledger and their statements, from which their next statement follows.
part proofs/books

import time { Date, YearMonth }
import tzdata
import ../share/money { Money }
import ../share/statement { CanceledTrip, Line, Reason, Statement }
import ./ledger { Ledger, Loss, cents_sold }
import ./state { Booking, Issued }

// The statements are in the order that they were issued. `zone` is the agency's time zone.
pub data Books { ledger: Ledger, statements: List<Issued>, zone: Text }

pub fn Books.stated(self) -> Money { @statements.sum(issued => issued.statement.amount) }

// This is negative if cancellations have taken back more than has been earned since.
pub fn Books.payable(self) -> Money {
  claim result.units
    == @ledger.bookings.sum(booking => @ledger.earned_on(booking).units)
      - @statements.sum(issued => issued.statement.amount.units)

  @ledger.earned() - @stated()
}

pub fn Books.next_statement(self) -> Statement {
  claim result.amount == @payable() and result.number == @statements.size + 1
  claim result.earned.units == @ledger.bookings.sum(booking => @ledger.earned_on(booking).units)
  claim result.earlier.units == @statements.sum(issued => issued.statement.amount.units)

  // It has one line for each booking whose commission has changed, and no others.
  claim every id: Text {
    result.lines.count(line => line.booking_id == id)
      == @ledger.bookings.count(booking => booking.id == id and @has_changed(booking))
  }

  claim every line in result.lines {
    any booking in @ledger.bookings { @has_changed(booking) and @is_line_for(line, booking) }
  }

  claim every booking in @ledger.bookings {
    if @has_changed(booking) {
      any line in result.lines { @is_line_for(line, booking) }
    }
  }

  // The claims above settle every line and amount, so these can only explain them.
  claim @are_canceled_behind(result.canceled, result.lines)

  latest = @latest_lines()
  lines = @ledger.bookings
    .filter_map(booking => line_for(@ledger, booking, latest.get(booking.id)))
    .sorted_by(line => (line.details.month(), line.details.departs_on))
  Statement {
    number: @statements.size + 1,
    earned: @ledger.earned(),
    earlier: @stated(),
    amount: @payable(),
    canceled: @canceled_behind(lines),
    lines,
  }
}

// The canceled trips of each month in which one of these lines takes money back by repricing. Ids
// sort in the order that their bookings were handed in.
fn Books.canceled_behind(self, lines: [Line]) -> List<CanceledTrip> {
  claim @are_canceled_behind(result, lines)

  deductions = lines.filter(line => line.reason is :repriced and line.change() < 0)
  if deductions.is_empty() { return [] }
  months = Set.of(deductions.map(line => line.details.month()))
  zone = tzdata.load(@zone) else panic("only a known zone is saved")
  canceled = @ledger.bookings.filter(
    booking => booking.status is :canceled and months.has(booking.details.month())
  )
  prove every booking: Booking {
    explains(booking, lines)
      == (booking.status is :canceled and months.has(booking.details.month()))
  }

  trips = canceled.map(booking => CanceledTrip {
    booking_id: booking.id,
    reference: booking.details.reference,
    traveler: booking.details.traveler,
    value: booking.details.value,
    sold_on: booking.details.sold_on,
    canceled_on: zone.to_local(canceled_at(booking)).date,
  })

  prove every i, booking in canceled {
    explains(booking, lines) and @is_entry_for(trips[i], booking)
  }

  prove every id: Text {
    trips.count(trip => trip.booking_id == id) == canceled.count(booking => booking.id == id)
  }

  prove every id: Text {
    canceled.count(booking => booking.id == id)
      == @ledger.bookings.count(booking => booking.id == id and explains(booking, lines))
  }

  trips.sorted_by(trip => (trip.sold_on, trip.booking_id[..]))
}

// It may have been canceled before, and reinstated.
fn canceled_at(booking: Booking) -> Moment {
  booking.history.last_where(event => event.action is :cancel)?.at
    else panic("a cancellation is recorded in the history")
}

// The bookings whose open requests hold this statement back.
pub fn Books.holding(self, statement: Statement) -> List<Booking> {
  claim identical(result, @ledger.bookings.filter(booking => holds(booking, statement.lines)))

  months = Set.of(statement.lines.map(line => line.details.month()))
  @ledger.bookings.filter(booking => booking.has_request() and months.has(booking.details.month()))
}

pub fn Books.is_held(self, statement: Statement) -> Bool {
  claim result == @has_hold_on(statement)

  not @holding(statement).is_empty()
}

// Gives the last line about each booking, by its id. That line's `earned` is all that the
// statements have given the booking.
pub fn Books.latest_lines(self) -> Map<Text, Line> {
  claim every id: Text { identical(result.get(id), @last_line(id)) }

  var latest = Map<Text, Line>()
  for done, issued in @statements {
    invariant every id: Text {
      identical(latest.get(id), last_about(lines_of(@statements[..done]), id))
    }

    for at, line in issued.statement.lines {
      invariant every id: Text {
        identical(
          latest.get(id),
          last_about(lines_of(@statements[..done]) + issued.statement.lines[..at], id),
        )
      }

      latest[line.booking_id] = line
    }
  }

  latest
}

fn line_for(ledger: Ledger, booking: Booking, last: Line?) -> Line? {
  (earned, earlier) = (ledger.earned_on(booking), last?.earned else 0)
  if earned == earlier { return none }
  Line {
    booking_id: booking.id,
    details: booking.details,
    reason: reason_for(ledger, booking, last),
    rate: ledger.rate_in(booking.details.month()),
    earlier_rate: last?.rate,
    earned,
    earlier,
  }
}

fn reason_for(ledger: Ledger, booking: Booking, last: Line?) -> Reason {
  claim is_true_reason(result, booking, ledger.today, last)

  if booking.status is :canceled { return :canceled }
  if booking.status is not :accepted { return :returned }
  if not ledger.has_departed(booking) { return :postponed }
  line = last else return :departed
  if line.reason is :canceled | :returned | :postponed { return :departed }
  if line.details.value != booking.details.value { return :corrected }
  if line.details.month() == booking.details.month() { :repriced } else { :moved }
}

// Once a statement is issued, the statements add up to just what's been earned. So nobody has been
// paid twice or left short, whatever went before.
pub proof fn issuing_settles(before: Books, after: Books, issued: Issued) {
  require issued.statement.amount == before.next_statement().amount
  require identical(after.ledger, before.ledger)
  require identical(after.statements, before.statements + [issued])

  claim after.stated() == after.ledger.earned()
  claim after.payable() == 0
}

// It's so for each booking too. A statement's lines move a booking from what it had been given to
// what it has earned, and that's what the next statement starts from.
pub proof fn issuing_settles_each_booking(before: Books, after: Books, issued: Issued, at: Size) {
  spec bookings = before.ledger.bookings

  require at < bookings.size
  require every i, other in bookings { i == at or other.id != bookings[at].id }
  require identical(issued.statement, before.next_statement())
  require identical(after.ledger, before.ledger)
  require identical(after.statements, before.statements + [issued])

  spec booking = bookings[at]
  spec lines = issued.statement.lines
  claim before.given_to(booking.id).units + cents_on(lines, booking.id)
    == after.given_to(booking.id).units
  claim after.given_to(booking.id) == after.ledger.earned_on(booking)

  last_about_join(lines_of(before.statements), lines, booking.id)
  prove identical(lines_of(after.statements), lines_of(before.statements) + lines)
  prove bookings.count(it => it.id == booking.id and before.has_changed(it))
    == if before.has_changed(booking) { 1 } else { 0 }
  prove lines.count(it => it.booking_id == booking.id)
    == if before.has_changed(booking) { 1 } else { 0 }
  prove every line in lines {
    if line.booking_id == booking.id { before.is_line_for(line, booking) }
  }

  only_line(lines, booking.id)
}

// What's said to come off the next statement is what does, to the cent. `after` is like `before`,
// but one accepted booking has been canceled or returned.
pub proof fn deduction_is_foretold(
  before: Books,
  after: Books,
  at: Size,
  ended: Booking,
  loss: Loss,
) {
  spec bookings = before.ledger.bookings

  require at < bookings.size and bookings[at].status == :accepted
  require every i, other in bookings { i == at or other.id != bookings[at].id }
  require ended.status is :canceled | :returned
  require identical(after.ledger.bookings, bookings[..at] + [ended] + bookings[at + 1..])
  require identical(after.ledger.plans, before.ledger.plans)
  require after.ledger.today == before.ledger.today
  require identical(after.statements, before.statements)
  require before.ledger.is_loss_for(loss, bookings[at])

  // `next_statement` claims that its amount is what's payable.
  claim after.payable().units == before.payable().units - loss.off_statement.units

  spec booking = bookings[at]
  prove every month: YearMonth {
    cents_sold(after.ledger.bookings, month)
      == cents_sold(bookings, month)
        - if month == booking.details.month() { booking.details.value.units } else { 0 }
  }

  spec others = bookings[..at] + bookings[at + 1..]
  prove every other in others {
    before.ledger.earned_on(other).units - after.ledger.earned_on(other).units
      == before.ledger.cents_taken_back(other, booking, loss.rate_after)
  }

  prove others.sum(it => before.ledger.earned_on(it).units)
      - others.sum(it => after.ledger.earned_on(it).units)
    == others.sum(it => before.ledger.cents_taken_back(it, booking, loss.rate_after))
}

// ## What the claims mean

pub spec fn lines_of(statements: [Issued]) -> [Line] {
  statements.flat_map(issued => issued.statement.lines)
}

pub spec fn last_about(lines: [Line], booking_id: Str) -> Line? {
  line = try lines.last()
  if line.booking_id == booking_id { line } else { last_about(lines[..lines.size - 1], booking_id) }
}

// What these lines pay on one booking.
pub spec fn cents_on(lines: [Line], booking_id: Str) -> Int {
  lines.sum(line => if line.booking_id == booking_id {
    line.earned.units - line.earlier.units
  } else {
    0
  })
}

pub spec fn Books.last_line(self, booking_id: Str) -> Line? {
  last_about(lines_of(@statements), booking_id)
}

pub spec fn Books.given_to(self, booking_id: Str) -> Money { @last_line(booking_id)?.earned else 0 }

pub spec fn Books.has_changed(self, booking: Booking) -> Bool {
  @ledger.earned_on(booking) != @given_to(booking.id)
}

pub spec fn Books.is_line_for(self, line: Line, booking: Booking) -> Bool {
  line.booking_id == booking.id
    and line.details == booking.details
    and line.earned == @ledger.earned_on(booking)
    and line.earlier == @given_to(booking.id)
    and line.rate == @ledger.rate_in(booking.details.sold_on.year_month())
    and line.earlier_rate == @last_line(booking.id)?.rate
    and is_true_reason(line.reason, booking, @ledger.today, @last_line(booking.id))
}

// There's one entry for each booking that explains a deduction, and no others. They go by sale
// date, and then by id.
pub spec fn Books.are_canceled_behind(self, trips: [CanceledTrip], lines: [Line]) -> Bool {
  opaque

  (every id: Text {
    trips.count(trip => trip.booking_id == id)
      == @ledger.bookings.count(booking => booking.id == id and explains(booking, lines))
  })
    and (every trip in trips {
      any booking in @ledger.bookings { explains(booking, lines) and @is_entry_for(trip, booking) }
    })
    and every i in 1..trips.size {
      (trips[i - 1].sold_on, trips[i - 1].booking_id) <= (trips[i].sold_on, trips[i].booking_id)
    }
}

// It's canceled, and was sold in the month of a "Month repriced" line that takes money back.
pub spec fn explains(booking: Booking, lines: [Line]) -> Bool {
  booking.status == :canceled and any line in lines {
    line.reason == :repriced
      and line.earned < line.earlier
      and line.details.sold_on.year_month() == booking.details.sold_on.year_month()
  }
}

pub spec fn Books.is_entry_for(self, trip: CanceledTrip, booking: Booking) -> Bool {
  trip.booking_id == booking.id
    and trip.reference == booking.details.reference
    and trip.traveler == booking.details.traveler
    and trip.value == booking.details.value
    and trip.sold_on == booking.details.sold_on
    and booking.history.last_where(event => event.action == :cancel) is some(canceling)
    and tzdata.load(@zone) is some(zone)
    and trip.canceled_on == zone.to_local(canceling.at).date
}

pub spec fn Books.has_hold_on(self, statement: Statement) -> Bool {
  opaque

  any booking in @ledger.bookings { holds(booking, statement.lines) }
}

// Its last step is a request, and one of the lines has a sale date in the month of its own sale.
pub spec fn holds(booking: Booking, lines: [Line]) -> Bool {
  opaque

  sold_on = booking.details.sold_on
  booking.history.last() is some(event)
    and event.asked is not none
    and any line in lines { line.details.sold_on.year_month() == sold_on.year_month() }
}

// What each reason tells an adviser about a booking, given the last line that was about it.
pub spec fn is_true_reason(reason: Reason, booking: Booking, today: Date, last: Line?) -> Bool {
  details = booking.details
  is_earning = booking.status == :accepted and details.departs_on < today
  was_paid = last?.reason is some(:departed | :repriced | :moved | :corrected)
  is_same_value = last?.details.value == details.value
  is_same_month = last?.details.sold_on.year_month() == details.sold_on.year_month()
  match reason {
    :canceled => booking.status == :canceled
    :returned => booking.status is :submitted | :returned | :withdrawn
    :postponed => booking.status == :accepted and details.departs_on >= today
    :departed => is_earning and not was_paid
    :corrected => is_earning and was_paid and not is_same_value
    :moved => is_earning and was_paid and is_same_value and not is_same_month
    :repriced => is_earning and was_paid and is_same_value and is_same_month
  }
}
