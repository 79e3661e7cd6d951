// What's proved about books.stet: the spec functions that its claims name, and what follows from
// them. None of this runs, and it mustn't be merged with the code that it checks.
part of books

// ## The next statement

pub spec fn Books.is_payable(self, amount: Money) -> Bool {
  amount.units
    == @ledger.bookings.sum(booking => @ledger.earned_on(booking).units)
      - @statements.sum(issued => issued.statement.amount.units)
}

// This and `are_next_lines` settle every amount, so a statement's canceled trips can only explain.
pub spec fn Books.has_next_figures(self, statement: Statement) -> Bool {
  statement.amount == @payable()
    and statement.number == @statements.size + 1
    and statement.earned.units == @ledger.bookings.sum(booking => @ledger.earned_on(booking).units)
    and statement.earlier.units == @statements.sum(issued => issued.statement.amount.units)
}

// There's one line for each booking whose commission has changed, and no others.
pub spec fn Books.are_next_lines(self, lines: [Line]) -> Bool {
  (every id: Text {
    lines.count(line => line.booking_id == id)
      == @ledger.bookings.count(booking => booking.id == id and @has_changed(booking))
  })
    and (every line in lines {
      any booking in @ledger.bookings { @has_changed(booking) and @is_line_for(line, booking) }
    })
    and every booking in @ledger.bookings {
      if @has_changed(booking) {
        any line in lines { @is_line_for(line, booking) }
      }
    }
}

pub spec fn Books.has_changed(self, booking: Booking) -> Bool {
  @ledger.earned_on(booking) != @given_to(booking.id)
}

pub spec fn Books.is_line_for(self, line: Line, booking: Booking) -> Bool {
  line.booking_id == booking.id
    and line.details == booking.details
    and line.earned == @ledger.earned_on(booking)
    and line.earlier == @given_to(booking.id)
    and line.rate == @ledger.rate_in(booking.details.sold_on.year_month())
    and line.earlier_rate == @last_line(booking.id)?.rate
    and is_true_reason(line.reason, booking, @ledger.today, @last_line(booking.id))
}

// What each reason tells an adviser about a booking, given the last line that was about it.
pub spec fn is_true_reason(reason: Reason, booking: Booking, today: Date, last: Line?) -> Bool {
  details = booking.details
  is_earning = booking.status == :accepted and details.departs_on < today
  was_paid = last?.reason is some(:departed | :repriced | :moved | :corrected)
  is_same_value = last?.details.value == details.value
  is_same_month = last?.details.sold_on.year_month() == details.sold_on.year_month()
  match reason {
    :canceled => booking.status == :canceled
    :returned => booking.status is :submitted | :returned | :withdrawn
    :postponed => booking.status == :accepted and details.departs_on >= today
    :departed => is_earning and not was_paid
    :corrected => is_earning and was_paid and not is_same_value
    :moved => is_earning and was_paid and is_same_value and not is_same_month
    :repriced => is_earning and was_paid and is_same_value and is_same_month
  }
}

// ## What earlier statements gave each booking

pub spec fn lines_of(statements: [Issued]) -> [Line] {
  statements.flat_map(issued => issued.statement.lines)
}

pub spec fn last_about(lines: [Line], booking_id: Str) -> Line? {
  line = try lines.last()
  if line.booking_id == booking_id { line } else { last_about(lines[..lines.size - 1], booking_id) }
}

// What these lines pay on one booking.
pub spec fn cents_on(lines: [Line], booking_id: Str) -> Int {
  lines.sum(line => if line.booking_id == booking_id {
    line.earned.units - line.earlier.units
  } else {
    0
  })
}

pub spec fn Books.last_line(self, booking_id: Str) -> Line? {
  last_about(lines_of(@statements), booking_id)
}

pub spec fn Books.given_to(self, booking_id: Str) -> Money { @last_line(booking_id)?.earned else 0 }

// The map has the last of these lines about each booking.
spec fn are_last_of(latest: Map<Text, Line>, lines: [Line]) -> Bool {
  every id: Text { identical(latest.get(id), last_about(lines, id)) }
}

// ## Canceled trips

// There's one entry for each booking that explains a deduction, and no others. They go by sale
// date, and then by id.
pub spec fn Books.are_canceled_behind(self, trips: [CanceledTrip], lines: [Line]) -> Bool {
  opaque

  (every id: Text {
    trips.count(trip => trip.booking_id == id)
      == @ledger.bookings.count(booking => booking.id == id and explains(booking, lines))
  })
    and (every trip in trips {
      any booking in @ledger.bookings { explains(booking, lines) and @is_entry_for(trip, booking) }
    })
    and every i in 1..trips.size {
      (trips[i - 1].sold_on, trips[i - 1].booking_id) <= (trips[i].sold_on, trips[i].booking_id)
    }
}

// It's canceled, and was sold in the month of a "Month repriced" line that takes money back.
pub spec fn explains(booking: Booking, lines: [Line]) -> Bool {
  booking.status == :canceled and any line in lines {
    line.reason == :repriced
      and line.earned < line.earlier
      and line.details.sold_on.year_month() == booking.details.sold_on.year_month()
  }
}

pub spec fn Books.is_entry_for(self, trip: CanceledTrip, booking: Booking) -> Bool {
  trip.booking_id == booking.id
    and trip.reference == booking.details.reference
    and trip.traveler == booking.details.traveler
    and trip.value == booking.details.value
    and trip.sold_on == booking.details.sold_on
    and booking.history.last_where(event => event.action == :cancel) is some(canceling)
    and tzdata.load(@zone) is some(zone)
    and trip.canceled_on == zone.to_local(canceling.at).date
}

// ## Holds

pub spec fn Books.has_hold_on(self, statement: Statement) -> Bool {
  opaque

  any booking in @ledger.bookings { holds(booking, statement.lines) }
}

// Its last step is a request, and one of the lines has a sale date in the month of its own sale.
pub spec fn holds(booking: Booking, lines: [Line]) -> Bool {
  opaque

  sold_on = booking.details.sold_on
  booking.history.last() is some(event)
    and event.asked is not none
    and any line in lines { line.details.sold_on.year_month() == sold_on.year_month() }
}

// ## What follows

// Once a statement is issued, the statements add up to just what's been earned. So nobody has been
// paid twice or left short, whatever went before.
pub proof fn issuing_settles(before: Books, after: Books, issued: Issued) {
  require issued.statement.amount == before.next_statement().amount
  require identical(after.ledger, before.ledger)
  require identical(after.statements, before.statements + [issued])

  claim after.stated() == after.ledger.earned()
  claim after.payable() == 0
}

// It's so for each booking too. A statement's lines move a booking from what it had been given to
// what it has earned, and that's what the next statement starts from.
pub proof fn issuing_settles_each_booking(before: Books, after: Books, issued: Issued, at: Size) {
  spec bookings = before.ledger.bookings

  require at < bookings.size
  require every i, other in bookings { i == at or other.id != bookings[at].id }
  require identical(issued.statement, before.next_statement())
  require identical(after.ledger, before.ledger)
  require identical(after.statements, before.statements + [issued])

  spec booking = bookings[at]
  spec lines = issued.statement.lines
  claim before.given_to(booking.id).units + cents_on(lines, booking.id)
    == after.given_to(booking.id).units
  claim after.given_to(booking.id) == after.ledger.earned_on(booking)

  last_about_join(lines_of(before.statements), lines, booking.id)
  prove identical(lines_of(after.statements), lines_of(before.statements) + lines)
  prove bookings.count(it => it.id == booking.id and before.has_changed(it))
    == if before.has_changed(booking) { 1 } else { 0 }
  prove lines.count(it => it.booking_id == booking.id)
    == if before.has_changed(booking) { 1 } else { 0 }
  prove every line in lines {
    if line.booking_id == booking.id { before.is_line_for(line, booking) }
  }

  only_line(lines, booking.id)
}

// What's said to come off the next statement is what does, to the cent. `after` is like `before`,
// but one accepted booking has been canceled or returned.
pub proof fn deduction_is_foretold(
  before: Books,
  after: Books,
  at: Size,
  ended: Booking,
  loss: Loss,
) {
  spec bookings = before.ledger.bookings

  require at < bookings.size and bookings[at].status == :accepted
  require every i, other in bookings { i == at or other.id != bookings[at].id }
  require ended.status is :canceled | :returned
  require identical(after.ledger.bookings, bookings[..at] + [ended] + bookings[at + 1..])
  require identical(after.ledger.plans, before.ledger.plans)
  require after.ledger.today == before.ledger.today
  require identical(after.statements, before.statements)
  require before.ledger.is_loss_for(loss, bookings[at])

  // `next_statement` claims that its amount is what's payable.
  claim after.payable().units == before.payable().units - loss.off_statement.units

  spec booking = bookings[at]
  prove every month: YearMonth {
    cents_sold(after.ledger.bookings, month)
      == cents_sold(bookings, month)
        - if month == booking.details.month() { booking.details.value.units } else { 0 }
  }

  spec others = bookings[..at] + bookings[at + 1..]
  prove every other in others {
    before.ledger.earned_on(other).units - after.ledger.earned_on(other).units
      == before.ledger.cents_taken_back(other, booking, loss.rate_after)
  }

  prove others.sum(it => before.ledger.earned_on(it).units)
      - others.sum(it => after.ledger.earned_on(it).units)
    == others.sum(it => before.ledger.cents_taken_back(it, booking, loss.rate_after))
}

// ## Lemmas

proof fn last_about_join(earlier: [Line], later: [Line], booking_id: Str) {
  claim identical(
    last_about(earlier + later, booking_id),
    if last_about(later, booking_id) is some(line) {
      some(line)
    } else {
      last_about(earlier, booking_id)
    },
  )

  if later.size > 0 {
    last_about_join(earlier, later[..later.size - 1], booking_id)
  }
}

// With at most one line about a booking, the last such line is all that the lines pay on it.
proof fn only_line(lines: [Line], booking_id: Str) {
  spec count = lines.count(it => it.booking_id == booking_id)
  claim if count == 0 {
    last_about(lines, booking_id) is none and cents_on(lines, booking_id) == 0
  }

  claim if count == 1 {
    last_about(lines, booking_id) is some(line)
      and lines.has(line)
      and line.booking_id == booking_id
      and cents_on(lines, booking_id) == line.earned.units - line.earlier.units
  }

  if lines.size > 0 { only_line(lines[..lines.size - 1], booking_id) }
}

// `line_for` gives a line for just those bookings whose commission has changed.
proof fn one_line_each(books: Books, latest: Map<Text, Line>, bookings: [Booking]) {
  require every id: Text { identical(latest.get(id), books.last_line(id)) }

  spec lines = bookings.filter_map(it => line_for(books.ledger, it, latest.get(it.id)))
  claim every id: Text {
    lines.count(line => line.booking_id == id)
      == bookings.count(booking => booking.id == id and books.has_changed(booking))
  }

  if bookings.size > 0 { one_line_each(books, latest, bookings[..bookings.size - 1]) }
}

// `canceled_behind` makes an entry from each booking that explains the lines. So each such id has
// one, and no other does.
proof fn entries_explain(books: Books, lines: [Line], canceled: [Booking], trips: [CanceledTrip]) {
  spec bookings = books.ledger.bookings

  require identical(canceled, bookings.filter(booking => explains(booking, lines)))
  require trips.size == canceled.size
  require every i, booking in canceled { books.is_entry_for(trips[i], booking) }

  claim every trip in trips {
    any booking in bookings {
      explains(booking, lines) and books.is_entry_for(trip, booking)
    }
  }

  claim every id: Text {
    trips.count(trip => trip.booking_id == id)
      == bookings.count(booking => booking.id == id and explains(booking, lines))
  }

  prove every id: Text {
    trips.count(trip => trip.booking_id == id) == canceled.count(booking => booking.id == id)
  }
}
