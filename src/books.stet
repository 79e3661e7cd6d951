// An adviser's ledger and their statements, from which their next statement follows.
import ../share/money { Money }
import ../share/statement { Line, Reason, Statement }
import ./ledger { Ledger }
import ./state { Booking, Issued }

// The statements are in the order that they were issued.
pub data Books { ledger: Ledger, statements: List<Issued> }

pub fn Books.stated(self) -> Money { @statements.sum(issued => issued.statement.amount) }

// This is negative if cancellations have taken back more than has been earned since.
pub fn Books.payable(self) -> Money {
  claim result.units
    == @ledger.bookings.sum(booking => @ledger.earned_on(booking).units)
      - @statements.sum(issued => issued.statement.amount.units)

  @ledger.earned() - @stated()
}

pub fn Books.next_statement(self) -> Statement {
  claim result.amount == @payable() and result.number == @statements.size + 1

  latest = @latest_lines()
  lines = @ledger.bookings.filter_map(booking => line_for(@ledger, booking, latest.get(booking.id)))
  Statement {
    number: @statements.size + 1,
    earned: @ledger.earned(),
    earlier: @stated(),
    amount: @payable(),
    lines: lines.sorted_by(line => (line.details.month(), line.details.departs_on)),
  }
}

// Gives the last line about each booking, by its id. That line's `earned` is all that the
// statements have given the booking.
pub fn Books.latest_lines(self) -> Map<Text, Line> {
  var latest = Map<Text, Line>()
  for issued in @statements {
    for line in issued.statement.lines { latest[line.booking_id] = line }
  }

  latest
}

fn line_for(ledger: Ledger, booking: Booking, last: Line?) -> Line? {
  (earned, earlier) = (ledger.earned_on(booking), last?.earned else 0)
  if earned == earlier { return none }
  Line {
    booking_id: booking.id,
    details: booking.details,
    reason: reason_for(ledger, booking, last),
    rate: ledger.rate_in(booking.details.month()),
    earlier_rate: last?.rate,
    earned,
    earlier,
  }
}

fn reason_for(ledger: Ledger, booking: Booking, last: Line?) -> Reason {
  if booking.status is :canceled { return :canceled }
  if booking.status is not :accepted { return :returned }
  if not ledger.has_departed(booking) { return :postponed }
  line = last else return :departed
  if line.reason is :canceled | :returned | :postponed { return :departed }
  if line.details.value == booking.details.value { :repriced } else { :corrected }
}

// Once a statement is issued, the statements add up to just what's been earned. So nobody has been
// paid twice or left short, whatever went before.
pub proof fn issuing_settles(before: Books, after: Books, issued: Issued) {
  require issued.statement.amount == before.next_statement().amount
  require identical(after.ledger, before.ledger)
  require identical(after.statements, before.statements + [issued])

  claim after.stated() == after.ledger.earned()
  claim after.payable() == 0
}
