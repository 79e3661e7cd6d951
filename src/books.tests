import ../share/booking { Status }
import ./helpers { day, details, sale, usual_plan }
import ./slow_model { Drawn, booking_from, date_at, set_status }

// Issues the next statement, and returns it.
fn issue(edit statements: List<Issued>, ledger: Ledger) -> Statement {
  statement = Books { ledger, statements, zone: "UTC" }.next_statement()
  statements.push(Issued { statement, adviser: "ann", issued_on: ledger.today, issued_by: "mia" })
  statement
}

test "each line says why a booking's commission has changed" {
  var bookings: List<Booking> = [
    sale("a", 6_000, "2027-02-10", "2027-02-20"),
    sale("b", 4_000, "2027-02-10", "2027-02-21"),
  ]
  var statements = List<Issued>()
  expect next_lines(edit statements, bookings) == ["a departed 480.00", "b departed 320.00"]
  expect next_lines(edit statements, bookings) == []
  set_status(edit bookings[1], :canceled, day("2027-03-01"))
  expect next_lines(edit statements, bookings) == ["a repriced -180.00", "b canceled -320.00"]
  bookings[1].status = :accepted
  expect next_lines(edit statements, bookings) == ["a repriced 180.00", "b departed 320.00"]
  bookings[0].details.value = 7_000
  bookings[1].details.departs_on = day("2027-09-01")
  expect next_lines(edit statements, bookings) == ["a corrected 80.00", "b postponed -320.00"]
  bookings[0].status = :returned
  expect next_lines(edit statements, bookings) == ["a returned -560.00"]
}

test "a sale date is said to be corrected only if its month has changed, and nothing else has" {
  var bookings: List<Booking> = [
    sale("a", 4_000, "2027-02-10", "2027-02-20"),
    sale("b", 7_000, "2027-02-10", "2027-02-20"),
  ]
  var statements = List<Issued>()
  expect next_lines(edit statements, bookings) == ["a departed 320.00", "b departed 560.00"]
  bookings[0].details.sold_on = day("2027-01-31")
  bookings[1].details.sold_on = day("2027-02-01")
  expect next_lines(edit statements, bookings) == ["a moved -120.00", "b repriced -210.00"]
  bookings[1].details = details("b", 6_000, "2027-01-31", "2027-02-20")
  expect next_lines(edit statements, bookings) == ["a repriced 120.00", "b corrected 130.00"]
}

fn next_lines(edit statements: List<Issued>, bookings: [Booking]) -> List<Text> {
  statement = issue(edit statements, Ledger(bookings, [usual_plan], day("2027-03-01")))
  statement.lines.map(line => "{line.booking_id} {line.reason.name} {line.change()}")
}

type Happening = add(Drawn) | replace(u8, Drawn) | set_status(u8, Status) | time_passes | issue

test "whatever happens between statements, they add up to what the slow model has earned" (
  happenings: List<Happening>,
) {
  var bookings = List<Booking>(), statements = List<Issued>(), step = 2, paid = 0
  for happening in happenings + [Happening.issue] {
    match happening {
      :add(drawn) => bookings.push(booking_from(bookings.size, drawn))
      :replace(n, drawn) => if bookings.size > 0 {
        at = Int(n) % bookings.size
        bookings[at] = booking_from(at, drawn)
      }
      :set_status(n, status) => if bookings.size > 0 {
        at = Int(n) % bookings.size
        set_status(edit bookings[at], status, date_at(step))
      }
      :time_passes => step += 1
      :issue => {
        paid += issue(
          edit statements,
          Ledger(bookings, slow_model.plans, date_at(step)),
        ).amount.units
        expect paid == slow_model.earned(bookings, date_at(step))
      }
    }
  }
}

// Each sale is paid as if it were accepted, and then takes its drawn status, so many are repriced.
test "a statement lists the same canceled trips as the slow model" (sales: List<Drawn>) {
  (today, plans) = (date_at(11), slow_model.plans)
  var statements = List<Issued>()
  all_accepted =
    List.filled_by(sales.size, i => Booking { ..booking_from(i, sales[i]), status: :accepted })
  expect issue(edit statements, Ledger(all_accepted, plans, today)).canceled == []

  var bookings = List.filled_by(sales.size, i => booking_from(i, sales[i]))
  for i in 0..bookings.size by 3 { set_status(edit bookings[i], :canceled, date_at(6 + i % 5)) }
  statement = issue(edit statements, Ledger(bookings, plans, today))
  expect statement.canceled.map(trip => (trip.booking_id, trip.canceled_on))
    == slow_model.canceled_trips(bookings, statement.lines)
}
