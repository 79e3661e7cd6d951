// These tests break each rule in rules.stet on purpose. The mutations never do, so nothing else
// would notice if a rule were weakened or removed.
import ../share/money { Money, Price }
import ../share/statement { Line }
import ./helpers { day, details, month, usual_plan }

fn row(
  adviser: Str,
  id: Str,
  status: Status,
  value: Price = 1_000,
  sold: Str = "2027-02-10",
  departs: Str = "2027-03-02",
) -> Private<Booking> {
  booking_details = details(id, value, sold, departs)
  Private(adviser, Booking { id, details: booking_details, status, history: [] })
}

// With an amount of 30, this is the right second statement for Bo in `broken_rule`.
fn statement_of(amount: Money, number: Int = 2, earlier: Money = 20) -> Statement {
  line = Line {
    booking_id: "5",
    details: details("5", departs: "2027-02-20"),
    reason: if number == 1 { :departed } else { :repriced },
    rate: 5,
    earlier_rate: if number == 1 { none } else { 5 },
    earned: earlier + amount,
    earlier,
  }

  Statement { number, earned: line.earned, earlier, amount, lines: [line] }
}

fn issued_as(adviser: Str, statement: Statement, on: Str = "2027-03-01") -> Private<Issued> {
  Private(adviser, Issued { statement, adviser, issued_on: day(on), issued_by: "mia" })
}

fn issued(adviser: Str, amount: Money) -> Private<Issued> {
  issued_as(adviser, statement_of(amount))
}

// Returns the name of the rule that this edit breaks, or "" if there's none. It's March 1, and Ann
// has a booking in review and an accepted one. Bo has earned 50, and been paid 20. Mia is a
// manager, and was once an adviser.
fn broken_rule(user_id: Str, make_edit: fn(edit State)) -> Text {
  var before = State {}
  before.plans.insert(usual_plan.starts, PlanRow { tiers: usual_plan.tiers })
  before.bookings.insert("1", row("ann", "1", :submitted))
  before.bookings.insert("2", row("ann", "2", :accepted))
  before.bookings.insert("3", row("mia", "3", :submitted))
  before.bookings.insert("5", row("bo", "5", :accepted, departs: "2027-02-20"))
  before.statements.insert(("bo", 1), issued_as("bo", statement_of(20, number: 1, earlier: 0)))
  role: Role = if user_id == "mia" { :manager } else { :adviser }
  var after = copy before
  var tx = saved_state.fake_tx(user_id, day("2027-03-01").start_of_day(), role.rank())
  make_edit(edit after)
  saved_state.run_rules(before, after, edit tx)
  tx.broken_rule.map(rule => "{rule.text()}") else ""
}

test "only a manager can set someone else's name" {
  expect broken_rule(each("ann", "mia"), db => db.names.put("ann", "Ann")) == ""
  expect broken_rule("bo", db => db.names.put("ann", "Ann")).contains("someone else's name")
}

test "only a manager changes the tiers or the settings" {
  plan = PlanRow { tiers: usual_plan.tiers }
  expect broken_rule("mia", db => db.plans.put(month("2027-04"), plan)) == ""
  expect broken_rule("ann", db => db.plans.put(month("2027-04"), plan)).contains("only a manager")
  expect broken_rule("mia", db => db.settings.zone = "Europe/Rome") == ""
  expect broken_rule("ann", db => db.settings.zone = "Europe/Rome").contains("only a manager")
}

test "a month that has ended keeps its tiers" {
  plan = PlanRow { tiers: usual_plan.tiers }
  expect broken_rule("mia", db => db.plans.put(month("2027-03"), plan)) == ""
  expect broken_rule("mia", db => db.plans.put(month("2027-02"), plan)).contains("keeps its tiers")
  expect broken_rule("mia", db => db.plans.remove(month("2027-01"))).contains("keeps its tiers")
}

test "a booking stays with the adviser who handed it in" {
  expect broken_rule("ann", db => db.bookings.put("4", row("ann", "4", :submitted))) == ""
  expect broken_rule("bo", db => db.bookings.put("4", row("ann", "4", :submitted)))
    .contains("stays")
  expect broken_rule("mia", db => db.bookings.put("1", row("bo", "1", :submitted)))
    .contains("stays")
  expect broken_rule(each("ann", "mia"), db => db.bookings.remove("1")).contains("stays")
}

test "an adviser changes only their own bookings" {
  canceled = row("ann", "2", :canceled)
  expect broken_rule(each("ann", "mia"), db => db.bookings.put("2", canceled)) == ""
  expect broken_rule("bo", db => db.bookings.put("2", canceled)).contains("only their own")
}

test "figures count only once a manager, who isn't their adviser, accepts them" {
  id = each("1", "2")
  accepted = row("ann", id, :accepted, value: 9_000)
  expect broken_rule("mia", db => db.bookings.put(id, accepted)) == ""
  expect broken_rule("ann", db => db.bookings.put(id, accepted)).contains("figures count")
  expect broken_rule("ann", db => db.bookings.put("4", row("ann", "4", :accepted)))
    .contains("figures count")
  expect broken_rule("mia", db => db.bookings.put("3", row("mia", "3", :accepted)))
    .contains("figures count")
}

test "a sale isn't dated in the future" {
  today = row("ann", "1", :submitted, sold: "2027-03-01")
  tomorrow = row("ann", "1", :submitted, sold: "2027-03-02")
  expect broken_rule("ann", db => db.bookings.put("1", today)) == ""
  expect broken_rule("ann", db => db.bookings.put("1", tomorrow)).contains("in the future")
}

test "a statement never changes, and nor does its currency" {
  expect broken_rule("mia", db => db.statements.put(("bo", 1), issued("bo", 30)))
    .contains("never changes")
  expect broken_rule("mia", db => db.statements.remove(("bo", 1))).contains("never changes")
  expect broken_rule("mia", db => db.settings.currency = :eur).contains("never changes")
}

test "a statement is issued by a manager who isn't its adviser" {
  expect broken_rule(each("ann", "bo"), db => db.statements.put(("bo", 2), issued("bo", 30)))
    .contains("by a manager")
  expect broken_rule("mia", db => db.statements.put(("mia", 1), issued("mia", 0)))
    .contains("by a manager")
}

test "a statement is what's earned, minus the earlier statements" {
  expect broken_rule("mia", db => db.statements.put(("bo", 2), issued("bo", 30))) == ""
  wrong = issued("bo", each(29.99, 30.01, 50))
  expect broken_rule("mia", db => db.statements.put(("bo", 2), wrong)).contains("what's earned")
  expect broken_rule("mia", db => db.statements.put(("ann", 1), issued("ann", 50)))
    .contains("what's earned")
  paid_twice = broken_rule("mia", db => {
    db.statements.put(("bo", 2), issued("bo", 30))
    db.statements.put(("bo", 3), issued("bo", 30))
  })

  expect paid_twice.contains("what's earned")
}

test "a statement for the right amount still has to show the right number, totals and lines" {
  right = statement_of(30)
  line = right.lines[0]
  wrong = each(
    Statement { ..right, number: 1 },
    Statement { ..right, earned: 30, earlier: 0 },
    Statement { ..right, lines: [Line { ..line, earned: 30, earlier: 0 }] },
    Statement { ..right, lines: [Line { ..line, booking_id: "2" }] },
    Statement { ..right, lines: [Line { ..line, details: details("5", 2_000) }] },
    Statement { ..right, lines: [Line { ..line, rate: 8 }] },
    Statement { ..right, lines: [Line { ..line, reason: :canceled }] },
    Statement { ..right, lines: [line, Line { ..line, earned: 0, earlier: 0 }] },
  )

  expect broken_rule("mia", db => db.statements.put(("bo", 2), issued_as("bo", wrong)))
    .contains("line by line")
}

test "a statement is dated on the day that it's issued" {
  misdated = issued_as("bo", statement_of(30), on: each("2027-02-28", "2027-03-02"))
  expect broken_rule("mia", db => db.statements.put(("bo", 2), misdated)).contains("line by line")
}
