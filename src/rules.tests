// These tests break each rule in rules.stet on purpose. The mutations never do, so nothing else
// would notice if a rule were weakened or removed.
import calls { Edit }
import ../share/money { Money, Price }
import ../share/statement { CanceledTrip, Line }
import ./booking_steps
import ./helpers { day, details, month, two_tier_plan, usual_plan }

const change_time = day("2027-03-01").start_of_day()

fn row(
  adviser: Str,
  id: Str,
  status: Status,
  value: Price = 1_000,
  sold: Str = "2027-02-10",
  departs: Str = "2027-03-02",
) -> Private<Booking> {
  booking_details = details(id, value, sold, departs)
  Private(adviser, Booking { id, details: booking_details, status, history: [] })
}

// Gives a booking after a step that's truly recorded, at the time of `broken_rule`'s change.
fn after_step(
  stored: Private<Booking>,
  by: Str,
  action: Action,
  status: Status,
  changed: Details? = none,
) -> Private<Booking> {
  booking = inside(stored)
  replaced = if action is :revise | :correct | :approve { some(copy booking.details) } else { none }
  event = Event { at: change_time, by, action, replaced }
  Private(stored.owner, Booking {
    ..booking,
    status,
    details: changed else booking.details,
    history: booking.history + [event],
  })
}

fn take_step(
  edit db: State,
  id: Str,
  by: Str,
  action: Action,
  status: Status,
  changed: Details? = none,
) {
  stored = db.bookings.get(id) else panic("no such booking")
  db.keep_month_closed(inside(stored), month("2027-03"))
  db.bookings.put(id, after_step(stored, by, action, status, changed))
}

fn rewrite(edit db: State, id: Str, change: fn(edit Booking)) {
  stored = db.bookings.get(id) else panic("no such booking")
  var booking = copy inside(stored)
  change(edit booking)
  db.bookings.put(id, Private(stored.owner, booking))
}

fn new_row(adviser: Str, id: Str) -> Private<Booking> {
  after_step(row(adviser, id, :submitted), adviser, :hand_in, :submitted)
}

// With an amount of 30, this is the right second statement for Bo in `broken_rule`.
fn statement_of(amount: Money, number: Int = 2, earlier: Money = 20) -> Statement {
  line = Line {
    booking_id: "5",
    details: details("5", departs: "2027-02-20"),
    reason: if number == 1 { :departed } else { :repriced },
    rate: 5,
    earlier_rate: if number == 1 { none } else { 5 },
    earned: earlier + amount,
    earlier,
  }

  Statement { number, earned: line.earned, earlier, amount, lines: [line] }
}

fn issued_as(adviser: Str, statement: Statement, on: Str = "2027-03-01") -> Private<Issued> {
  Private(adviser, Issued { statement, adviser, issued_on: day(on), issued_by: "mia" })
}

fn issued(adviser: Str, amount: Money) -> Private<Issued> {
  issued_as(adviser, statement_of(amount))
}

// Returns the name of the rule that this edit breaks, or "" if there's none. It's March 1, and Ann
// has a booking in review and an accepted one. Bo has earned 50, and been paid 20. Mia is a
// manager, and was once an adviser.
fn broken_rule(user_id: Str, make_edit: fn(edit State)) -> Text {
  var before = State {}
  before.plans.insert(usual_plan.starts, PlanRow { tiers: usual_plan.tiers })
  before.bookings.insert("1", new_row("ann", "1"))
  before.bookings.insert("2", row("ann", "2", :accepted))
  before.bookings.insert("3", row("mia", "3", :submitted))
  before.bookings.insert("5", row("bo", "5", :accepted, departs: "2027-02-20"))
  before.statements.insert(("bo", 1), issued_as("bo", statement_of(20, number: 1, earlier: 0)))
  rule_broken_from(before, user_id, make_edit)
}

fn rule_broken_from(before: State, user_id: Str, make_edit: fn(edit State)) -> Text {
  role: Role = if user_id == "mia" { :manager } else { :adviser }
  var after = copy before
  var tx = saved_state.fake_tx(user_id, change_time, role.rank())
  make_edit(edit after)
  saved_state.run_rules(before, after, edit tx)
  tx.broken_rule.map(rule => "{rule.text()}") else ""
}

test "only a manager can set someone else's name" {
  expect broken_rule(each("ann", "mia"), db => db.names.put("ann", "Ann")) == ""
  expect broken_rule("bo", db => db.names.put("ann", "Ann")).contains("someone else's name")
}

test "only a manager changes the tiers or the settings" {
  plan = PlanRow { tiers: usual_plan.tiers }
  expect broken_rule("mia", db => db.plans.put(month("2027-04"), plan)) == ""
  expect broken_rule("ann", db => db.plans.put(month("2027-04"), plan)).contains("only a manager")
  expect broken_rule("mia", db => db.settings.zone = "Europe/Rome") == ""
  expect broken_rule("ann", db => db.settings.zone = "Europe/Rome").contains("only a manager")
}

test "a month that has ended keeps its tiers" {
  plan = PlanRow { tiers: usual_plan.tiers }
  expect broken_rule("mia", db => db.plans.put(month("2027-03"), plan)) == ""
  expect broken_rule("mia", db => db.plans.put(month("2027-02"), plan)).contains("keeps its tiers")
  expect broken_rule("mia", db => db.plans.remove(month("2027-01"))).contains("keeps its tiers")
}

test "its tiers can be mended, but not added or removed, until they're on a statement" {
  mended = PlanRow { tiers: two_tier_plan.tiers }
  expect broken_rule("mia", db => db.plans.put(usual_plan.starts, mended))
    .contains("keeps its tiers")

  var before = State {}
  before.plans.insert(two_tier_plan.starts, mended)
  before.plans.insert(usual_plan.starts, PlanRow { tiers: usual_plan.tiers })
  before.bookings.insert("1", row("ann", "1", :accepted))
  expect rule_broken_from(before, "mia", db => db.plans.put(usual_plan.starts, mended)) == ""
  expect rule_broken_from(before, "mia", db => db.plans.put(month("2027-02"), mended))
    .contains("keeps its tiers")
  expect rule_broken_from(before, "mia", db => db.plans.remove(usual_plan.starts))
    .contains("keeps its tiers")
}

test "a month whose only sale is canceled keeps its tiers too" {
  var db = State {}
  status = each(Status.all)
  db.bookings.insert("1", row("ann", "1", status))
  expect db.prices_closed_month(month("2027-02"), change_time) == (status is :accepted | :canceled)
  expect not db.prices_closed_month(month("2027-02"), change_time - 1s)
}

test "nobody sets the tiers for a booking of their own" {
  (status, owner) = (each(Status.all), each("ann", "mia"))
  plan = PlanRow { tiers: two_tier_plan.tiers }
  var before = State {}
  before.plans.insert(two_tier_plan.starts, plan)
  before.plans.insert(usual_plan.starts, PlanRow { tiers: usual_plan.tiers })
  before.bookings.insert("1", row(owner, "1", status, sold: "2027-03-01"))
  for broken in [
    rule_broken_from(before, "mia", db => db.plans.put(month("2027-03"), plan)),
    rule_broken_from(before, "mia", db => db.plans.put(usual_plan.starts, plan)),
    rule_broken_from(before, "mia", db => db.plans.remove(usual_plan.starts)),
  ] {
    is_own = owner == "mia" and status != :withdrawn
    expect if is_own { broken.contains("their own") } else { broken == "" }
  }

  for starts in [month("2026-11"), month("2027-04")] {
    expect rule_broken_from(before, "mia", db => db.plans.put(starts, plan)) == ""
  }
}

test "a month that has ended with sales isn't reopened" {
  returned = after_step(row("ann", "2", :accepted), "mia", :send_back, :returned)
  expect broken_rule("mia", db => db.bookings.put("2", returned)).contains("reopened")
  expect broken_rule("mia", db => db.settings.zone = "America/Lima").contains("reopened")
  expect broken_rule("ann", db => db.closed_months.put(month("2027-03"), ClosedMonth {}))
    .contains("reopened")

  var before = State {}
  before.closed_months.insert(month("2027-02"), ClosedMonth {})
  expect rule_broken_from(before, "mia", db => db.closed_months.remove(month("2027-02")))
    .contains("reopened")
}

test "an accepted booking's month has tiers" {
  too_early = details("2", sold: "2026-12-31")
  expect broken_rule("mia", db => take_step(edit db, "2", "mia", :correct, :accepted, too_early))
    .contains("has tiers")

  var before = State {}
  before.plans.insert(month("2027-03"), PlanRow { tiers: usual_plan.tiers })
  expect rule_broken_from(before, "mia", db => db.plans.remove(month("2027-03"))) == ""
  before.bookings.insert("1", row("ann", "1", :accepted, sold: "2027-03-01"))
  expect rule_broken_from(before, "mia", db => db.plans.remove(month("2027-03")))
    .contains("has tiers")
}

test "a booking stays with the adviser who handed it in" {
  expect broken_rule("ann", db => db.bookings.put("4", new_row("ann", "4"))) == ""
  expect broken_rule("bo", db => db.bookings.put("4", row("ann", "4", :submitted)))
    .contains("stays")
  expect broken_rule("mia", db => db.bookings.put("1", row("bo", "1", :submitted)))
    .contains("stays")
  expect broken_rule(each("ann", "mia"), db => db.bookings.remove("1")).contains("stays")
}

test "an adviser changes only their own bookings" {
  canceled = row("ann", "2", :canceled)
  who = each("ann", "mia")
  expect broken_rule(who, db => take_step(edit db, "2", who, :cancel, :canceled)) == ""
  expect broken_rule("bo", db => db.bookings.put("2", canceled)).contains("only their own")
}

test "figures count only once a manager, who isn't their adviser, accepts them" {
  id = each("1", "2")
  accepted = row("ann", id, :accepted, value: 9_000)
  expect broken_rule("mia", db => take_step(edit db, "1", "mia", :accept, :accepted)) == ""
  expect broken_rule(
    "mia",
    db => take_step(edit db, "2", "mia", :correct, :accepted, details("2", 9_000)),
  ) == ""
  expect broken_rule("ann", db => db.bookings.put(id, accepted)).contains("figures count")
  expect broken_rule("ann", db => db.bookings.put("4", row("ann", "4", :accepted)))
    .contains("figures count")
  expect broken_rule("mia", db => db.bookings.put("3", row("mia", "3", :accepted)))
    .contains("figures count")
}

test "a sale isn't dated in the future" {
  today = details("1", sold: "2027-03-01")
  tomorrow = row("ann", "1", :submitted, sold: "2027-03-02")
  expect broken_rule("ann", db => take_step(edit db, "1", "ann", :revise, :submitted, today)) == ""
  expect broken_rule("ann", db => db.bookings.put("1", tomorrow)).contains("in the future")
}

// The mutations look before they save, so they never show whether the store would have refused.
test "the store refuses a second claim to a reference, unless either is withdrawn" {
  (first, second) = (each(Status.all), each(Status.all))
  var db = State {}
  db.bookings.insert("1", row("ann", "TX-1", first))
  expect db.bookings.has_conflict("2", row("bo", "tx 1", second))
    == (first != :withdrawn and second != :withdrawn)
}

test "a booking's id is its key" {
  expect broken_rule("ann", db => db.bookings.put("4", new_row("ann", "6"))).contains("its key")
  expect broken_rule("ann", db => rewrite(edit db, "1", it => it.id = "2")).contains("its key")
}

type Forgery = unrecorded | erased | reworded | blamed | backdated | padded

test "a history is only added to, with who made each change and when" {
  forgery = each(Forgery.all)
  broken = broken_rule("ann", db => {
    take_step(edit db, "1", "ann", :withdraw, :withdrawn)
    rewrite(edit db, "1", it => match forgery {
      :unrecorded => it.history.truncate(1)
      :erased => it.history.remove_range(0, 1)
      :reworded => it.history[0].note = "Urgent"
      :blamed => it.history[1].by = "mia"
      :backdated => it.history[1].at -= 1h
      :padded => it.history.push(copy it.history[1])
    })
  })

  expect broken.contains("only added to")
  with_a_past = after_step(new_row("ann", "4"), "ann", :hand_in, :submitted)
  expect broken_rule("ann", db => db.bookings.put("4", with_a_past)).contains("only added to")
}

test "a status moves only as its step allows" {
  (id, action, status) = each(
    ("1", Action.cancel, Status.canceled),
    ("1", :withdraw, :returned),
    ("1", :hand_in, :submitted),
    ("2", :withdraw, :withdrawn),
    ("2", :revise, :submitted),
  )

  expect broken_rule("ann", db => take_step(edit db, id, "ann", action, status))
    .contains("a status moves")
  born_canceled = after_step(row("ann", "4", :submitted), "ann", :hand_in, :canceled)
  expect broken_rule("ann", db => db.bookings.put("4", born_canceled)).contains("a status moves")
}

test "details change only by a step that records the old ones" {
  raised = details("1", 9_000)
  expect broken_rule("mia", db => take_step(edit db, "1", "mia", :accept, :accepted, raised))
    .contains("details change")
  unrecorded = broken_rule("ann", db => {
    take_step(edit db, "1", "ann", :revise, :submitted, raised)
    rewrite(edit db, "1", it => it.history[1].replaced = raised)
  })

  expect unrecorded.contains("details change")
}

test "each step is taken by someone who may take it" {
  (who, id, action, status) = each(
    ("ann", "2", Action.send_back, Status.returned),
    ("ann", "2", :correct, :accepted),
    ("mia", "1", :revise, :submitted),
    ("mia", "3", :send_back, :returned),
  )

  expect broken_rule(who, db => take_step(edit db, id, who, action, status)).contains("who may")
  expect broken_rule("mia", db => db.bookings.put("4", new_row("mia", "4"))).contains("who may")
}

test "an adviser can only end a booking whose history is full" {
  steps = each(49, 50)
  var before = State {}
  before.bookings.insert("1", new_row("ann", "1"))
  for _ in 1..steps { take_step(edit before, "1", "ann", :revise, :submitted) }
  broken =
    rule_broken_from(before, "ann", db => take_step(edit db, "1", "ann", :revise, :submitted))
  expect if steps == 50 { broken.contains("history is full") } else { broken == "" }
}

// Ann's accepted booking is "2". This gives it an open request for 9,000.
fn ask_for_more(edit db: State, by: Str = "ann") {
  take_step(edit db, "2", by, :ask, :accepted)
  rewrite(edit db, "2", it => {
    edit event = it.history[it.history.size - 1]
    event.asked = details("2", 9_000, departs: "2027-03-02")
    event.note = "More nights"
  })
}

fn with_request() -> State {
  var db = State {}
  db.plans.insert(usual_plan.starts, PlanRow { tiers: usual_plan.tiers })
  db.bookings.insert("2", row("ann", "2", :accepted))
  ask_for_more(edit db)
  db
}

test "a request has a reason, and is for a change, but not to the reference or the sale date" {
  expect broken_rule("ann", db => ask_for_more(edit db)) == ""
  flaw = each(0..6)
  broken = broken_rule("ann", db => {
    ask_for_more(edit db)
    rewrite(edit db, "2", it => match flaw {
      0 => it.history[0].note = " "
      1 => it.history[0].asked = none
      2 => it.history[0].asked = copy it.details
      3 => it.history[0].asked = details("7")
      4 => it.history[0].asked = details("2", sold: "2027-02-11")
      else => it.history[0].action = :take_back
    })
  })

  expect broken.contains("a request has a reason")
}

test "only its adviser makes a request, or takes it back" {
  expect broken_rule("mia", db => ask_for_more(edit db, "mia")).contains("who may")
  expect rule_broken_from(
    with_request(),
    "mia",
    db => take_step(edit db, "2", "mia", :take_back, :accepted),
  ).contains("who may")
}

test "only an open request is answered" {
  expect rule_broken_from(
    with_request(),
    "ann",
    db => take_step(edit db, "2", "ann", :take_back, :accepted),
  ) == ""
  expect broken_rule("ann", db => take_step(edit db, "2", "ann", :take_back, :accepted))
    .contains("open request")
}

fn answer(edit db: State, by: Str, action: Action, value: Price, note: Note = "") {
  take_step(edit db, "2", by, action, :accepted, details("2", value, departs: "2027-03-02"))
  rewrite(edit db, "2", it => it.history[it.history.size - 1].note = note)
}

test "a request is approved just as it was asked, or declined with a reason" {
  before = with_request()
  expect rule_broken_from(before, "mia", db => answer(edit db, "mia", :approve, 9_000)) == ""
  expect rule_broken_from(before, "mia", db => answer(edit db, "mia", :decline, 1_000, "No")) == ""
  for broken in [
    rule_broken_from(before, "mia", db => answer(edit db, "mia", :approve, 9_001)),
    rule_broken_from(before, "mia", db => answer(edit db, "mia", :decline, 1_000)),
    broken_rule("mia", db => answer(edit db, "mia", :approve, 9_000)),
    broken_rule("mia", db => answer(edit db, "mia", :decline, 1_000, "No")),
  ] {
    expect broken.contains("open request")
  }
}

test "nobody decides their own request" {
  who = each("ann", "mia")
  var before = with_request()
  before.bookings.put(
    "2",
    Private(who, copy inside(before.bookings.get("2") else panic("it's there"))),
  )
  expect rule_broken_from(before, who, db => answer(edit db, who, :approve, 9_000))
    .contains("figures count")
  expect rule_broken_from(before, who, db => answer(edit db, who, :decline, 1_000, "No"))
    .contains("who may")
}

test "only its adviser dismisses a decline" {
  who = each("ann", "bo", "mia")
  broken = broken_rule(who, db => db.dismissals.put(("ann", "2", 1), Dismissal {}))
  expect if who == "ann" { broken == "" } else { broken.contains("dismisses") }
}

test "a request can be taken back once its history is full, but not replaced" {
  var before = with_request()
  for _ in 1..50 { ask_for_more(edit before) }
  expect rule_broken_from(before, "ann", db => ask_for_more(edit db)).contains("history is full")
  expect rule_broken_from(
    before,
    "ann",
    db => take_step(edit db, "2", "ann", :take_back, :accepted),
  ) == ""
}

test "an adviser hands in only so many that aren't accepted" {
  var before = State {}
  for i in 0..999 { before.bookings.insert("{i}", row("ann", "{i}", :withdrawn)) }
  expect rule_broken_from(before, "ann", db => db.bookings.put("a", new_row("ann", "a"))) == ""
  two_at_once = rule_broken_from(before, "ann", db => {
    db.bookings.put("a", new_row("ann", "a"))
    db.bookings.put("b", new_row("ann", "b"))
  })

  expect two_at_once.contains("only so many")
}

test "a statement never changes, and nor does its currency" {
  expect broken_rule("mia", db => db.statements.put(("bo", 1), issued("bo", 30)))
    .contains("never changes")
  expect broken_rule("mia", db => db.statements.remove(("bo", 1))).contains("never changes")
  expect broken_rule("mia", db => db.settings.currency = :eur).contains("never changes")
}

test "once there's a statement, the date isn't turned back" {
  var before = State {}
  expect rule_broken_from(before, "mia", db => db.settings.zone = "America/Lima") == ""
  before.statements.insert(("bo", 1), issued("bo", 30))
  expect rule_broken_from(before, "mia", db => db.settings.zone = "Europe/Rome") == ""
  expect rule_broken_from(before, "mia", db => db.settings.zone = "America/Lima")
    .contains("turned back")
}

test "a statement is issued by a manager who isn't its adviser" {
  expect broken_rule(each("ann", "bo"), db => db.statements.put(("bo", 2), issued("bo", 30)))
    .contains("by a manager")
  expect broken_rule("mia", db => db.statements.put(("mia", 1), issued("mia", 0)))
    .contains("by a manager")
}

test "a statement is what's earned, minus the earlier statements" {
  expect broken_rule("mia", db => db.statements.put(("bo", 2), issued("bo", 30))) == ""
  wrong = issued("bo", each(29.99, 30.01, 50))
  expect broken_rule("mia", db => db.statements.put(("bo", 2), wrong)).contains("what's earned")
  expect broken_rule("mia", db => db.statements.put(("ann", 1), issued("ann", 50)))
    .contains("what's earned")
  paid_twice = broken_rule("mia", db => {
    db.statements.put(("bo", 2), issued("bo", 30))
    db.statements.put(("bo", 3), issued("bo", 30))
  })

  expect paid_twice.contains("what's earned")
}

test "a statement for the right amount still has to show the right number, totals and lines" {
  right = statement_of(30)
  line = right.lines[0]
  wrong = each(
    Statement { ..right, number: 1 },
    Statement { ..right, earned: 30, earlier: 0 },
    Statement { ..right, lines: [Line { ..line, earned: 30, earlier: 0 }] },
    Statement { ..right, lines: [Line { ..line, booking_id: "2" }] },
    Statement { ..right, lines: [Line { ..line, details: details("5", 2_000) }] },
    Statement { ..right, lines: [Line { ..line, rate: 8 }] },
    Statement { ..right, lines: [Line { ..line, reason: :canceled }] },
    Statement { ..right, lines: [line, Line { ..line, earned: 0, earlier: 0 }] },
  )

  expect broken_rule("mia", db => db.statements.put(("bo", 2), issued_as("bo", wrong)))
    .contains("line by line")
}

test "a statement can't name another adviser's booking as canceled" {
  anns = CanceledTrip {
    booking_id: "2",
    reference: "2",
    traveler: "The Lees",
    value: 1_000,
    sold_on: day("2027-02-10"),
    canceled_on: day("2027-03-01"),
  }

  wrong = issued_as("bo", Statement { ..statement_of(30), canceled: [anns] })
  expect broken_rule("mia", db => db.statements.put(("bo", 2), wrong)).contains("line by line")
}

test "a statement waits for each open request in the months of its lines" {
  (owner, sold) = (each("ann", "bo"), each("2027-01-31", "2027-02-01", "2027-02-28", "2027-03-01"))
  var before = State {}
  before.plans.insert(usual_plan.starts, PlanRow { tiers: usual_plan.tiers })
  before.bookings.insert("2", row(owner, "2", :accepted, sold: sold))
  ask_for_more(edit before, owner)
  before.bookings.insert("5", row("bo", "5", :accepted, departs: "2027-02-20"))
  first = issued_as("bo", statement_of(50, number: 1, earlier: 0))
  broken = rule_broken_from(before, "mia", db => db.statements.put(("bo", 1), first))
  is_held = owner == "bo" and sold.starts_with("2027-02")
  expect if is_held { broken.contains("waits for") } else { broken == "" }
}

test "a statement is dated on the day that it's issued" {
  misdated = issued_as("bo", statement_of(30), on: each("2027-02-28", "2027-03-02"))
  expect broken_rule("mia", db => db.statements.put(("bo", 2), misdated)).contains("line by line")
}

test "a new date's year is from 2000 to ten years after this one" {
  for (date, is_near) in [
    ("1999-12-31", false), ("2000-01-01", true), ("2037-12-31", true), ("2038-01-01", false),
  ] {
    typed = if date < "2027" { details("1", sold: date) } else { details("1", departs: date) }
    plan = PlanRow { tiers: usual_plan.tiers }
    for broken in [
      broken_rule("ann", db => take_step(edit db, "1", "ann", :revise, :submitted, typed)),
      broken_rule("mia", db => db.plans.put(day(date).year_month(), plan)),
    ] {
      expect if is_near { broken == "" } else { broken.contains("year") }
    }
  }

  asking = after_step(row("ann", "2", :accepted), "ann", :ask, :accepted)
  expect broken_rule("ann", db => {
    db.keep_month_closed(inside(asking), month("2027-03"))
    db.bookings.put("2", asking)
    rewrite(edit db, "2", booking => {
      booking.history[0].note = "They go later"
      booking.history[0].asked = details("2", departs: "2207-03-02")
    })
  }).contains("year")
}

// No scene can save such a date any more, so this starts from the rows.
test "a sale that was saved in the year 26 can keep its dates, or have them put right" {
  saved = details("A1", sold: "0026-12-05", departs: "0027-02-01")
  var before = State {}
  before.bookings.insert("1", Private("ann", Booking {
    id: "1",
    details: saved,
    status: :returned,
    history: [],
  }))

  for (typed, is_allowed) in [
    (saved, true),
    (Details { ..saved, value: 750 }, true),
    (Details { ..saved, departs_on: day("2027-02-01") }, true),
    (details("A1"), true),
    (Details { ..saved, sold_on: day("0026-12-06") }, false),
    (Details { ..saved, departs_on: saved.sold_on }, false),
  ] {
    var after = copy before
    var tx = saved_state.fake_tx("ann", change_time, Role.adviser.rank())
    if is_allowed {
      expect booking_steps.rewrite(edit after, tx, "1", Edit.of(saved, typed), :revise) == typed
      saved_state.run_rules(before, after, edit tx)
      expect tx.broken_rule is none
    } else {
      expect booking_steps.rewrite(edit after, tx, "1", Edit.of(saved, typed), :revise) fails e
        and e.message == "Enter a year from 2000 to 2037."
    }
  }
}
