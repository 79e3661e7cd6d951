import csv
import tasks
import test_tabs { BrowserTab, css }
import server/scenarios { TestClient, kill, start, wait }
import ../share/booking { Details, Label }
import ../share/money { Price }
import ../share/tiers { Plan, Tier }
import ./bookings
import ./helpers {
  accepted, approve, ask, cancel, correct, decline, details, is_in_view, issue_next,
  manager_with_plan, next_due, seen, set_currency, set_zone, table_rows, two_tier_plan,
}
import ./main { play }
import ./people { id_of, invited, invited_as_ann }
import ./requests
import ./review
import ./sample_agency { SampleAgency, TwoSales, sample_agency, two_departed_sales, two_sales }

test "a later cancellation reprices a paid month on the next statement, and the first stays as it was"
    with scenarios {
  play(() => {
    (mia, ann) = (manager_with_plan(), invited("ann"))
    _ = accepted(ann, mia, details("A1", 6_000, departs: "2027-02-20"))
    canceled = accepted(ann, mia, details("A2", 4_000))
    _ = accepted(ann, mia, details("A3", 1_000, departs: "2027-03-01"))
    expect issue_next(mia, ann) == 480
    first = ann.send(Server.statements.get(id_of(ann), 1))

    cancel(ann, canceled)
    expect issue_next(mia, ann) == -180
    wait(15h)
    expect issue_next(mia, ann) == 50

    _ = mia.send(Server.account.rename(calls.Edit.of("Manager", "Mia")))
    kill()
    start([])
    expect ann.send(Server.statements.get(id_of(ann), 1)) == first
    expect ann.send(Server.statements.list()).issued.map(it => it.amount.units)
      == [48_000, -18_000, 5_000]
    expect ann.send(Server.statements.get(id_of(ann), each(0, 5))) fails e and e.kind is :not_found
  })
}

test "an issued statement stays in the name that it was issued to" with scenarios {
  play(() => {
    (mia, ann) = (manager_with_plan(), invited("ann"))
    _ = accepted(ann, mia, details("A1", departs: "2027-02-20"))
    _ = issue_next(mia, ann)
    _ = mia.send(Server.people.set_role(id_of(ann), :manager))
    _ = ann.send(Server.account.rename(calls.Edit.of("ann", "bo")))
    expect mia.send(Server.statements.get(id_of(ann), 1)).adviser == "ann"
    expect mia.send(Server.statements.list()).issued.map(it => it.adviser) == ["ann"]
  })
}

test "two managers who issue a statement at once don't pay it twice" with scenarios {
  play(() => {
    (mia, max, ann) = (manager_with_plan(), invited("max", :manager), invited("ann"))
    _ = accepted(ann, mia, details("A1", departs: "2027-02-20"))
    issuing = Server.statements.issue(next_due(ann))
    replies = tasks.map([mia, max], manager => manager.post_call(issuing))
    expect replies.count(reply => reply.status() < 300) == 1
    expect replies.count(reply => reply.contains("already been issued")) == 1
    expect ann.send(Server.statements.list()).issued.size == 1
  })
}

test "a statement isn't issued if a trip has departed since the manager saw it" with scenarios {
  play(() => {
    (mia, ann) = (manager_with_plan(), invited("ann"))
    _ = accepted(ann, mia, details("A1", departs: "2027-02-20"))
    _ = accepted(ann, mia, details("A2", departs: "2027-03-01"))
    stale = next_due(ann)
    wait(15h)
    expect mia.send(Server.statements.issue(stale)) fails e
      and e.message.starts_with("This statement has changed")
    expect issue_next(mia, ann) == 100
    expect mia.send(Server.statements.issue(next_due(ann))) fails e
      and e.message == "Nothing has changed since the last statement."
  })
}

test "a statement isn't issued if its lines have changed, even for the same amount" with scenarios {
  play(() => {
    (mia, ann) = (manager_with_plan(), invited("ann"))
    first = accepted(ann, mia, details("A1", departs: "2027-02-20"))
    _ = accepted(ann, mia, details("A2", departs: "2027-03-01"))
    stale = next_due(ann)
    cancel(ann, first)
    wait(15h)
    expect mia.send(Server.statements.issue(stale)) fails e
      and e.message.starts_with("This statement has changed")

    // A booking that isn't on the statement doesn't stop it.
    fresh = next_due(ann)
    _ = accepted(ann, mia, details("A3"))
    mia.send(Server.statements.issue(fresh))
  })
}

test "nobody issues their own statement, or reads another adviser's" with scenarios {
  play(() => {
    (mia, ann, bo) = (manager_with_plan(), invited("ann"), invited("bo"))
    _ = accepted(ann, mia, details("A1", departs: "2027-02-20"))
    issuing = Server.statements.issue(next_due(ann))
    expect ann.send(issuing) fails e and e.kind is :forbidden
    _ = mia.send(Server.people.set_role(id_of(ann), :manager))
    expect ann.send(issuing) fails e
      and e.message == "Another manager has to issue your own statement."
    mia.send(issuing)
    expect bo.send(Server.statements.get(id_of(ann), 1)) fails e and e.kind is :not_found
    expect bo.send(Server.statements.list()) == StatementList { next: [], issued: [] }
  })
}

test "the currency is fixed once a statement has been issued" with scenarios {
  play(() => {
    (mia, ann) = (manager_with_plan(), invited("ann"))
    _ = accepted(ann, mia, details("A1", departs: "2027-02-20"))
    _ = issue_next(mia, ann)
    expect set_currency(mia, :eur) fails e
      and e.message == "Statements have been issued in USD, so the currency can't change."
    set_zone(mia, "Europe/Rome")
  })
}

// ## Through the page

test "a statement shows its sum, and why each line is on it" with scenarios, test_tabs {
  play(() => {
    SampleAgency { mia, ann, ids, .. } = sample_agency()
    office = mia.open_tab("/statements")
    office.click("Statement 1 for ann")
    expect office.texts(css(".stats dd")) == ["$1,350.00", "$0.00", "$1,350.00"]
    office.click("Issue ann's statement")
    expect office.is_visible("Issue ann a statement for $1,350.00?")
    office.click("Issue it")
    expect office.is_visible("Issued on March 1, 2027 by Manager. It will never change.")

    cancel(ann, ids["J2"])
    cancel(ann, ids["F1"])
    wait(15h)
    tab = ann.open_tab("/statements")
    expect not tab.is_visible("Issue ann's statement")
    tab.click("Statement 2 for ann")
    expect tab.texts(css(".stats dd")) == ["$1,024.00", "$1,350.00", "-$326.00"]
    expect tab.has_text(css(".alert"), "owed back") and not tab.is_visible("Issue ann's statement")
    expect table_rows(tab, within: ".lines") == [
      "The Lees J1 | Month repriced | Jan 5, 2027 | Feb 1, 2027 | $12,000.00 | 10% → 8% | $960.00 | $1,200.00 | -$240.00",
      "The Lees J3 | Departed | Jan 31, 2027 | Mar 1, 2027 | $800.00 | 8% | $64.00 | $0.00 | $64.00",
      "The Lees F1 | Canceled | Feb 2, 2027 | Feb 25, 2027 | $3,000.00 | – | $0.00 | $150.00 | -$150.00",
    ]
  })
}

test "a printed statement has room for all of its columns" with scenarios, test_tabs {
  set_time_limit(2m)  // Measuring takes Chromium, which is slow to start.
  play(() => {
    SampleAgency { mia, ann, ids, .. } = sample_agency()
    _ = issue_next(mia, ann)
    cancel(ann, ids["J2"])
    tab = ann.open_tab("/statements/{id_of(ann)}/2")
    tab.set_printing(true)
    tab.resize(720, 1_000)
    amount = tab.bounding_box(css(".lines tbody td:last-child"))
    expect amount.x + amount.width <= 720.0
  })
}

// The rows are cards up to a window of 1,079 pixels, so the table is at its narrowest at 1,080.
test "the widest amounts and canceled trips are in view in any window, and on paper"
    with scenarios, test_tabs {
  set_time_limit(2m)
  play(() => {
    tiers: List<Tier> = [Tier { from: 0, rate: 44.44 }, Tier { from: 20_000_001, rate: 99.99 }]
    (mia, ann) = (manager_with_plan(Plan { ..two_tier_plan, tiers }), invited("ann"))
    set_currency(mia, :chf)
    traveler = Label.of("W".repeat(80)) else panic("too long")
    ids = List.filled_by(3, i => accepted(ann, mia, Details {
      ..details("W".repeat(29) + "{i}", 10_000_000, departs: "2027-02-20"),
      traveler,
    }))

    _ = issue_next(mia, ann)
    ask(ann, ids[1], departs: "2027-04-15")
    approve(mia, ids[1])
    cancel(ann, ids[2])
    tab = ann.open_tab("/statements/{id_of(ann)}/2")
    for (width, is_printing) in [
      (320, false), (390, false), (760, false), (800, false), (1_024, false), (1_079, false),
      (1_080, false), (1_220, false), (1_280, false), (1_920, false), (640, true), (720, true),
    ] {
      tab.set_printing(is_printing)
      tab.resize(width, 1_000)
      expect is_in_view(tab, css(".lines :is(table, strong)"), width)
      expect is_in_view(tab, css(".canceled-trips :is(table, td, small)"), width)
      expect tab.bounding_box(css(".lines table")).width <= tab.bounding_box(css(".lines")).width
    }
  })
}

test "a sale that's moved to another month says so, and the month that it left is repriced"
    with scenarios, test_tabs {
  play(() => {
    TwoSales { mia, ann, a1, .. } = two_departed_sales()
    expect issue_next(mia, ann) == 880
    correct(mia, a1, details("A1", 4_000, "2027-01-31", "2027-02-20"))
    expect issue_next(mia, ann) == -330
    expect table_rows(ann.open_tab("/statements/{id_of(ann)}/2")) == [
      "The Lees A1 | Sale date corrected | Jan 31, 2027 | Feb 20, 2027 | $4,000.00 | 8% → 5% | $200.00 | $320.00 | -$120.00",
      "The Lees A2 | Month repriced | Feb 10, 2027 | Feb 21, 2027 | $7,000.00 | 8% → 5% | $350.00 | $560.00 | -$210.00",
    ]
  })
}

test "a trip that's returned and then accepted again is paid as departed"
    with scenarios, test_tabs {
  play(() => {
    (mia, ann) = (manager_with_plan(two_tier_plan), invited("ann"))
    sale = details("A1", 4_000, departs: "2027-02-20")
    id = accepted(ann, mia, sale)
    expect issue_next(mia, ann) == 200
    mia.send(Server.review.send_back(seen(mia, id), "Check the price."))
    expect issue_next(mia, ann) == -200
    _ = ann.send(Server.bookings.revise(id, calls.Edit.of(sale, sale)))
    mia.send(Server.review.accept(seen(mia, id)))
    expect issue_next(mia, ann) == 200

    expect table_rows(ann.open_tab("/statements/{id_of(ann)}/2")) == [
      "The Lees A1 | No longer accepted | Feb 10, 2027 | Feb 20, 2027 | $4,000.00 | – | $0.00 | $200.00 | -$200.00",
    ]
    expect table_rows(ann.open_tab("/statements/{id_of(ann)}/3")) == [
      "The Lees A1 | Departed | Feb 10, 2027 | Feb 20, 2027 | $4,000.00 | 5% | $200.00 | $0.00 | $200.00",
    ]
  })
}

test "a manager issues everyone's statements, and downloads them for payroll"
    with scenarios, test_tabs {
  play(() => {
    SampleAgency { mia, bo, .. } = sample_agency()
    office = mia.open_tab("/statements")
    expect office.texts(css(".due strong")).sorted() == ["$1,200.00", "$1,350.00"]
    office.click("Issue all")
    expect office.is_visible("Issue 2 statements, for $2,550.00 in all?")
    office.set_network(:lost_reply(1))
    office.click("Issue them")
    wait(30s)
    expect office.count(css(".due li")) == 0 and office.count(css(".toast")) == 0
    bos_row: Text = "bo | 1 | 2027-03-01 | 1200.00 | bo@example.com"
    expect downloaded(office)[1..] == ["ann | 1 | 2027-03-01 | 1350.00 | ann@example.com", bos_row]
    office.type("Search", "bo")
    wait(2s)
    expect downloaded(office)[1..] == [bos_row]
    expect table_rows(bo.open_tab("/statements")) == ["Statement 1 | Mar 1, 2027 | $1,200.00"]
  })
}

// Leaves the first adviser due 1,200, and the second owing back the 200 that they were paid.
fn make_due_and_debt(mia: TestClient, due: TestClient, owing: TestClient) {
  _ = accepted(due, mia, details("A1", 15_000, departs: "2027-02-20"))
  id = accepted(owing, mia, details("B1", 4_000, departs: "2027-02-20"))
  expect issue_next(mia, owing) == 200
  cancel(owing, id)
}

test "what one adviser owes isn't taken off what has to be paid to another"
    with scenarios, test_tabs {
  play(() => {
    (mia, ann, bo) = (manager_with_plan(two_tier_plan), invited("ann"), invited("bo"))
    make_due_and_debt(mia, ann, bo)
    office = mia.open_tab("/")
    expect office.texts(css(".stats div"))[2..4] == [
      "Payable now $1,200.00 Issue statements",
      "Owed back $200.00 Not taken off what's payable",
    ]
    expect table_rows(office) == [
      "a ann | $0.00 | 5% | $10,000.00 | $0.00 | $1,200.00 | $0.00",
      "b bo | $0.00 | 5% | $10,000.00 | $0.00 | -$200.00 | $0.00",
    ]

    office.click("Issue statements")
    office.click("Issue all")
    expect office.is_visible("Issue 2 statements, with $1,200.00 payable and $200.00 owed back?")
    office.click("Issue them")
    expect ann.send(Server.statements.get(id_of(ann), 1)).statement.amount == 1_200
    expect bo.send(Server.statements.get(id_of(bo), 2)).statement.amount == -200
    office.visit("/")
    expect not office.is_visible("Owed back")
  })
}

test "Issue all skips a statement that changed while the question was open"
    with scenarios, test_tabs {
  play(() => {
    SampleAgency { mia, ann, ids, .. } = sample_agency()
    office = mia.open_tab("/statements")
    office.click("Issue all")
    cancel(ann, ids["J2"])
    wait(2s)
    office.click("Issue them")
    expect office.has_text(css(".toast"), "ann: This statement has changed since you saw it.")
    expect office.texts(css(".due strong")) == ["$1,110.00"]
    expect table_rows(office) == ["Statement 1 | bo | Mar 1, 2027 | $1,200.00"]
  })
}

test "a statement that was approved in dollars isn't issued in rupees" with scenarios, test_tabs {
  (asking, agreeing) = each(("Issue ann's statement", "Issue it"), ("Issue all", "Issue them"))
  play(() => {
    SampleAgency { mia, .. } = sample_agency()
    (max, office) = (invited("max", :manager), mia.open_tab("/statements"))
    office.click(asking)
    set_currency(max, :inr)
    wait(2s)
    expect office.has_text(css("dialog"), "$")
    office.click(agreeing)
    expect mia.send(Server.statements.list()).issued == []
    expect office.has_text(css("body"), "has changed since")
  })
}

// ## Waiting for a request to be decided

test "a held statement counts as payable, and Issue all issues the rest" with scenarios, test_tabs {
  is_approved = each(true, false)
  play(() => {
    TwoSales { mia, ann, a1, .. } = two_sales()
    for name in ["bo", "cy"] {
      _ = accepted(invited(name), mia, details(name, departs: "2027-02-20"))
    }

    old_page = mia.open_tab("/statements/{id_of(ann)}/1")
    old_page.set_network(:late_request(5s))
    old_page.click("Issue ann's statement")
    old_page.click("Issue it")
    ask(ann, a1, departs: "2027-04-15")
    wait(10s)
    expect old_page.has_text(css("#notices"), "This statement is held")

    office = mia.open_tab("/")
    expect office.texts(css(".stats div"))[2] == "Payable now $420.00 Issue statements"
    office.click("Issue statements")
    office.click("Issue all")
    expect office.is_visible("Issue 2 statements, for $100.00 in all?")
    expect office.has_text(css("dialog"), "ann's statement is held, and is left out.")
    office.click("Issue them")
    expect office.count(css(".toast")) == 0 and table_rows(office).size == 2
    expect office.texts(css(".due :is(a, strong, .badge, button)"))
      == ["Statement 1 for ann", "$320.00", "Held"]

    if is_approved {
      approve(mia, a1)
      expect ann.send(Server.statements.list()).next == []
      expect ann.open_tab("/").texts(css(".stats dt + dd"))[..2] == ["$0.00", "$880.00"]
    } else {
      decline(mia, a1)
      expect issue_next(mia, ann) == 320
    }
  })
}

test "only a request in a month that has a line holds the statement" with scenarios, test_tabs {
  play(() => {
    TwoSales { mia, ann, a2, .. } = two_sales()
    a3 = accepted(ann, mia, details("A3", 2_000, "2027-03-01", "2027-04-15"))
    ask(ann, a3, value: 2_500)
    ask(ann, a2, value: 8_000)
    for person in [copy ann, copy mia] {
      tab = person.open_tab("/statements/{id_of(ann)}/1")
      expect tab.is_visible("This statement is held.")
        and not tab.is_visible("Issue ann's statement")
      expect tab.texts(css(".held a")) == ["A2, The Lees"] and table_rows(tab).size == 1
      tab.click("A2, The Lees")
      expect tab.address() == "/bookings/{a2}"
    }

    ann.send(Server.requests.take_back(seen(ann, a2)))
    expect issue_next(mia, ann) == 320 and mia.send(Server.review.count()) == 1

    // A later request doesn't touch the one that has been issued.
    ask(ann, a2, value: 8_000)
    expect ann.open_tab("/statements/{id_of(ann)}/1").count(css(".held")) == 0
  })
}

test "a request holds a statement on which the adviser owes money" with scenarios {
  play(() => {
    TwoSales { mia, ann, a1, a2 } = two_sales()
    expect issue_next(mia, ann) == 320
    cancel(ann, a2)
    ask(ann, a1, value: 4_500)
    expect mia.send(Server.statements.issue(next_due(ann))) fails e
      and e.message.starts_with("This statement is held")
    decline(mia, a1)
    expect issue_next(mia, ann) == -120
  })
}

test "canceling a booking lifts its request's hold" with scenarios {
  play(() => {
    TwoSales { mia, ann, a2, .. } = two_sales()
    ask(ann, a2, value: 8_000)
    cancel(ann, a2)
    expect issue_next(mia, ann) == 200
  })
}

test "Issue all skips a statement that's held while the question is open"
    with scenarios, test_tabs {
  play(() => {
    SampleAgency { mia, ann, ids, .. } = sample_agency()
    office = mia.open_tab("/statements")
    office.click("Issue all")
    ask(ann, ids["J2"], value: 8_000)
    wait(2s)
    office.click("Issue them")
    expect office.has_text(css(".toast"), "ann: This statement is held")
    expect table_rows(office) == ["Statement 1 | bo | Mar 1, 2027 | $1,200.00"]
  })
}

test "Issue all is offered while one statement is free, and not once all are held"
    with scenarios, test_tabs {
  play(() => {
    SampleAgency { mia, ann, bo, ids } = sample_agency()
    ask(ann, ids["J2"], value: 8_000)
    office = mia.open_tab("/statements")
    office.click("Issue all")
    expect office.is_visible("Issue 1 statement, for $1,200.00 in all?")
    ask(bo, ids["B1"], value: 8_000)
    expect not mia.open_tab("/statements").is_visible("Issue all")
  })
}

test "a statement and a request that arrive at once are saved in one order or the other"
    with scenarios {
  is_issue_first = each(true, false)
  play(() => {
    TwoSales { mia, ann, a2, .. } = two_sales()
    change = helpers.request_edit(ann, a2, details("A2", 8_000).as_request("More nights"))
    issuing = mia.new_call(Server.statements.issue(next_due(ann)))
    asking = ann.new_call(Server.requests.ask(a2, change))
    racing = if is_issue_first { [issuing, asking] } else { [asking, issuing] }
    replies = tasks.map(racing, call => call.send())
    refused = replies.filter(reply => reply.status() >= 300)
    expect refused.all(reply => reply.contains("is held")) and mia.send(Server.review.count()) == 1
    expect ann.send(Server.statements.list()).issued.size == 1 - refused.size
  })
}

test "a departure that's moved by request is paid or taken back, and each line keeps its date"
    with scenarios, test_tabs {
  play(() => {
    TwoSales { mia, ann, a2, .. } = two_sales()
    ask(ann, a2, departs: "2027-02-28")
    expect helpers.payable(ann) == 320
    approve(mia, a2)
    expect issue_next(mia, ann) == 880
    ask(ann, a2, departs: "2027-04-15")
    approve(mia, a2)
    expect issue_next(mia, ann) == -560
    expect table_rows(ann.open_tab("/statements/{id_of(ann)}/1")) == [
      "The Lees A1 | Departed | Feb 10, 2027 | Feb 20, 2027 | $4,000.00 | 8% | $320.00 | $0.00 | $320.00",
      "The Lees A2 | Departed | Feb 10, 2027 | Feb 28, 2027 | $7,000.00 | 8% | $560.00 | $0.00 | $560.00",
    ]
    expect table_rows(ann.open_tab("/statements/{id_of(ann)}/2")) == [
      "The Lees A2 | Departure postponed | Feb 10, 2027 | Apr 15, 2027 | $7,000.00 | – | $0.00 | $560.00 | -$560.00",
    ]
  })
}

// ## The canceled trips behind a deduction

// Gives each one's reference, and the day that it was canceled.
fn canceled_on_statement(adviser: TestClient, number: Int) -> List<Text> {
  statement = adviser.send(Server.statements.get(id_of(adviser), number)).statement
  statement.canceled.map(trip => "{trip.reference} {trip.canceled_on}")
}

test "a trip is listed by the agency's day of its last cancellation, however long ago that was"
    with scenarios {
  play(() => {
    TwoSales { mia, ann, a2, .. } = two_sales()
    wait(24h)
    set_zone(mia, "Pacific/Honolulu")  // It's still March 1 there.
    cancel(ann, accepted(ann, mia, details("A3", 0.01)))
    cancel(ann, a2)
    mia.send(Server.review.reinstate(seen(mia, a2), ""))
    expect issue_next(mia, ann) == 320
    wait(48h)
    cancel(mia, a2)
    wait(48h)
    expect canceled_on_statement(ann, 2) == ["A2 2027-03-03", "A3 2027-03-01"]
  })
}

test "an issued statement keeps its canceled trips, whatever happens to them" with scenarios {
  play(() => {
    TwoSales { mia, ann, a2, .. } = two_sales()
    a3 = accepted(ann, mia, details("A3", 500))
    wait(24h)
    set_zone(mia, "Pacific/Honolulu")  // It's still March 1 there.
    expect issue_next(mia, ann) == 320
    cancel(ann, a2)
    expect issue_next(mia, ann) == -120 and canceled_on_statement(ann, 2) == ["A2 2027-03-01"]
    issued = ann.send(Server.statements.get(id_of(ann), 2))

    set_zone(mia, "UTC")
    cancel(ann, a3)
    mia.send(Server.review.reinstate(seen(mia, a2), ""))
    correct(mia, a2, details("Z9", 8_000))
    kill()
    start([])
    expect ann.send(Server.statements.get(id_of(ann), 2)) == issued
    expect helpers.payable(ann) == 120 and canceled_on_statement(ann, 3) == []
  })
}

test "a statement isn't issued if just its canceled trips have changed" with scenarios {
  play(() => {
    TwoSales { mia, ann, a2, .. } = two_sales()
    a3 = accepted(ann, mia, details("A3", 500))
    expect issue_next(mia, ann) == 320
    cancel(ann, a2)
    stale = next_due(ann)
    cancel(ann, a3)
    expect next_due(ann).value.lines == stale.value.lines
    expect mia.send(Server.statements.issue(stale)) fails e
      and e.message.starts_with("This statement has changed")
    expect issue_next(mia, ann) == -120
    expect canceled_on_statement(ann, 2) == ["A2 2027-03-01", "A3 2027-03-01"]
  })
}

// Gives the section's headings and entries, in the page's order.
fn section(tab: BrowserTab) -> List<Text> {
  tab.texts(css(".canceled-trips :is(h2, h3, tbody tr)"))
}

const heading = "Canceled trips in repriced months"

fn open_statement(person: TestClient, adviser: TestClient, number: Int) -> BrowserTab {
  person.open_tab("/statements/{id_of(adviser)}/{number}")
}

// Gives each line's booking, reason and amount.
fn brief_lines(tab: BrowserTab) -> List<Text> {
  tab.texts(css(".lines td:is(:first-child, :nth-child(2), :last-child)"))
}

test "a deduction names its canceled trip to both people, before and after it's issued"
    with scenarios, test_tabs {
  play(() => {
    TwoSales { mia, ann, a2, .. } = two_sales()
    expect issue_next(mia, ann) == 320
    cancel(ann, a2)
    expected: List<Text> = [heading, "February 2027", "The Lees A2 $7,000.00 Mar 1, 2027"]
    for is_issued in [false, true] {
      if is_issued {
        office = open_statement(mia, ann, 2)
        office.click("Issue ann's statement")
        office.click("Issue it")
        expect section(office) == expected
        kill()
        start([])
      }

      for person in [copy ann, copy mia] {
        tab = open_statement(person, ann, 2)
        expect tab.is_visible("Print") == is_issued and section(tab) == expected
        expect brief_lines(tab) == ["The Lees A1", "Month repriced", "-$120.00"]
        tab.click(css(".canceled-trips a"))
        expect tab.address() == "/bookings/{a2}"
      }
    }

    expect section(open_statement(ann, ann, 1)) == []
  })
}

test "only the adviser's canceled trips of that month are listed, by sale date"
    with scenarios, test_tabs {
  play(() => {
    (TwoSales { mia, ann, a2, .. }, bo) = (two_sales(), invited("bo"))
    a3 = accepted(ann, mia, details("A3", 500, "2027-02-08", "2027-04-15"))
    a4 = accepted(ann, mia, details("A4", 2_000, "2027-03-01", "2027-04-15"))
    b1 = accepted(bo, mia, details("B1", departs: "2027-04-15"))
    ann.send(Server.bookings.withdraw(seen(ann, helpers.handed_in(ann, details("A5"))), ""))
    expect issue_next(mia, ann) == 320
    for id in [a2, a3, a4, b1] { cancel(mia, id) }
    expect helpers.payable(ann) == -120
    expect section(open_statement(mia, ann, 2)) == [
      heading,
      "February 2027",
      "The Lees A3 $500.00 Mar 1, 2027",
      "The Lees A2 $7,000.00 Mar 1, 2027",
    ]
  })
}

test "two repriced months are listed oldest first, and can be read in any window and on paper"
    with scenarios, test_tabs {
  set_time_limit(2m)
  play(() => {
    TwoSales { mia, ann, a2, .. } = two_sales()
    _ = accepted(ann, mia, details("C1", 3_000, "2027-01-05", "2027-02-20"))
    c2 = accepted(ann, mia, details("C2", 8_000, "2027-01-10", "2027-04-15"))
    expect issue_next(mia, ann) == 560
    for id in [a2, c2] { cancel(ann, id) }
    expect helpers.payable(ann) == -210
    tab = open_statement(ann, ann, 2)
    for (width, is_printing) in [
      (390, false), (800, false), (1_024, false), (1_280, false), (720, true),
    ] {
      tab.set_printing(is_printing)
      tab.resize(width, 1_000)
      expect tab.texts(css(".lines strong")) == ["-$90.00", "-$120.00"]
      expect section(tab) == [
        heading, "January 2027", "The Lees C2 $8,000.00 Mar 1, 2027",
        "February 2027", "The Lees A2 $7,000.00 Mar 1, 2027",
      ]
      expect is_in_view(tab, css("html, .lines strong, .canceled-trips :is(h2, h3, td)"), width)
    }
  })
}

test "a canceled trip that has a line is listed too" with scenarios, test_tabs {
  play(() => {
    TwoSales { mia, ann, a2, .. } = two_departed_sales()
    expect issue_next(mia, ann) == 880
    cancel(ann, a2)
    tab = open_statement(ann, ann, 2)
    expect helpers.payable(ann) == -680
    expect brief_lines(tab)
      == ["The Lees A1", "Month repriced", "-$120.00", "The Lees A2", "Canceled", "-$560.00"]
    expect section(tab) == [heading, "February 2027", "The Lees A2 $7,000.00 Mar 1, 2027"]
  })
}

test "a deduction with nothing canceled has no section" with scenarios, test_tabs {
  play(() => {
    TwoSales { mia, ann, a2, .. } = two_sales()
    expect issue_next(mia, ann) == 320
    sale = seen(mia, a2).value.details
    correct(mia, a2, Details { ..sale, value: 5_000 })
    tab = open_statement(ann, ann, 2)
    expect brief_lines(tab) == ["The Lees A1", "Month repriced", "-$120.00"] and section(tab) == []
  })
}

test "a statement that takes nothing back has no section" with scenarios, test_tabs {
  play(() => {
    TwoSales { mia, ann, a2, .. } = two_sales()
    cancel(ann, a2)
    expect issue_next(mia, ann) == 200
    _ = accepted(ann, mia, details("A5", 6_000, departs: "2027-04-15"))
    (first, next) = (open_statement(ann, ann, 1), open_statement(ann, ann, 2))
    expect brief_lines(first) == ["The Lees A1", "Departed", "$200.00"] and section(first) == []
    expect brief_lines(next) == ["The Lees A1", "Month repriced", "$120.00"] and section(next) == []
  })
}

// ## The download for payroll

// Gives the heading and then the rows, sorted, with " | " between their cells.
fn downloaded(tab: BrowserTab) -> List<Text> {
  tab.click("Download CSV")
  text = tab.downloads().last()?.text() else panic("nothing was downloaded")
  rows = csv.rows(text.strip_prefix("\u{feff}") else text, ',').map(row => row.join(" | "))
  rows[..1] + rows[1..].sorted()
}

test "payroll can tell two advisers of one name apart, and a debt from a payment"
    with scenarios, test_tabs {
  play(() => {
    (mia, ann, ann2) =
      (manager_with_plan(two_tier_plan), invited_as_ann("ann"), invited_as_ann("ann2"))
    make_due_and_debt(mia, ann, ann2)
    _ = mia.send(Server.people.set_disabled(id_of(ann2), true))
    office = mia.open_tab("/statements")
    office.click("Issue all")
    office.click("Issue them")
    expect downloaded(office) == [
      "Adviser | Statement | Issued | Amount (USD) | Email",
      "Ann | 1 | 2027-03-01 | 1200.00 | ann@example.com",
      "Ann | 1 | 2027-03-01 | 200.00 | ann2@example.com",
      "Ann | 2 | 2027-03-01 | -200.00 | ann2@example.com",
    ]

    expect downloaded(ann.open_tab("/statements"))
      == ["Adviser | Statement | Issued | Amount (USD)", "Ann | 1 | 2027-03-01 | 1200.00"]
  })
}

type Since = stayed | left | promoted_and_renamed
data Payee { value: Price, is_canceled: Bool, since: Since }
type Payees = List<Payee> where 1 <= it.size <= 3

// At 100%, a statement is for its sale's value.
test "the download gives each statement's exact amount to its own adviser's address" (
  payees: Payees,
) with scenarios, test_tabs {
  set_time_limit(2m)
  play(() => {
    mia = manager_with_plan(Plan { ..two_tier_plan, tiers: [Tier { from: 0, rate: 100 }] })
    var expected = List<Text>()
    for i, Payee { value, is_canceled, since } in payees {
      adviser = invited_as_ann("ann{i}")
      id = accepted(adviser, mia, details("A{i}", value, departs: "2027-02-20"))
      amount = "{value.units / 100}.{(value.units % 100).zero_pad(2)}"
      _ = issue_next(mia, adviser)
      expected.push("Ann | 1 | 2027-03-01 | {amount} | ann{i}@example.com")
      if is_canceled {
        cancel(adviser, id)
        _ = issue_next(mia, adviser)
        expected.push("Ann | 2 | 2027-03-01 | -{amount} | ann{i}@example.com")
      }

      match since {
        :stayed => {}
        :left => _ = mia.send(Server.people.set_disabled(id_of(adviser), true))
        :promoted_and_renamed => {
          _ = mia.send(Server.people.set_role(id_of(adviser), :manager))
          _ = adviser.send(Server.account.rename(calls.Edit.of("Ann", "Bo")))
        }
      }
    }

    expect downloaded(mia.open_tab("/statements"))[1..] == expected.sorted()
  })
}
