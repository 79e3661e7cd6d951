// Issuing statements, and reading them. See also holds.tests, canceled_trips.tests and
// payroll.tests.
import tasks
import test_tabs { css }
import server/scenarios { kill, start, wait }
import ./bookings
import ./helpers {
  accepted, approve, ask, cancel, correct, details, issue_next, manager_with_plan, next_due,
  open_statement, payable, seen, set_currency, set_zone, table_rows, two_tier_plan,
}
import ./main { play }
import ./people { id_of, invited }
import ./review
import ./sample_agency {
  SampleAgency, TwoSales, make_due_and_debt, sample_agency, two_departed_sales, two_sales,
}

test "a later cancellation reprices a paid month on the next statement, and the first stays as it was"
    with scenarios {
  play(() => {
    (mia, ann) = (manager_with_plan(), invited("ann"))
    _ = accepted(ann, mia, details("A1", 6_000, departs: "2027-02-20"))
    canceled = accepted(ann, mia, details("A2", 4_000))
    _ = accepted(ann, mia, details("A3", 1_000, departs: "2027-03-01"))
    expect issue_next(mia, ann) == 480
    first = ann.send(Server.statements.get(id_of(ann), 1))

    cancel(ann, canceled)
    expect issue_next(mia, ann) == -180
    wait(15h)
    expect issue_next(mia, ann) == 50

    _ = mia.send(Server.account.rename(calls.Edit.of("Manager", "Mia")))
    kill()
    start([])
    expect ann.send(Server.statements.get(id_of(ann), 1)) == first
    expect ann.send(Server.statements.list()).issued.map(it => it.amount.units)
      == [48_000, -18_000, 5_000]
    expect ann.send(Server.statements.get(id_of(ann), each(0, 5))) fails e and e.kind is :not_found
  })
}

test "an issued statement stays in the name that it was issued to" with scenarios {
  play(() => {
    (mia, ann) = (manager_with_plan(), invited("ann"))
    _ = accepted(ann, mia, details("A1", departs: "2027-02-20"))
    _ = issue_next(mia, ann)
    _ = mia.send(Server.people.set_role(id_of(ann), :manager))
    _ = ann.send(Server.account.rename(calls.Edit.of("ann", "bo")))
    expect mia.send(Server.statements.get(id_of(ann), 1)).adviser == "ann"
    expect mia.send(Server.statements.list()).issued.map(it => it.adviser) == ["ann"]
  })
}

test "two managers who issue a statement at once don't pay it twice" with scenarios {
  play(() => {
    (mia, max, ann) = (manager_with_plan(), invited("max", :manager), invited("ann"))
    _ = accepted(ann, mia, details("A1", departs: "2027-02-20"))
    issuing = Server.statements.issue(next_due(ann))
    replies = tasks.map([mia, max], manager => manager.post_call(issuing))
    expect replies.count(reply => reply.status() < 300) == 1
    expect replies.count(reply => reply.contains("already been issued")) == 1
    expect ann.send(Server.statements.list()).issued.size == 1
  })
}

test "a statement isn't issued if a trip has departed since the manager saw it" with scenarios {
  play(() => {
    (mia, ann) = (manager_with_plan(), invited("ann"))
    _ = accepted(ann, mia, details("A1", departs: "2027-02-20"))
    _ = accepted(ann, mia, details("A2", departs: "2027-03-01"))
    stale = next_due(ann)
    wait(15h)
    expect mia.send(Server.statements.issue(stale)) fails e
      and e.message.starts_with("This statement has changed")
    expect issue_next(mia, ann) == 100
    expect mia.send(Server.statements.issue(next_due(ann))) fails e
      and e.message == "Nothing has changed since the last statement."
  })
}

test "a statement isn't issued if its lines have changed, even for the same amount" with scenarios {
  play(() => {
    (mia, ann) = (manager_with_plan(), invited("ann"))
    first = accepted(ann, mia, details("A1", departs: "2027-02-20"))
    _ = accepted(ann, mia, details("A2", departs: "2027-03-01"))
    stale = next_due(ann)
    cancel(ann, first)
    wait(15h)
    expect mia.send(Server.statements.issue(stale)) fails e
      and e.message.starts_with("This statement has changed")

    // A booking that isn't on the statement doesn't stop it.
    fresh = next_due(ann)
    _ = accepted(ann, mia, details("A3"))
    mia.send(Server.statements.issue(fresh))
  })
}

test "nobody issues their own statement, or reads another adviser's" with scenarios {
  play(() => {
    (mia, ann, bo) = (manager_with_plan(), invited("ann"), invited("bo"))
    _ = accepted(ann, mia, details("A1", departs: "2027-02-20"))
    issuing = Server.statements.issue(next_due(ann))
    expect ann.send(issuing) fails e and e.kind is :forbidden
    _ = mia.send(Server.people.set_role(id_of(ann), :manager))
    expect ann.send(issuing) fails e
      and e.message == "Another manager has to issue your own statement."
    mia.send(issuing)
    expect bo.send(Server.statements.get(id_of(ann), 1)) fails e and e.kind is :not_found
    expect bo.send(Server.statements.list()) == StatementList { next: [], issued: [] }
  })
}

test "the currency is fixed once a statement has been issued" with scenarios {
  play(() => {
    (mia, ann) = (manager_with_plan(), invited("ann"))
    _ = accepted(ann, mia, details("A1", departs: "2027-02-20"))
    _ = issue_next(mia, ann)
    expect set_currency(mia, :eur) fails e
      and e.message == "Statements have been issued in USD, so the currency can't change."
    set_zone(mia, "Europe/Rome")
  })
}

// ## Through the page

test "a statement shows its sum, and why each line is on it" with scenarios, test_tabs {
  play(() => {
    SampleAgency { mia, ann, ids, .. } = sample_agency()
    office = mia.open_tab("/statements")
    office.click("Statement 1 for ann")
    expect office.texts(css(".stats dd")) == ["$1,350.00", "$0.00", "$1,350.00"]
    office.click("Issue ann's statement")
    expect office.is_visible("Issue ann a statement for $1,350.00?")
    office.click("Issue it")
    expect office.is_visible("Issued on March 1, 2027 by Manager. It will never change.")

    cancel(ann, ids["J2"])
    cancel(ann, ids["F1"])
    wait(15h)
    tab = ann.open_tab("/statements")
    expect not tab.is_visible("Issue ann's statement")
    tab.click("Statement 2 for ann")
    expect tab.texts(css(".stats dd")) == ["$1,024.00", "$1,350.00", "-$326.00"]
    expect tab.has_text(css(".alert"), "owed back") and not tab.is_visible("Issue ann's statement")
    expect table_rows(tab, within: ".lines") == [
      "The Lees J1 | Month repriced | Jan 5, 2027 | Feb 1, 2027 | $12,000.00 | 10% → 8% | $960.00 | $1,200.00 | -$240.00",
      "The Lees J3 | Departed | Jan 31, 2027 | Mar 1, 2027 | $800.00 | 8% | $64.00 | $0.00 | $64.00",
      "The Lees F1 | Canceled | Feb 2, 2027 | Feb 25, 2027 | $3,000.00 | – | $0.00 | $150.00 | -$150.00",
    ]
  })
}

test "a manager's new name is in a history, but not on a statement that they had issued"
    with scenarios, test_tabs {
  play(() => {
    TwoSales { mia, ann, a1, .. } = two_sales()
    expect issue_next(mia, ann) == 320
    _ = mia.send(Server.account.rename(calls.Edit.of("Manager", "Mia Okafor")))
    expect ann.open_tab("/bookings/{a1}").is_visible("Mia Okafor accepted it")
    expect open_statement(ann, ann, 1)
      .is_visible("Issued on March 1, 2027 by Manager. It will never change.")
  })
}

test "a sale that's moved to another month says so, and the month that it left is repriced"
    with scenarios, test_tabs {
  play(() => {
    TwoSales { mia, ann, a1, .. } = two_departed_sales()
    expect issue_next(mia, ann) == 880
    correct(mia, a1, details("A1", 4_000, "2027-01-31", "2027-02-20"))
    expect issue_next(mia, ann) == -330
    expect table_rows(open_statement(ann, ann, 2)) == [
      "The Lees A1 | Sale date corrected | Jan 31, 2027 | Feb 20, 2027 | $4,000.00 | 8% → 5% | $200.00 | $320.00 | -$120.00",
      "The Lees A2 | Month repriced | Feb 10, 2027 | Feb 21, 2027 | $7,000.00 | 8% → 5% | $350.00 | $560.00 | -$210.00",
    ]
  })
}

test "a departure that's moved by request is paid or taken back, and each line keeps its date"
    with scenarios, test_tabs {
  play(() => {
    TwoSales { mia, ann, a2, .. } = two_sales()
    ask(ann, a2, departs: "2027-02-28")
    expect payable(ann) == 320
    approve(mia, a2)
    expect issue_next(mia, ann) == 880
    ask(ann, a2, departs: "2027-04-15")
    approve(mia, a2)
    expect issue_next(mia, ann) == -560
    expect table_rows(open_statement(ann, ann, 1)) == [
      "The Lees A1 | Departed | Feb 10, 2027 | Feb 20, 2027 | $4,000.00 | 8% | $320.00 | $0.00 | $320.00",
      "The Lees A2 | Departed | Feb 10, 2027 | Feb 28, 2027 | $7,000.00 | 8% | $560.00 | $0.00 | $560.00",
    ]
    expect table_rows(open_statement(ann, ann, 2)) == [
      "The Lees A2 | Departure postponed | Feb 10, 2027 | Apr 15, 2027 | $7,000.00 | – | $0.00 | $560.00 | -$560.00",
    ]
  })
}

test "a trip that's returned and then accepted again is paid as departed"
    with scenarios, test_tabs {
  play(() => {
    (mia, ann) = (manager_with_plan(two_tier_plan), invited("ann"))
    sale = details("A1", 4_000, departs: "2027-02-20")
    id = accepted(ann, mia, sale)
    expect issue_next(mia, ann) == 200
    mia.send(Server.review.send_back(seen(mia, id), "Check the price."))
    expect issue_next(mia, ann) == -200
    _ = ann.send(Server.bookings.revise(id, calls.Edit.of(sale, sale)))
    mia.send(Server.review.accept(seen(mia, id)))
    expect issue_next(mia, ann) == 200

    expect table_rows(open_statement(ann, ann, 2)) == [
      "The Lees A1 | No longer accepted | Feb 10, 2027 | Feb 20, 2027 | $4,000.00 | – | $0.00 | $200.00 | -$200.00",
    ]
    expect table_rows(open_statement(ann, ann, 3)) == [
      "The Lees A1 | Departed | Feb 10, 2027 | Feb 20, 2027 | $4,000.00 | 5% | $200.00 | $0.00 | $200.00",
    ]
  })
}

test "what one adviser owes isn't taken off what has to be paid to another"
    with scenarios, test_tabs {
  play(() => {
    (mia, ann, bo) = (manager_with_plan(two_tier_plan), invited("ann"), invited("bo"))
    make_due_and_debt(mia, ann, bo)
    office = mia.open_tab("/")
    expect office.texts(css(".stats div"))[2..4] == [
      "Payable now $1,200.00 Issue statements",
      "Owed back $200.00 Not taken off what's payable",
    ]
    expect table_rows(office) == [
      "a ann | $0.00 | 5% | $10,000.00 | $0.00 | $1,200.00 | $0.00",
      "b bo | $0.00 | 5% | $10,000.00 | $0.00 | -$200.00 | $0.00",
    ]

    office.click("Issue statements")
    office.click("Issue all")
    expect office.is_visible("Issue 2 statements, with $1,200.00 payable and $200.00 owed back?")
    office.click("Issue them")
    expect ann.send(Server.statements.get(id_of(ann), 1)).statement.amount == 1_200
    expect bo.send(Server.statements.get(id_of(bo), 2)).statement.amount == -200
    office.visit("/")
    expect not office.is_visible("Owed back")
  })
}

test "Issue all skips a statement that changed while the question was open"
    with scenarios, test_tabs {
  play(() => {
    SampleAgency { mia, ann, ids, .. } = sample_agency()
    office = mia.open_tab("/statements")
    office.click("Issue all")
    cancel(ann, ids["J2"])
    wait(2s)
    office.click("Issue them")
    expect office.has_text(css(".toast"), "ann: This statement has changed since you saw it.")
    expect office.texts(css(".due strong")) == ["$1,110.00"]
    expect table_rows(office) == ["Statement 1 | bo | Mar 1, 2027 | $1,200.00"]
  })
}

test "a statement that was approved in dollars isn't issued in rupees" with scenarios, test_tabs {
  (asking, agreeing) = each(("Issue ann's statement", "Issue it"), ("Issue all", "Issue them"))
  play(() => {
    SampleAgency { mia, .. } = sample_agency()
    (max, office) = (invited("max", :manager), mia.open_tab("/statements"))
    office.click(asking)
    set_currency(max, :inr)
    wait(2s)
    expect office.has_text(css("dialog"), "$")
    office.click(agreeing)
    expect mia.send(Server.statements.list()).issued == []
    expect office.has_text(css("body"), "has changed since")
  })
}
