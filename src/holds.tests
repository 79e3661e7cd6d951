// A statement is held until each open request in the months of its lines is decided.
import tasks
import test_tabs { css }
import server/scenarios { wait }
import ./helpers {
  accepted, approve, ask, cancel, decline, details, issue_next, next_due, open_statement,
  request_edit, seen, table_rows,
}
import ./main { play }
import ./people { invited }
import ./requests
import ./review
import ./sample_agency { SampleAgency, TwoSales, sample_agency, two_sales }
import ./statements

test "a held statement counts as payable, and Issue all issues the rest" with scenarios, test_tabs {
  is_approved = each(true, false)
  play(() => {
    TwoSales { mia, ann, a1, .. } = two_sales()
    for name in ["bo", "cy"] {
      _ = accepted(invited(name), mia, details(name, departs: "2027-02-20"))
    }

    old_page = open_statement(mia, ann, 1)
    old_page.set_network(:late_request(5s))
    old_page.click("Issue ann's statement")
    old_page.click("Issue it")
    ask(ann, a1, departs: "2027-04-15")
    wait(10s)
    expect old_page.has_text(css("#notices"), "This statement is held")

    office = mia.open_tab("/")
    expect office.texts(css(".stats div"))[2] == "Payable now $420.00 Issue statements"
    office.click("Issue statements")
    office.click("Issue all")
    expect office.is_visible("Issue 2 statements, for $100.00 in all?")
    expect office.has_text(css("dialog"), "ann's statement is held, and is left out.")
    office.click("Issue them")
    expect office.count(css(".toast")) == 0 and table_rows(office).size == 2
    expect office.texts(css(".due :is(a, strong, .badge, button)"))
      == ["Statement 1 for ann", "$320.00", "Held"]

    if is_approved {
      approve(mia, a1)
      expect ann.send(Server.statements.list()).next == []
      expect ann.open_tab("/").texts(css(".stats dt + dd"))[..2] == ["$0.00", "$880.00"]
    } else {
      decline(mia, a1)
      expect issue_next(mia, ann) == 320
    }
  })
}

test "only a request in a month that has a line holds the statement" with scenarios, test_tabs {
  play(() => {
    TwoSales { mia, ann, a2, .. } = two_sales()
    a3 = accepted(ann, mia, details("A3", 2_000, "2027-03-01", "2027-04-15"))
    ask(ann, a3, value: 2_500)
    ask(ann, a2, value: 8_000)
    for person in [copy ann, copy mia] {
      tab = open_statement(person, ann, 1)
      expect tab.is_visible("This statement is held.")
        and not tab.is_visible("Issue ann's statement")
      expect tab.texts(css(".held a")) == ["A2, The Lees"] and table_rows(tab).size == 1
      tab.click("A2, The Lees")
      expect tab.address() == "/bookings/{a2}"
    }

    ann.send(Server.requests.take_back(seen(ann, a2)))
    expect issue_next(mia, ann) == 320 and mia.send(Server.review.count()) == 1

    // A later request doesn't touch the one that has been issued.
    ask(ann, a2, value: 8_000)
    expect open_statement(ann, ann, 1).count(css(".held")) == 0
  })
}

test "a request holds a statement on which the adviser owes money" with scenarios {
  play(() => {
    TwoSales { mia, ann, a1, a2 } = two_sales()
    expect issue_next(mia, ann) == 320
    cancel(ann, a2)
    ask(ann, a1, value: 4_500)
    expect mia.send(Server.statements.issue(next_due(ann))) fails e
      and e.message.starts_with("This statement is held")
    decline(mia, a1)
    expect issue_next(mia, ann) == -120
  })
}

test "canceling a booking lifts its request's hold" with scenarios {
  play(() => {
    TwoSales { mia, ann, a2, .. } = two_sales()
    ask(ann, a2, value: 8_000)
    cancel(ann, a2)
    expect issue_next(mia, ann) == 200
  })
}

test "Issue all skips a statement that's held while the question is open"
    with scenarios, test_tabs {
  play(() => {
    SampleAgency { mia, ann, ids, .. } = sample_agency()
    office = mia.open_tab("/statements")
    office.click("Issue all")
    ask(ann, ids["J2"], value: 8_000)
    wait(2s)
    office.click("Issue them")
    expect office.has_text(css(".toast"), "ann: This statement is held")
    expect table_rows(office) == ["Statement 1 | bo | Mar 1, 2027 | $1,200.00"]
  })
}

test "Issue all is offered while one statement is free, and not once all are held"
    with scenarios, test_tabs {
  play(() => {
    SampleAgency { mia, ann, bo, ids } = sample_agency()
    ask(ann, ids["J2"], value: 8_000)
    office = mia.open_tab("/statements")
    office.click("Issue all")
    expect office.is_visible("Issue 1 statement, for $1,200.00 in all?")
    ask(bo, ids["B1"], value: 8_000)
    expect not mia.open_tab("/statements").is_visible("Issue all")
  })
}

test "a statement and a request that arrive at once are saved in one order or the other"
    with scenarios {
  is_issue_first = each(true, false)
  play(() => {
    TwoSales { mia, ann, a2, .. } = two_sales()
    change = request_edit(ann, a2, details("A2", 8_000).as_request("More nights"))
    issuing = mia.new_call(Server.statements.issue(next_due(ann)))
    asking = ann.new_call(Server.requests.ask(a2, change))
    racing = if is_issue_first { [issuing, asking] } else { [asking, issuing] }
    replies = tasks.map(racing, call => call.send())
    refused = replies.filter(reply => reply.status() >= 300)
    expect refused.all(reply => reply.contains("is held")) and mia.send(Server.review.count()) == 1
    expect ann.send(Server.statements.list()).issued.size == 1 - refused.size
  })
}
