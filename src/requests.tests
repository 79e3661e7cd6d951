import tasks
import test_tabs { BrowserTab, css }
import server/scenarios { TestClient, kill, start, wait }
import ../share/booking { Action }
import ../share/money { Money }
import ./bookings
import ./earnings
import ./helpers {
  approve, ask, brief_lines, cancel, correct, day, decline, details, handed_in, issue_next,
  open_statement, request_edit, seen, seen_proposal, table_rows,
}
import ./main { play }
import ./people { id_of, invited }
import ./proposals { Outlook }
import ./review
import ./sample_agency { TwoSales, two_sales }
import ./statements

// What's payable, and what's waiting.
fn figures(adviser: TestClient) -> (Money, Money) {
  totals = adviser.send(Server.earnings.get(id_of(adviser))).totals
  (totals.payable, totals.waiting)
}

// The steps since the booking was first accepted.
fn steps(person: TestClient, id: Str) -> List<Action> {
  person.send(Server.bookings.get(id)).history[2..].map(step => step.action)
}

fn has_request(adviser: TestClient, id: Str) -> Bool {
  adviser.send(Server.bookings.get(id)).proposal is not none
}

test "a request changes no figure, and can be replaced or taken back" with scenarios {
  play(() => {
    TwoSales { ann, a2, .. } = two_sales()
    before = ann.send(Server.earnings.get(id_of(ann)))
    ask(ann, a2, value: 5_000)
    ask(ann, a2, value: 5_000)
    ask(ann, a2, departs: "2027-02-10")
    kill()
    start([])
    expect ann.send(Server.earnings.get(id_of(ann))) == before and figures(ann) == (320, 560)
    ann.send(Server.requests.take_back(seen(ann, a2)))
    expect ann.send(Server.requests.take_back(seen(ann, a2))) fails e
      and e.message == "This booking has no open request."
    expect steps(ann, a2) == [:ask, :ask, :take_back]
  })
}

test "the form and the open request foretell the same, net of earlier statements" with scenarios {
  play(() => {
    TwoSales { mia, ann, a2, .. } = two_sales()
    _ = issue_next(mia, ann)
    expected = Forecast {
      now: Outlook { rate: 8, payable: 0, waiting: 560 },
      if_approved: Outlook { rate: 5, payable: -120, waiting: 250 },
    }

    previewing = Server.requests.preview(a2, 5_000, day("2027-04-15"))
    expect ann.send(previewing) == expected
    ask(ann, a2, value: 5_000)
    expect mia.send(Server.bookings.get(a2)).proposal?.forecast == expected

    expect invited("bo").send(previewing) fails e and e.kind is :not_found
    expect ann.send(Server.requests.preview(a2, 5_000, day("2027-02-09"))) is none
    cancel(ann, a2)
    expect ann.send(previewing) is none
  })
}

test "a request that isn't fair is refused, and saves nothing" with scenarios {
  play(() => {
    TwoSales { mia, ann, a1, a2 } = two_sales()
    same = seen(ann, a2).value.details.as_request("Why not?")
    fair = Request { ..same, value: 8_000 }
    for (request, message) in [
      (same, "Nothing differs"),
      (Request { ..fair, reason: " \n" }, "Say why"),
      (Request { ..fair, departs_on: day("2027-02-09") }, "A trip can't depart before"),
    ] {
      expect ann.send(Server.requests.ask(a2, request_edit(ann, a2, request))) fails e
        and e.message.starts_with(message)
    }

    change = request_edit(ann, a2, fair)
    expect mia.send(Server.requests.ask(a2, change)) fails e
      and e.message == "Only its adviser can do that."
    bo = invited("bo")
    for id in [copy a2, "no-such-booking"] {
      expect bo.send(Server.requests.ask(id, change)) fails e
        and (e.kind, e.message) == (:not_found, "There's nothing of yours at this address.")
    }

    in_review = handed_in(ann, details("A3"))
    expect ask(ann, in_review, value: 8_000) fails e
      and e.message == "This booking is in review, so it can't be changed by request."
    cancel(ann, a1)
    expect ask(ann, a1, value: 8_000) fails e
      and e.message == "This booking is canceled, so it can't be changed by request."
    expect steps(ann, a1) == [:cancel] and steps(ann, a2) == []
  })
}

test "a form that was opened before the last request doesn't replace it unseen" with scenarios {
  play(() => {
    TwoSales { ann, a2, .. } = two_sales()
    stale = request_edit(ann, a2, details("A2", 9_000).as_request("More nights"))
    ask(ann, a2, value: 8_000)
    expect ann.send(Server.requests.ask(a2, stale)) fails e and e.message.contains("changed since")
  })
}

test "canceling, correcting or returning a booking ends its request for good" with scenarios {
  play(() => {
    TwoSales { mia, ann, a2, .. } = two_sales()
    sale = seen(ann, a2).value.details
    ask(ann, a2, value: 8_000)
    cancel(ann, a2)
    expect figures(ann) == (200, 0) and mia.send(Server.review.count()) == 0
    mia.send(Server.review.reinstate(seen(mia, a2), ""))
    expect seen(ann, a2).value.details == sale and not has_request(ann, a2)

    ask(ann, a2, value: 8_000)
    correct(mia, a2, sale)
    expect has_request(ann, a2)
    corrected = details("A2", 7_500, departs: "2027-04-15")
    correct(mia, a2, corrected)
    expect figures(ann) == (320, 600) and not has_request(ann, a2)

    ask(ann, a2, value: 8_000)
    mia.send(Server.review.send_back(seen(mia, a2), "Check the price."))
    _ = ann.send(Server.bookings.revise(a2, Edit.of(corrected, corrected)))
    mia.send(Server.review.accept(seen(mia, a2)))
    expect figures(ann) == (320, 600) and not has_request(ann, a2)
  })
}

test "a history of 50 steps stops asking and replacing, and nothing else" with scenarios {
  ending = each(Action.take_back, :approve, :decline, :cancel)
  play(() => {
    TwoSales { mia, ann, a2, .. } = two_sales()
    for i in 0..48 {
      ask(ann, a2, value: if i % 2 == 0 { 8_000 } else { 9_000 })
    }

    expect ask(ann, a2, value: 6_000) fails e and e.message.contains("too many times")
    match ending {
      :take_back => ann.send(Server.requests.take_back(seen(ann, a2)))
      :approve => approve(mia, a2)
      :decline => decline(mia, a2)
      else => cancel(ann, a2)
    }

    expect ask(ann, a2, value: 6_000) fails e and e.kind is :invalid
    ann.send(Server.requests.dismiss(a2, 50))
    expect ann.send(Server.earnings.get(id_of(ann))).declined == []
    expect steps(ann, a2)[47..] == [:ask, ending]
  })
}

// ## Deciding

fn lines(adviser: TestClient, number: Int) -> List<Text> {
  adviser.send(Server.statements.get(id_of(adviser), number)).statement.lines
    .map(line => "{line.details.reference} {line.reason.label} {line.change()}")
}

test "an approval counts in the month of the sale, and the next statement settles it"
    with scenarios {
  play(() => {
    TwoSales { mia, ann, a1, a2 } = two_sales()
    expect issue_next(mia, ann) == 320
    first = ann.send(Server.statements.get(id_of(ann), 1))
    ask(ann, a2, value: 5_000)
    approve(mia, a2)
    expect issue_next(mia, ann) == -120 and lines(ann, 2) == ["A1 Month repriced -120.00"]
    ask(ann, a1, value: 5_000)
    approve(mia, a1)
    expect issue_next(mia, ann) == 200 and lines(ann, 3) == ["A1 Value corrected 200.00"]
    expect figures(ann) == (0, 400) and ann.send(Server.statements.get(id_of(ann), 1)) == first
  })
}

test "a request that has been replaced or decided isn't decided from an old page" with scenarios {
  play(() => {
    TwoSales { mia, ann, a2, .. } = two_sales()
    max = invited("max", :manager)
    ask(ann, a2, value: 8_000)
    (booking, proposal) = (seen(mia, a2), seen_proposal(mia, a2))
    ask(ann, a2, value: 9_000)
    expect mia.send(Server.review.count()) == 1
    expect mia.send(Server.review.approve(booking, proposal)) fails e
      and e.message.contains("changed since")
    expect mia.send(Server.review.decline(booking, proposal, "No")) fails e
      and e.message.contains("changed since")

    late = Server.review.approve(seen(max, a2), seen_proposal(max, a2))
    approve(mia, a2)
    expect max.send(late) fails e and e.message == "This request is no longer open."
    expect figures(ann) == (320, 720) and steps(ann, a2) == [:ask, :ask, :approve]
  })
}

test "a page is out of date if the request has been asked afresh, or its effects have changed"
    with scenarios {
  is_asked_afresh = each(true, false)
  play(() => {
    TwoSales { mia, ann, a1, a2 } = two_sales()
    ask(ann, a2, value: 8_000)
    stale = Server.review.approve(seen(mia, a2), seen_proposal(mia, a2))
    if is_asked_afresh {
      ann.send(Server.requests.take_back(seen(ann, a2)))
      ask(ann, a2, value: 8_000)
    } else {
      cancel(ann, a1)
    }

    expect mia.send(stale) fails e and e.message.contains("changed since")
  })
}

test "of the answers that reach a request at once, just one is saved" with scenarios {
  play(() => {
    TwoSales { mia, ann, a2, .. } = two_sales()
    max = invited("max", :manager)
    ask(ann, a2, value: 8_000)
    (booking, proposal) = (seen(mia, a2), seen_proposal(mia, a2))
    racing = [
      mia.new_call(Server.review.approve(booking, proposal)),
      max.new_call(Server.review.approve(booking, proposal)),
      max.new_call(Server.review.decline(booking, proposal, "No")),
      ann.new_call(Server.requests.take_back(booking)),
    ]

    expect tasks.map(racing, call => call.send().status()).sorted() == [200, 400, 400, 400]
    history = steps(ann, a2)
    expect history.size == 2 and figures(ann).1 == if history[1] is :approve { 640 } else { 560 }
  })
}

test "a decline needs a reason, and leaves the booking as it was" with scenarios {
  play(() => {
    TwoSales { mia, ann, a2, .. } = two_sales()
    sale = seen(ann, a2).value.details
    ask(ann, a2, value: 8_000)
    expect decline(mia, a2, " ") fails e and e.field == "note"
    decline(mia, a2)
    expect seen(ann, a2).value.details == sale and steps(ann, a2) == [:ask, :decline]
    expect mia.send(Server.review.count()) == 0
  })
}

test "an adviser who becomes a manager can still ask, but another has to decide" with scenarios {
  play(() => {
    TwoSales { mia, ann, a2, .. } = two_sales()
    _ = mia.send(Server.people.set_role(id_of(ann), :manager))
    ask(ann, a2, value: 8_000)
    expect approve(ann, a2) fails e and e.kind is :forbidden
    expect decline(ann, a2) fails e and e.kind is :forbidden
    expect ann.send(Server.review.queue()).map(it => it.may_decide) == [false]
    approve(mia, a2)
    expect figures(ann) == (320, 640)
  })
}

fn queue(manager: TestClient) -> List<Text> {
  manager.send(Server.review.queue()).map(it => Text(it.booking.details.reference))
}

test "requests are queued among the bookings, by when they were last asked" with scenarios {
  play(() => {
    TwoSales { mia, ann, a1, a2 } = two_sales()
    bo = invited("bo")
    early = handed_in(bo, details("B1"))
    ask(ann, a2, value: 8_000)
    _ = handed_in(bo, details("B2"))
    ask(ann, a1, value: 3_000)
    _ = bo.send(Server.bookings.revise(early, Edit.of(details("B1"), details("B1", 900))))
    expect queue(mia) == ["B1", "A2", "B2", "A1"] and mia.send(Server.review.count()) == 4
    ask(ann, a2, value: 9_000)
    expect queue(mia) == ["B1", "B2", "A1", "A2"]
  })
}

// ## Through the page

const fewer_travelers: List<Text> = [
  "Rate for February 2027: 8% → 5%",
  "Payable now: $320.00 → $200.00",
  "Waiting: $560.00 → $250.00",
]

fn ask_through(tab: BrowserTab, value: Str, reason: Str) {
  tab.type("Value (USD)", value)
  tab.type("Reason", reason)
  tab.click("Send the request")
}

test "the form foretells a request, which the booking and the list then show"
    with scenarios, test_tabs {
  play(() => {
    TwoSales { ann, a2, .. } = two_sales()
    tab = ann.open_tab("/bookings/{a2}")
    tab.click("Ask for a change")
    ask_through(tab, "7000", "No reason")
    expect tab.has_text(css("form"), "Nothing differs from the booking.")
    ask_through(tab, "0", "No reason")
    expect tab.is_visible("Enter a value from 0.01 to 10,000,000.")
      and tab.count(css(".forecast")) == 0
    ask_through(tab, "5,000", " ")
    expect tab.is_visible("Say why it should change.") and steps(ann, a2) == []
    expect tab.texts(css("form .forecast li")) == fewer_travelers
    tab.set_network(:lost_reply(1))
    ask_through(tab, "5,000", "One traveler dropped out")
    wait(30s)

    expect tab.count(css("dialog")) == 0 and steps(ann, a2) == [:ask]
    expect tab.texts(css(".stats dd"))[0] == "$7,000.00"
    expect tab.texts(css(".asked li")) == ["Value: $7,000.00 → $5,000.00"]
    expect tab.is_visible("Reason: One traveler dropped out")
    expect tab.texts(css(".forecast li")) == fewer_travelers
    expect table_rows(ann.open_tab("/bookings?sort=reference")) == [
      "The Lees Lisbon | A1 | Feb 10, 2027 | Feb 20, 2027 | Departed | $4,000.00 | $320.00",
      "The Lees Lisbon | A2 | Feb 10, 2027 | Apr 15, 2027 | Waiting Change requested | $7,000.00 | $560.00",
    ]
  })
}

test "the history has each request, and how it ended" with scenarios, test_tabs {
  play(() => {
    TwoSales { mia, ann, a2, .. } = two_sales()
    ask(ann, a2, value: 8_000)
    tab = ann.open_tab("/bookings/{a2}")
    tab.click("Replace the request")
    expect tab.value("Reason") == "Their plans changed"
    tab.type("Departure date", "2027-02-28")
    tab.type("Traveler", "Jo Lee")
    tab.type("Trip", "Porto")
    expect tab.texts(css("form .forecast li")) == [
      "Rate for February 2027: stays at 8%",
      "Payable now: $320.00 → $960.00",
      "Waiting: $560.00 → $0.00",
    ]

    ask_through(tab, "8000", "Jo went alone")
    tab.click("Take back the request")
    expect tab.count(css(".request")) == 0
    ask(ann, a2, value: 9_000)
    approve(mia, a2)
    ask(ann, a2, value: 9_500)
    decline(mia, a2)
    ask(ann, a2, value: 9_600)
    cancel(ann, a2)
    wait(2s)
    expect tab.texts(css(".timeline li")).size == 11
    expect tab.texts(css(".timeline li")).all(step => step.contains("Mar 1, 2027"))
    expect tab.texts(css(".timeline :is(p, q)")) == [
      "ann canceled it, which ended the request unapproved",
      "ann asked for a change",
      "Their plans changed",
      "Value: $9,000.00 → $9,600.00",
      "Manager declined the request",
      "No invoice yet",
      "ann asked for a change",
      "Their plans changed",
      "Value: $9,000.00 → $9,500.00",
      "Manager approved the request",
      "Value: $7,000.00 → $9,000.00",
      "ann asked for a change",
      "Their plans changed",
      "Value: $7,000.00 → $9,000.00",
      "ann took the request back",
      "ann replaced the request",
      "Jo went alone",
      "Traveler: The Lees → Jo Lee",
      "Trip: Lisbon → Porto",
      "Value: $7,000.00 → $8,000.00",
      "Departure: Apr 15, 2027 → Feb 28, 2027",
      "ann asked for a change",
      "Their plans changed",
      "Value: $7,000.00 → $8,000.00",
      "Manager accepted it",
      "ann handed in this booking",
    ]
  })
}

test "a manager sees what the form showed, and approving makes it so" with scenarios, test_tabs {
  play(() => {
    TwoSales { mia, ann, a2, .. } = two_sales()
    own = ann.open_tab("/bookings/{a2}")
    own.click("Ask for a change")
    ask_through(own, "5000", "One traveler dropped out")
    kill()
    start([])
    expect figures(ann) == (320, 560)

    office = mia.open_tab("/review")
    expect office.texts(css("nav .count")) == ["1"]
    expect office.texts(css(".asked li")) == ["Value: $7,000.00 → $5,000.00"]
    expect office.is_visible("Reason: One traveler dropped out")
    expect office.texts(css(".forecast li")) == fewer_travelers
    office.click("Approve A2")
    expect office.is_visible("Nothing is waiting for review.")
    expect figures(ann) == (200, 250) and steps(ann, a2) == [:ask, :approve]
  })
}

test "a new traveler changes no figure, and no statement" with scenarios, test_tabs {
  play(() => {
    TwoSales { mia, ann, a1, .. } = two_sales()
    expect issue_next(mia, ann) == 320
    own = ann.open_tab("/bookings/{a1}")
    own.click("Ask for a change")
    own.type("Traveler", "Jo Lee")
    ask_through(own, "4000", "Jo went alone")

    office = mia.open_tab("/review")
    expect office.texts(css(".forecast li")) == [
      "Rate for February 2027: stays at 8%",
      "Payable now: stays at $0.00",
      "Waiting: stays at $560.00",
    ]
    office.click("Approve A1")
    expect seen(ann, a1).value.details.traveler == "Jo Lee"
    expect mia.send(Server.statements.list()).next == []
    expect brief_lines(open_statement(ann, ann, 1)) == ["The Lees A1", "Departed", "$320.00"]
  })
}

test "a decision is stopped once if the request has been replaced meanwhile"
    with scenarios, test_tabs {
  (is_on_booking, is_approving) = (each(false, true), each(false, true))
  play(() => {
    TwoSales { mia, ann, a2, .. } = two_sales()
    ask(ann, a2, value: 8_000)
    office = mia.open_tab(if is_on_booking { "/bookings/{a2}" } else { "/review" })
    if not is_approving {
      office.click("Decline A2")
      office.click("Decline the request")
      expect office.is_visible("Tell the adviser why.")
      office.type("Reason", "No invoice yet")
    }

    ask(ann, a2, value: 9_000)
    wait(2s)
    button = if is_approving { "Approve A2" } else { "Decline the request" }
    office.click(button)
    expect office.has_text(css("body"), "has changed since") and steps(ann, a2) == [:ask, :ask]
    office.click(button)
    expect office.count(css("dialog, .proposal")) == 0
    expect figures(ann).1 == if is_approving { 720 } else { 560 }
  })
}

test "one adviser's requests are approved in turn, each with its effects as they then stand"
    with scenarios, test_tabs {
  play(() => {
    TwoSales { mia, ann, a1, a2 } = two_sales()
    ask(ann, a2, value: 5_000)
    ask(ann, a1, value: 5_000)
    office = mia.open_tab("/review")
    office.click("Approve A2")
    expect office.texts(css(".forecast li")) == [
      "Rate for February 2027: 5% → 8%",
      "Payable now: $200.00 → $400.00",
      "Waiting: $250.00 → $400.00",
    ]
    office.click("Approve A1")
    expect figures(ann) == (400, 400)
  })
}

test "each form that ends a request warns of that" with scenarios, test_tabs {
  (button, doing) = each(
    ("Record a cancellation", "Canceling"),
    ("Return", "Returning"),
    ("Change", "Saving a change to"),
  )

  play(() => {
    TwoSales { mia, ann, a2, .. } = two_sales()
    office = mia.open_tab("/bookings/{a2}")
    office.click(button)
    expect office.count(css(".ends-request")) == 0
    ask(ann, a2, value: 8_000)
    wait(2s)
    expect office.texts(css("dialog .ends-request"))
      == ["{doing} this booking ends its open request, unapproved."]
  })
}

test "a correction doesn't end a request that its form hadn't warned of" with scenarios, test_tabs {
  play(() => {
    TwoSales { mia, ann, a2, .. } = two_sales()
    office = mia.open_tab("/bookings/{a2}")
    office.click("Change")
    office.type("Value (USD)", "7500")
    office.set_network(:late_request(5s))
    office.click("Save")
    ask(ann, a2, value: 8_000)
    wait(10s)
    expect office.has_text(css("form"), "has just asked for a change") and has_request(ann, a2)
    expect office.count(css(".ends-request")) == 1
    office.click("Save")
    expect figures(ann) == (320, 600) and not has_request(ann, a2)
    expect office.is_visible("Manager corrected it, which ended the request unapproved")
  })
}

// ## After a decline

fn reasons(adviser: TestClient) -> List<Text> {
  adviser.open_tab("/").texts(css(".declined p + p"))
}

test "the first screen has a decline's reason until it's dismissed" with scenarios, test_tabs {
  is_promoted = each(false, true)
  play(() => {
    TwoSales { mia, ann, a1, a2 } = two_sales()
    if is_promoted { _ = mia.send(Server.people.set_role(id_of(ann), :manager)) }
    ask(ann, a1, departs: "2027-04-15")
    ask(ann, a2, value: 8_000)
    decline(mia, a1, "They flew")
    decline(mia, a2)
    expect issue_next(mia, ann) == 320 and reasons(mia) == []
    cancel(ann, a2)

    tab = ann.open_tab("/")
    expect tab.texts(css(".declined p")) == [
      "The request to change A1 was declined by Manager",
      "Reason: They flew",
      "The request to change A2 was declined by Manager",
      "Reason: No invoice yet",
    ]
    tab.click("Dismiss A2")
    expect tab.count(css(".declined")) == 1
    kill()
    start([])
    expect reasons(ann) == ["Reason: They flew"] and steps(ann, a2) == [:ask, :decline, :cancel]
  })
}

test "asking again clears a reason, and a later decline has to be dismissed itself"
    with scenarios, test_tabs {
  play(() => {
    TwoSales { mia, ann, a2, .. } = two_sales()
    ask(ann, a2, value: 8_000)
    decline(mia, a2, "First")
    dismissing = Server.requests.dismiss(a2, 3)
    expect mia.send(dismissing) fails e and e.kind is :forbidden
    expect invited("bo").send(dismissing) fails e and e.kind is :not_found
    ann.send(Server.requests.dismiss(a2, 7))
    expect reasons(ann) == ["Reason: First"]

    ask(ann, a2, value: 8_000)
    expect reasons(ann) == []
    ann.send(Server.requests.take_back(seen(ann, a2)))
    expect reasons(ann) == []
    ask(ann, a2, value: 8_000)
    decline(mia, a2, "Second")
    ann.send(dismissing)
    expect reasons(ann) == ["Reason: Second"]
  })
}
