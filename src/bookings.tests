import tasks
import test_tabs { css }
import extra/data_table
import server/scenarios { TestClient, anonymous, kill, start, wait }
import ./booking_list
import ./helpers {
  accepted, brief_lines, cancel, details, fill_in, handed_in, issue_next, manager_with_plan,
  open_statement, payable, seen, status_of, table_rows,
}
import ./main { play }
import ./people { invited }
import ./sample_agency { SampleAgency, TwoSales, sample_agency, two_departed_sales, two_sales }
import ./review
import ./statements

fn booking_count(adviser: TestClient) -> Int {
  adviser.send(Server.booking_list.search(data_table.Query {})).page.total
}

test "a reference is claimed once, however it's spelled" with scenarios {
  play(() => {
    (ann, bo) = (invited("ann"), invited("bo"))
    _ = ann.send(Server.bookings.hand_in(details("TX-100")))
    for spelling in ["TX-100", "tx100", " T.X 1/0/0 "] {
      again = Server.bookings.hand_in(details(spelling))
      expect ann.send(again) fails e and e.message == "You've already handed in that reference."
      expect bo.send(again) fails e and e.message.starts_with("Another adviser has claimed")
    }

    _ = bo.send(Server.bookings.hand_in(details("TX-1000")))
    expect anonymous().send(Server.bookings.hand_in(details("B"))) fails e and e.kind is :signed_out
  })
}

test "of advisers who claim a reference at the same moment, just one gets it" with scenarios {
  play(() => {
    advisers = [invited("ann"), invited("bo"), invited("cy")]
    claiming = Server.bookings.hand_in(details("TX-100"))
    statuses = tasks.map(advisers, adviser => adviser.post_call(claiming).status())
    expect statuses.sorted() == [200, 400, 400]
    expect advisers.sum(adviser => booking_count(adviser)) == 1
  })
}

test "a booking is handed in once, even if it's sent again after a crash" with scenarios {
  play(() => {
    ann = invited("ann")
    same_call = ann.with_header("idempotency-key", "k1")
    id = same_call.send(Server.bookings.hand_in(details("A1")))
    kill()
    start([])
    expect same_call.send(Server.bookings.hand_in(details("A1"))) == id
    expect booking_count(ann) == 1
  })
}

test "an adviser can't change a booking without end, but it can always be decided" with scenarios {
  is_accepted = each(false, true)
  play(() => {
    (mia, ann) = (manager_with_plan(), invited("ann"))
    id = handed_in(ann, details("A1"))
    for i in 1..50 {
      _ = ann.send(Server.bookings.revise(id, Edit.of(details("A{i}"), details("A{i + 1}"))))
    }

    once_more = Edit.of(details("A50"), details("A51"))
    expect ann.send(Server.bookings.revise(id, once_more)) fails e
      and e.message.contains("changed too many times")
    if is_accepted {
      mia.send(Server.review.accept(seen(mia, id)))
      _ = mia.send(Server.review.correct(id, once_more))
      cancel(ann, id)
    } else {
      ann.send(Server.bookings.withdraw(seen(ann, id), ""))
      _ = handed_in(ann, details("A50"))
    }
  })
}

test "an adviser can't hand in bookings without end, unless they're accepted" with scenarios {
  set_time_limit(2m)
  play(() => {
    (mia, ann, bo) = (manager_with_plan(), invited("ann"), invited("bo"))
    ids = List.filled_by(1_000, i => handed_in(ann, details("A{i}")))
    ann.send(Server.bookings.withdraw(seen(ann, ids[0]), ""))
    mia.send(Server.review.send_back(seen(mia, ids[1]), "Check the price."))
    expect handed_in(ann, details("B1")) fails e and e.message.contains("haven't been accepted")
    _ = handed_in(bo, details("B1"))

    // One that's accepted makes room, even if its trip is then canceled.
    mia.send(Server.review.accept(seen(mia, ids[2])))
    cancel(ann, ids[2])
    last = accepted(ann, mia, details("B2"))
    _ = handed_in(ann, details("B3"))

    // Being at the limit doesn't stop a booking from being returned and handed in again.
    mia.send(Server.review.send_back(seen(mia, last), "Check the price."))
    _ = ann.send(Server.bookings.revise(last, Edit.of(details("B2"), details("B2", 900))))
  })
}

// ## Through the page

test "the form explains each mistake, and then hands the booking in" with scenarios, test_tabs {
  play(() => {
    tab = invited("ann").open_tab("/bookings")
    tab.click("Hand in a booking")
    expect tab.value("Sale date") == "2027-03-01"
    fill_in(tab, "A1", "0", "2027-02-10", "2027-06-01")
    tab.click("Hand in")
    expect tab.is_visible("Enter a value from 0.01 to 10,000,000.")
    fill_in(tab, "A1", "1,250.50", "2027-02-10", "2027-02-09")
    tab.click("Hand in")
    expect tab.has_text(css("form"), "A trip can't depart before it's sold.")
    tab.type("Departure date", "2027-02-10")
    tab.click("Hand in")
    expect table_rows(tab)
      == ["The Lees Lisbon | A1 | Feb 10, 2027 | Feb 10, 2027 | In review | $1,250.50 | –"]
  })
}

test "a booking whose reply is lost is handed in once, with no complaint"
    with scenarios, test_tabs {
  play(() => {
    ann = invited("ann")
    tab = ann.open_tab("/bookings")
    tab.click("Hand in a booking")
    fill_in(tab, "A1", "500", "2027-02-10", "2027-06-01")
    tab.set_network(:lost_reply(1))
    tab.click("Hand in")
    wait(30s)
    expect tab.count(css("dialog")) == 0 and booking_count(ann) == 1
  })
}

test "an adviser reads why a booking was returned, and hands it in again"
    with scenarios, test_tabs {
  play(() => {
    (mia, ann) = (manager_with_plan(), invited("ann"))
    id = handed_in(ann, details("A1", 9_000))
    office = mia.open_tab("/bookings/{id}")
    expect office.texts(css("main header button")) == ["Accept", "Return", "Withdraw"]
    office.click("Return")
    office.click("Return the booking")
    expect office.is_visible("Tell the adviser what's wrong.")
    office.type("What should the adviser fix?", "The invoice says 900.")
    office.click("Return the booking")

    tab = ann.open_tab("/bookings/{id}")
    expect tab.is_visible("Returned by Manager: The invoice says 900.")
    tab.click("Change")
    tab.type("Value (USD)", "900")
    tab.click("Hand in again")
    tab.click("Change")
    tab.type("Departure date", "2027-07-04")
    tab.click("Save")
    expect tab.texts(css(".stats dd")) == ["$900.00", "Feb 10, 2027", "Jul 4, 2027", "In review"]
    expect tab.texts(css(".timeline p")) == [
      "ann changed it",
      "Departure: Jun 1, 2027 → Jul 4, 2027",
      "ann changed it",
      "Value: $9,000.00 → $900.00",
      "Manager returned it",
      "ann handed in this booking",
    ]
  })
}

test "a paid booking that comes back with a new reference isn't paid again, and frees the old one"
    with scenarios, test_tabs {
  play(() => {
    TwoSales { mia, ann, a1, .. } = two_sales()
    expect issue_next(mia, ann) == 320
    mia.send(Server.review.send_back(seen(mia, a1), "Check the reference."))
    tab = ann.open_tab("/bookings/{a1}")
    tab.click("Change")
    tab.type("Booking reference", "Z1")
    tab.click("Hand in again")
    mia.send(Server.review.accept(seen(mia, a1)))
    wait(2s)

    expect mia.send(Server.statements.list()).next == []
    expect tab.is_visible("Z1 · sold by ann · Lisbon")
    expect tab.is_visible("Statements have paid $320.00 on it so far.")
    expect brief_lines(open_statement(ann, ann, 1)) == ["The Lees A1", "Departed", "$320.00"]
    _ = handed_in(invited("bo"), details("A1"))
  })
}

test "a change that was begun before the booking was accepted isn't saved"
    with scenarios, test_tabs {
  play(() => {
    (mia, ann) = (manager_with_plan(), invited("ann"))
    id = handed_in(ann, details("A1", 900))
    tab = ann.open_tab("/bookings/{id}")
    tab.click("Change")
    tab.type("Value (USD)", "9000")
    mia.send(Server.review.accept(seen(mia, id)))
    wait(2s)
    tab.click("Save")
    expect tab.is_visible("This booking is accepted, so it can't be changed.")
    expect seen(ann, id).value.details.value == 900
  })
}

test "an adviser records a cancellation, which a manager undoes and corrects"
    with scenarios, test_tabs {
  play(() => {
    (mia, ann) = (manager_with_plan(), invited("ann"))
    id = accepted(ann, mia, details("A1"))
    tab = ann.open_tab("/bookings/{id}")
    tab.click("Record a cancellation")
    tab.click("Cancel the booking")
    expect status_of(ann, id) == :canceled and tab.count(css("main button")) == 0

    office = mia.open_tab("/bookings/{id}")
    office.click("Reinstate")
    office.click("Reinstate the booking")
    office.click("Change")
    office.type("Value (USD)", "750")
    office.click("Save")
    expect status_of(ann, id) == :accepted and seen(ann, id).value.details.value == 750
    expect invited("bo")
      .open_tab("/bookings/{id}")
      .is_visible("There's nothing of yours at this address.")
  })
}

test "a decision's late reply doesn't close a form that was opened meanwhile"
    with scenarios, test_tabs {
  play(() => {
    TwoSales { mia, ann, a2, .. } = two_sales()
    office = mia.open_tab("/bookings/{a2}")
    office.click("Record a cancellation")
    office.set_network(:lost_reply(50))
    office.click("Cancel the booking")
    wait(31s)  // Until now, the dialog can't be closed.
    office.click("Go back")
    office.click("Change")
    office.set_network(:ok)
    wait(1m)
    expect status_of(ann, a2) == :canceled and office.texts(css("dialog h2")) == ["Change A2"]
  })
}

test "a booking says what it earns, and what canceling it would cost" with scenarios, test_tabs {
  play(() => {
    SampleAgency { mia, ann, ids, .. } = sample_agency()
    _ = issue_next(mia, ann)
    tab = ann.open_tab("/bookings/{ids["J3"]}")
    expect tab.texts(css(".commission p")) == [
      "$80.00, at the 10% rate of January 2027. It's payable after the trip departs.",
      "Its $80.00 of commission would be lost.",
      "January 2027 would stay at 10%.",
    ]

    tab.visit("/bookings/{ids["J2"]}")
    tab.click("Record a cancellation")
    expect tab.texts(css("dialog .loss p")) == [
      "Its $900.00 of commission would be lost.",
      "January 2027 would drop from 10% to 8%, which takes $256.00 off its other bookings.",
      "In all, $240.00 comes off the next statement.",
    ]
    tab.click("Cancel the booking")
    expect tab.texts(css(".commission p")) == ["A booking that's canceled earns nothing."]

    tab.visit("/bookings/{ids["J1"]}")
    expect tab.texts(css(".commission > p")) == [
      "$960.00, at the 8% rate of January 2027.",
      "Statements have paid $1,200.00 on it so far.",
    ]

    _ = issue_next(mia, ann)
    wait(2s)
    expect tab.is_visible("Statements have paid $960.00 on it so far.")
  })
}

// ## What comes off the next statement

// Gives what a booking's page says that canceling it would do. Both its forms have to agree.
fn warning_for(manager: TestClient, id: Str) -> List<Text> {
  tab = manager.open_tab("/bookings/{id}")
  on_page = tab.texts(css(".commission .loss p"))
  for button in ["Record a cancellation", "Return"] {
    tab.click(button)
    expect tab.texts(css("dialog .loss p")) == on_page
    tab.click("Go back")
  }

  tab.close()
  on_page
}

test "a departed trip's own commission comes off the next statement too" with scenarios, test_tabs {
  is_paid = each(true, false)
  play(() => {
    TwoSales { mia, ann, a2, .. } = two_departed_sales()
    expect payable(ann) == 880
    if is_paid { _ = issue_next(mia, ann) }
    expect warning_for(mia, a2) == [
      "Its $560.00 of commission would be lost.",
      "February 2027 would drop from 8% to 5%, which takes $120.00 off its other bookings.",
      "In all, $680.00 comes off the next statement.",
    ]

    cancel(ann, a2)
    expect payable(ann) == if is_paid { -680 } else { 200 }
  })
}

test "commission that's still waiting doesn't come off the next statement"
    with scenarios, test_tabs {
  play(() => {
    TwoSales { mia, ann, a1, a2 } = two_sales()
    expect issue_next(mia, ann) == 320
    expect warning_for(mia, a2).last() == "In all, $120.00 comes off the next statement."
    expect warning_for(mia, a1) == [
      "Its $320.00 of commission would be lost.",
      "February 2027 would drop from 8% to 5%, which takes $210.00 off its other bookings.",
      "In all, $320.00 comes off the next statement.",
    ]
  })
}

test "what comes off the next statement is given even if the rate stays, unless it's nothing"
    with scenarios, test_tabs {
  play(() => {
    TwoSales { mia, ann, .. } = two_sales()
    a3 = accepted(ann, mia, details("A3", 500, departs: "2027-02-20"))
    a4 = accepted(ann, mia, details("A4", 600, departs: "2027-04-15"))
    expect warning_for(mia, a3) == [
      "Its $40.00 of commission would be lost.",
      "February 2027 would stay at 8%.",
      "In all, $40.00 comes off the next statement.",
    ]
    expect warning_for(mia, a4)
      == ["Its $48.00 of commission would be lost.", "February 2027 would stay at 8%."]
  })
}
