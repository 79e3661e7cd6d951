// The canceled trips that a statement lists behind a deduction.
import test_tabs { BrowserTab, css }
import server/scenarios { TestClient, kill, start, wait }
import ../share/booking { Details }
import ./bookings
import ./helpers {
  accepted, brief_lines, cancel, correct, details, handed_in, issue_next, next_due, open_statement,
  payable, seen, set_zone,
}
import ./main { play }
import ./people { id_of, invited }
import ./review
import ./sample_agency { TwoSales, two_departed_sales, two_sales }
import ./statements

// Gives each one's reference, and the day that it was canceled.
fn canceled_on_statement(adviser: TestClient, number: Int) -> List<Text> {
  statement = adviser.send(Server.statements.get(id_of(adviser), number)).statement
  statement.canceled.map(trip => "{trip.reference} {trip.canceled_on}")
}

test "a trip is listed by the agency's day of its last cancellation, however long ago that was"
    with scenarios {
  play(() => {
    TwoSales { mia, ann, a2, .. } = two_sales()
    wait(24h)
    set_zone(mia, "Pacific/Honolulu")  // It's still March 1 there.
    cancel(ann, accepted(ann, mia, details("A3", 0.01)))
    cancel(ann, a2)
    mia.send(Server.review.reinstate(seen(mia, a2), ""))
    expect issue_next(mia, ann) == 320
    wait(48h)
    cancel(mia, a2)
    wait(48h)
    expect canceled_on_statement(ann, 2) == ["A2 2027-03-03", "A3 2027-03-01"]
  })
}

test "an issued statement keeps its canceled trips, whatever happens to them" with scenarios {
  play(() => {
    TwoSales { mia, ann, a2, .. } = two_sales()
    a3 = accepted(ann, mia, details("A3", 500))
    wait(24h)
    set_zone(mia, "Pacific/Honolulu")  // It's still March 1 there.
    expect issue_next(mia, ann) == 320
    cancel(ann, a2)
    expect issue_next(mia, ann) == -120 and canceled_on_statement(ann, 2) == ["A2 2027-03-01"]
    issued = ann.send(Server.statements.get(id_of(ann), 2))

    set_zone(mia, "UTC")
    cancel(ann, a3)
    mia.send(Server.review.reinstate(seen(mia, a2), ""))
    correct(mia, a2, details("Z9", 8_000))
    kill()
    start([])
    expect ann.send(Server.statements.get(id_of(ann), 2)) == issued
    expect payable(ann) == 120 and canceled_on_statement(ann, 3) == []
  })
}

test "a statement isn't issued if just its canceled trips have changed" with scenarios {
  play(() => {
    TwoSales { mia, ann, a2, .. } = two_sales()
    a3 = accepted(ann, mia, details("A3", 500))
    expect issue_next(mia, ann) == 320
    cancel(ann, a2)
    stale = next_due(ann)
    cancel(ann, a3)
    expect next_due(ann).value.lines == stale.value.lines
    expect mia.send(Server.statements.issue(stale)) fails e
      and e.message.starts_with("This statement has changed")
    expect issue_next(mia, ann) == -120
    expect canceled_on_statement(ann, 2) == ["A2 2027-03-01", "A3 2027-03-01"]
  })
}

// Gives the section's headings and entries, in the page's order.
pub fn section(tab: BrowserTab) -> List<Text> {
  tab.texts(css(".canceled-trips :is(h2, h3, tbody tr)"))
}

pub const heading = "Canceled trips in repriced months"

test "a deduction names its canceled trip to both people, before and after it's issued"
    with scenarios, test_tabs {
  play(() => {
    TwoSales { mia, ann, a2, .. } = two_sales()
    expect issue_next(mia, ann) == 320
    cancel(ann, a2)
    expected: List<Text> = [heading, "February 2027", "The Lees A2 $7,000.00 Mar 1, 2027"]
    for is_issued in [false, true] {
      if is_issued {
        office = open_statement(mia, ann, 2)
        office.click("Issue ann's statement")
        office.click("Issue it")
        expect section(office) == expected
        kill()
        start([])
      }

      for person in [copy ann, copy mia] {
        tab = open_statement(person, ann, 2)
        expect tab.is_visible("Print") == is_issued and section(tab) == expected
        expect brief_lines(tab) == ["The Lees A1", "Month repriced", "-$120.00"]
        tab.click(css(".canceled-trips a"))
        expect tab.address() == "/bookings/{a2}"
      }
    }

    expect section(open_statement(ann, ann, 1)) == []
  })
}

test "only the adviser's canceled trips of that month are listed, by sale date"
    with scenarios, test_tabs {
  play(() => {
    (TwoSales { mia, ann, a2, .. }, bo) = (two_sales(), invited("bo"))
    a3 = accepted(ann, mia, details("A3", 500, "2027-02-08", "2027-04-15"))
    a4 = accepted(ann, mia, details("A4", 2_000, "2027-03-01", "2027-04-15"))
    b1 = accepted(bo, mia, details("B1", departs: "2027-04-15"))
    ann.send(Server.bookings.withdraw(seen(ann, handed_in(ann, details("A5"))), ""))
    expect issue_next(mia, ann) == 320
    for id in [a2, a3, a4, b1] { cancel(mia, id) }
    expect payable(ann) == -120
    expect section(open_statement(mia, ann, 2)) == [
      heading,
      "February 2027",
      "The Lees A3 $500.00 Mar 1, 2027",
      "The Lees A2 $7,000.00 Mar 1, 2027",
    ]
  })
}

test "a canceled trip that has a line is listed too" with scenarios, test_tabs {
  play(() => {
    TwoSales { mia, ann, a2, .. } = two_departed_sales()
    expect issue_next(mia, ann) == 880
    cancel(ann, a2)
    tab = open_statement(ann, ann, 2)
    expect payable(ann) == -680
    expect brief_lines(tab)
      == ["The Lees A1", "Month repriced", "-$120.00", "The Lees A2", "Canceled", "-$560.00"]
    expect section(tab) == [heading, "February 2027", "The Lees A2 $7,000.00 Mar 1, 2027"]
  })
}

test "a deduction with nothing canceled has no section" with scenarios, test_tabs {
  play(() => {
    TwoSales { mia, ann, a2, .. } = two_sales()
    expect issue_next(mia, ann) == 320
    sale = seen(mia, a2).value.details
    correct(mia, a2, Details { ..sale, value: 5_000 })
    tab = open_statement(ann, ann, 2)
    expect brief_lines(tab) == ["The Lees A1", "Month repriced", "-$120.00"] and section(tab) == []
  })
}

test "a statement that takes nothing back has no section" with scenarios, test_tabs {
  play(() => {
    TwoSales { mia, ann, a2, .. } = two_sales()
    cancel(ann, a2)
    expect issue_next(mia, ann) == 200
    _ = accepted(ann, mia, details("A5", 6_000, departs: "2027-04-15"))
    (first, next) = (open_statement(ann, ann, 1), open_statement(ann, ann, 2))
    expect brief_lines(first) == ["The Lees A1", "Departed", "$200.00"] and section(first) == []
    expect brief_lines(next) == ["The Lees A1", "Month repriced", "$120.00"] and section(next) == []
  })
}

test "a statement whose lines come to nothing still names its canceled trip, and is issued"
    with scenarios, test_tabs {
  play(() => {
    TwoSales { mia, ann, a2, .. } = two_sales()
    expect issue_next(mia, ann) == 320
    cancel(ann, a2)
    _ = accepted(ann, mia, details("A3", 2_400, "2027-01-10", "2027-02-20"))
    office = open_statement(mia, ann, 2)
    expect office.texts(css(".stats dd")) == ["$320.00", "$320.00", "$0.00"]
    expect brief_lines(office)
      == ["The Lees A3", "Departed", "$120.00", "The Lees A1", "Month repriced", "-$120.00"]
    expect section(office) == [heading, "February 2027", "The Lees A2 $7,000.00 Mar 1, 2027"]
    expect not office.has_text(css("main"), "owed back")
    office.click("Issue ann's statement")
    office.click("Issue it")
    expect office.is_visible("Print") and mia.send(Server.statements.list()).next == []
  })
}

test "a deduction on a corrected booking has no section, though a cancellation caused it"
    with scenarios, test_tabs {
  play(() => {
    TwoSales { mia, ann, a1, a2 } = two_sales()
    expect issue_next(mia, ann) == 320
    correct(mia, a1, details("A1", 4_010, departs: "2027-02-20"))
    cancel(ann, a2)
    tab = open_statement(ann, ann, 2)
    expect brief_lines(tab) == ["The Lees A1", "Value corrected", "-$119.50"] and section(tab) == []
  })
}
