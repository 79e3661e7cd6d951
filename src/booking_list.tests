import test_tabs { BrowserTab, css }
import server/scenarios { wait }
import ../share/booking { Details }
import ./helpers { accepted, details, handed_in, manager_with_plan, table_rows }
import ./main { play }
import ./people { id_of, invited }
import ./sample_agency { SampleAgency, sample_agency }

fn references(tab: BrowserTab) -> List<Text> { tab.texts(css("tbody tr:has(a) > :nth-child(2)")) }

test "an adviser's list has their own bookings, with the latest sale first"
    with scenarios, test_tabs {
  play(() => {
    SampleAgency { ann, bo, .. } = sample_agency()
    tab = ann.open_tab("/bookings")
    expect references(tab) == ["M1", "F4", "F3", "F2", "F1", "J3", "J2", "J1"]
    expect table_rows(tab)[..5] == [
      "The Lees Lisbon | M1 | Mar 1, 2027 | May 20, 2027 | Waiting | $4,000.00 | $200.00",
      "The Lees Lisbon | F4 | Feb 14, 2027 | Sep 1, 2027 | Returned | $2,000.00 | –",
      "The Lees Lisbon | F3 | Feb 12, 2027 | Feb 27, 2027 | In review | $7,500.00 | –",
      "The Lees Lisbon | F2 | Feb 10, 2027 | Feb 26, 2027 | Canceled | $8,000.00 | –",
      "The Lees Lisbon | F1 | Feb 2, 2027 | Feb 25, 2027 | Departed | $3,000.00 | $150.00",
    ]

    expect references(ann.open_tab("/bookings?filter=stage:waiting&sort=value"))
      == ["J3", "M1", "J2"]
    expect bo.send(Server.booking_list.search(Query { filter: "adviser:{id_of(ann)}" })).page.total
      == 0
    expect bo.send(Server.booking_list.search(Query {})).advisers.map(it => it.label) == ["bo"]
  })
}

test "a manager searches everyone's bookings" with scenarios, test_tabs {
  play(() => {
    SampleAgency { mia, bo, .. } = sample_agency()
    tab = mia.open_tab("/bookings?sort=-commission")
    expect references(tab)[..3].sorted() == ["B1", "J1", "J2"] and references(tab).size == 9
    expect not tab.is_visible("Hand in a booking")
    tab.type("Search", "lisbon j-2")
    wait(2s)
    expect references(tab) == ["J2"]
    expect references(mia.open_tab("/bookings?filter=adviser:{id_of(bo)}")) == ["B1"]
  })
}

test "a query that no page would send still gets an answer" with scenarios {
  play(() => {
    SampleAgency { ann, .. } = sample_agency()
    for page in [Int.min_value(), 0, Int.max_value()] {
      odd = Query { search: "", filter: ":,%", sort: "-", page, page_size: page }
      expect ann.send(Server.booking_list.search(odd)).page.total == 8
    }
  })
}

test "a query that's longer than any real one is refused" with scenarios {
  play(() => {
    SampleAgency { mia, ann, bo, .. } = sample_agency()
    long = List.filled_by(3_000, i => "stage:{i}").join(",")
    for query in [Query { search: long }, Query { filter: long }, Query { sort: long }] {
      expect ann.send(Server.booking_list.search(query)) fails e and e.kind is :invalid
    }

    longest = Query {
      search: "léés ".repeat(60),
      filter: List.filled(400, "adviser:{id_of(bo)}").join(","),
      sort: "-traveler,-reference,-adviser,-sold_on,-departs_on,-stage,-value,-commission",
    }

    expect mia.send(Server.booking_list.search(longest)).page.total == 1
  })
}

test "each column sorts by its own field, and a page goes on from the one before" with scenarios {
  play(() => {
    (mia, ann, bo) = (manager_with_plan(), invited("ann"), invited("bo"))
    _ = handed_in(bo, Details { ..details("B", 300, "2027-01-02", "2027-04-01"), traveler: "Abe" })
    _ = accepted(ann, mia, Details {
      ..details("C", 100, "2027-01-01", "2027-05-01"),
      traveler: "Émile",
    })

    _ = accepted(ann, mia, Details {
      ..details("A", 200, "2027-01-03", "2027-02-01"),
      traveler: "Zoe",
    })

    for (order, expected) in [
      ("traveler", "BCA"), ("reference", "ABC"), ("adviser", "CAB"), ("sold_on", "CBA"),
      ("departs_on", "ABC"), ("stage", "BCA"), ("-value", "BAC"), ("-commission", "ACB"),
    ] {
      rows = [1, 2].flat_map(
        page => mia.send(Server.booking_list.search(Query {
          sort: order,
          page,
          page_size: 2,
        })).page.rows
      )
      expect rows.map(row => row.reference).join("") == expected
    }
  })
}
