import test_tabs { BrowserTab, css }
import server/scenarios { wait }
import ../share/money { Price }
import ./helpers { accepted, cancel, details, issue_next, manager_with_plan, table_rows }
import ./main { play }
import ./people { id_of, invited }
import ./sample_agency { SampleAgency, sample_agency }

// Gives each figure after its label.
fn figures(tab: BrowserTab) -> List<Text> { tab.texts(css(".stats :is(dt, dt + dd)")) }

test "an adviser sees what's payable, what's waiting, and what would drop a tier"
    with scenarios, test_tabs {
  set_time_limit(2m)  // Measuring the bars takes Chromium, which is slow to start.
  play(() => {
    SampleAgency { ann, .. } = sample_agency()
    tab = ann.open_tab("/advisers/{id_of(ann)}")
    expect figures(tab) == [
      "Payable now", "$1,350.00", "Waiting for departure", "$1,180.00",
      "On statements so far", "$0.00", "Sales in review", "$7,500.00",
    ]
    expect tab.texts(css(".alert")) == ["F4, The Lees was returned: No deposit yet."]
    expect tab.is_visible("March 2027: $4,000.00 sold") and tab.is_visible("$6,000.00 short of 8%.")
    expect tab.texts(css(".month-at-risk > p"))
      == ["January 2027 holds 10% with $1,800.00 to spare."]
    expect tab.texts(css(".risks strong")) == ["$1,156.00 at stake"]
    expect tab.texts(css(".bars li")) == ["March 2027 1 trip $80.00", "May 2027 2 trips $1,100.00"]
    bars = tab.bounding_boxes(css(".bars i"))
    expect (100.0 * bars[0].width / bars[1].width).to_fixed(0) == "7"
    expect table_rows(tab) == [
      "March 2027 | $4,000.00 | 5% | $0.00 | $200.00",
      "February 2027 | $3,000.00 | 5% | $150.00 | $0.00",
      "January 2027 | $21,800.00 | 10% | $1,200.00 | $980.00",
    ]
  })
}

test "the figures follow a statement, a departure and a cancellation" with scenarios, test_tabs {
  play(() => {
    SampleAgency { mia, ann, ids, .. } = sample_agency()
    _ = issue_next(mia, ann)
    wait(15h)
    tab = ann.open_tab("/advisers/{id_of(ann)}")
    expect figures(tab)[..6] == [
      "Payable now",
      "$80.00",
      "Waiting for departure",
      "$1,100.00",
      "On statements so far",
      "$1,350.00",
    ]

    cancel(ann, ids["J2"])
    wait(2s)
    expect figures(tab)[..4] == ["To be taken back", "-$176.00", "Waiting for departure", "$200.00"]
    expect tab.is_visible("No trip that's still to depart would drop a tier if it were canceled.")
    tab.click("See the next statement")
    expect tab.texts(css(".stats dd")) == ["$1,174.00", "$1,350.00", "-$176.00"]
  })
}

test "an adviser isn't told that a tier is safe while canceling a departed trip would drop it"
    with scenarios, test_tabs {
  play(() => {
    (mia, ann) = (manager_with_plan(), invited("ann"))
    id = accepted(ann, mia, details("A1", 6_000, departs: "2027-02-28"))
    _ = accepted(ann, mia, details("A2", 6_000, departs: "2027-02-28"))
    expect ann.open_tab("/bookings/{id}").has_text(css(".loss"), "would drop from 8% to 5%")
    expect ann.open_tab("/").texts(css("section.wide > p"))
      == ["No trip that's still to depart would drop a tier if it were canceled."]
  })
}

test "the costliest cancellations come first, and the rest are on the month's screen"
    with scenarios, test_tabs {
  play(() => {
    (mia, ann) = (manager_with_plan(), invited("ann"))
    tab = ann.open_tab("/advisers/{id_of(ann)}")
    expect tab.is_visible("Nothing is waiting.")
      and tab.is_visible("No bookings have been accepted yet.")
    values: List<Price> = [1_000, 4_000, 2_000, 3_000]
    for i, value in values { _ = accepted(ann, mia, details("A{i}", value)) }
    wait(2s)
    expect tab.texts(css(".risks strong"))
      == ["$500.00 at stake", "$450.00 at stake", "$400.00 at stake"]
    tab.click("And 1 more")
    expect tab.texts(css(".risks strong")).last() == "$350.00 at stake"
  })
}

test "a page that's left open overnight moves on to the new day" with scenarios, test_tabs {
  play(() => {
    SampleAgency { ann, .. } = sample_agency()
    wait(14h + 55m)
    tab = ann.open_tab("/")
    expect figures(tab)[..2] == ["Payable now", "$1,350.00"]
    wait(7m)
    expect figures(tab)[..2] == ["Payable now", "$1,430.00"]
    tab.click("Hand in a booking")
    expect tab.value("Sale date") == "2027-03-02"
  })
}
