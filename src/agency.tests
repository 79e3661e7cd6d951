import test_tabs
import server/scenarios { move_clock, wait }
import ./account { signed_in }
import ./helpers {
  accepted, day, details, issue_next, manager_with_plan, next_due, set_currency, set_zone,
}
import ./main { play }
import ./people { invited }
import ./bookings

test "today is the date in the agency's time zone, and nothing is sold after it"
    with scenarios, test_tabs {
  play(() => {
    (ann, tab) = (invited("ann"), signed_in("mia").open_tab("/plan"))
    wait(3h)
    tomorrow = Server.bookings.hand_in(details("A1", sold: "2027-03-02"))
    expect ann.send(tomorrow) fails e and e.message == "A sale can't be dated in the future."

    tab.type("Currency", "nzd")
    tab.type("Time zone", "auck")
    tab.click("Pacific/Auckland")
    tab.click("Save settings")
    expect ann.send(Server.agency.get())
      == Agency { currency: :nzd, zone: "Pacific/Auckland", today: day("2027-03-02") }
    id = ann.send(tomorrow)
    expect ann.open_tab("/bookings/{id}").is_visible("NZ$1,000.00")
  })
}

// A scene starts at 09:00 UTC. Los Angeles has put its clocks forward by March 15.
test "a trip becomes payable at midnight in the agency's time zone" with scenarios {
  (zone, departs, until_midnight) = each(
    ("Pacific/Auckland", "2027-03-01", 2h),
    ("Asia/Kolkata", "2027-03-01", 9h + 30m),
    ("America/Los_Angeles", "2027-03-01", 23h),
    ("America/Los_Angeles", "2027-03-14", 13 * 24h + 22h),
  )

  play(() => {
    (mia, ann) = (manager_with_plan(), invited("ann"))
    set_zone(mia, zone)
    _ = accepted(ann, mia, details("A1", departs: departs))
    move_clock(until_midnight - 2m)
    expect next_due(ann).value.amount == 0
    move_clock(3m)
    expect issue_next(mia, ann) == 50
  })
}

// After 16 hours it's 01:00 on March 2 in UTC, and New York's midnight is four hours off.
test "a change of time zone doesn't take back what a statement has paid" with scenarios {
  play(() => {
    (mia, ann) = (manager_with_plan(), invited("ann"))
    _ = accepted(ann, mia, details("A1", departs: "2027-03-01"))
    move_clock(16h)
    expect issue_next(mia, ann) == 50
    expect set_zone(mia, "America/New_York") fails e and e.field == "zone"
    expect next_due(ann).value.lines == []
    move_clock(4h)
    set_zone(mia, "America/New_York")
    expect next_due(ann).value.lines == []
  })
}

test "only a manager changes the settings, and only to a real time zone" with scenarios, test_tabs {
  play(() => {
    (ann, mia) = (invited("ann"), signed_in("mia"))
    expect not ann.open_tab("/plan").is_visible("Save settings")
    expect set_currency(ann, :eur) fails e and e.kind is :forbidden
    expect set_zone(mia, "Mars/Olympus") fails e
      and e.message == "Choose a time zone from the list."
  })
}
