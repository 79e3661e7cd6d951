// A date's year is from 2000 to ten years after this one, which in a scene is 2027.
import calls { Edit }
import test_tabs { BrowserTab, css }
import server/scenarios { move_clock, stored_rows }
import ../share/booking { Details, Request }
import ../share/tiers { Plan }
import ./account { signed_in }
import ./bookings
import ./helpers {
  accepted, approve, ask, day, details, handed_in, manager_with_plan, month, older_plan, payable,
  seen, set_zone, status_of,
}
import ./main { play }
import ./people { invited }
import ./plans
import ./requests
import ./review
import ./sample_agency { TwoSales, two_sales }

const allowed_years = "Enter a year from 2000 to 2037."

// Gives the label of each field that has that message.
fn refused_fields(tab: BrowserTab) -> List<Text> {
  expect tab.texts(css(".field-error, .form-error")).all(text => text == allowed_years)
  tab.texts(css("div:has(> .field-error) > label"))
}

test "the form for a new booking says which years are allowed, at the field"
    with scenarios, test_tabs {
  (sold, departs, field) = each(
    ("1999-12-31", "2027-06-01", "Sale date"),
    ("0026-12-05", "2027-06-01", "Sale date"),
    ("2027-02-10", "2038-01-01", "Departure date"),
    ("2027-02-10", "2207-02-01", "Departure date"),

    // These trips would also depart before they're sold, but the year is what's wrong.
    ("2207-02-10", "2027-06-01", "Sale date"),
    ("2027-02-10", "0027-06-01", "Departure date"),
  )

  play(() => {
    tab = invited("ann").open_tab("/bookings")
    tab.click("Hand in a booking")
    tab.type("Booking reference", "A1")
    tab.type("Traveler", "The Lees")
    tab.type("Trip", "Lisbon")
    tab.type("Value (USD)", "500")
    tab.type("Sale date", sold)
    tab.type("Departure date", departs)
    tab.click("Hand in")
    expect refused_fields(tab) == [field]
    expect stored_rows("bookings") == []

    tab.type("Sale date", "2000-01-01")
    tab.type("Departure date", "2037-12-31")
    tab.click("Hand in")
    expect tab.count(css("dialog")) == 0 and stored_rows("bookings").size == 1
  })
}

test "so do the forms for a correction and for a request" with scenarios, test_tabs {
  departs = each("2207-04-15", "0027-04-15")
  play(() => {
    TwoSales { mia, ann, a2, .. } = two_sales()
    before = seen(ann, a2).value
    for (person, opening, sending) in [
      (mia, "Change", "Save"),
      (ann, "Ask for a change", "Send the request"),
    ] {
      tab = person.open_tab("/bookings/{a2}")
      tab.click(opening)
      tab.type("Departure date", departs)
      if tab.is_visible("Reason") { tab.type("Reason", "They go later") }
      tab.click(sending)
      expect refused_fields(tab) == ["Departure date"]
      expect tab.count(css(".forecast")) == 0
    }

    expect seen(ann, a2).value == before
  })
}

test "so does the form for new tiers" with scenarios, test_tabs {
  set_time_limit(2m)  // Typing a month takes Chromium, which is slow to start.
  play(() => {
    tab = signed_in("mia").open_tab("/plan")
    tab.click("New tiers")
    for starts in ["0001-01", "2038-01"] {
      tab.type("First month", starts)
      tab.click("Save tiers")
      expect refused_fields(tab) == ["First month"] and stored_rows("plans") == []
    }

    tab.type("First month", "2037-12")
    tab.click("Save tiers")
    expect tab.texts(css(".plan h2")) == ["From December 2037"]
  })
}
