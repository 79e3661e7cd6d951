// A date's year is from 2000 to ten years after this one, which in a scene is 2027.
import calls { Edit }
import test_tabs { BrowserTab, css }
import server/scenarios { TestClient, move_clock, stored_rows, wait }
import ../share/tiers { Plan }
import ./account { signed_in }
import ./bookings
import ./helpers {
  accepted, approve, ask, correct, details, fill_in, handed_in, manager_with_plan, month, seen,
  set_zone, status_of, two_tier_plan,
}
import ./main { play }
import ./people { invited }
import ./plans
import ./review
import ./sample_agency { TwoSales, two_sales }

const allowed_years = "Enter a year from 2000 to 2037."

// Gives the label of each field that has that message.
fn refused_fields(tab: BrowserTab) -> List<Text> {
  expect tab.texts(css(".field-error, .form-error")).all(text => text == allowed_years)
  tab.texts(css("div:has(> .field-error) > label"))
}

test "the form for a new booking says which years are allowed, at the field"
    with scenarios, test_tabs {
  (sold, departs, field) = each(
    ("1999-12-31", "2027-06-01", "Sale date"),
    ("0026-12-05", "2027-06-01", "Sale date"),
    ("2027-02-10", "2038-01-01", "Departure date"),
    ("2027-02-10", "2207-02-01", "Departure date"),

    // These trips would also depart before they're sold, but the year is what's wrong.
    ("2207-02-10", "2027-06-01", "Sale date"),
    ("2027-02-10", "0027-06-01", "Departure date"),
  )

  play(() => {
    tab = invited("ann").open_tab("/bookings")
    tab.click("Hand in a booking")
    fill_in(tab, "A1", "500", sold, departs)
    tab.click("Hand in")
    expect refused_fields(tab) == [field]
    expect stored_rows("bookings") == []

    tab.type("Sale date", "2000-01-01")
    tab.type("Departure date", "2037-12-31")
    tab.click("Hand in")
    expect tab.count(css("dialog")) == 0 and stored_rows("bookings").size == 1
  })
}

test "so do the forms for a correction and for a request" with scenarios, test_tabs {
  departs = each("2207-04-15", "0027-04-15")
  play(() => {
    TwoSales { mia, ann, a2, .. } = two_sales()
    before = seen(ann, a2).value
    for (person, opening, sending) in [
      (mia, "Change", "Save"),
      (ann, "Ask for a change", "Send the request"),
    ] {
      tab = person.open_tab("/bookings/{a2}")
      tab.click(opening)
      tab.type("Departure date", departs)
      if tab.is_visible("Reason") { tab.type("Reason", "They go later") }
      tab.click(sending)
      expect refused_fields(tab) == ["Departure date"]
      expect tab.count(css(".forecast")) == 0
    }

    expect seen(ann, a2).value == before
  })
}

test "so does the form for new tiers" with scenarios, test_tabs {
  set_time_limit(2m)  // Typing a month takes Chromium, which is slow to start.
  play(() => {
    tab = signed_in("mia").open_tab("/plan")
    tab.click("New tiers")
    for starts in ["0001-01", "2038-01", "20277-01"] {
      tab.type("First month", starts)
      tab.click("Save tiers")
      expect refused_fields(tab) == ["First month"] and stored_rows("plans") == []
    }

    tab.type("First month", "2037-12")
    tab.click("Save tiers")
    expect tab.texts(css(".plan h2")) == ["From December 2037"]
  })
}

// ## In the server

type Entry =
  | sale
  | departure
  | revised_sale
  | revised_departure
  | corrected_sale
  | corrected_departure
  | request
  | tiers

test "every way to enter a date refuses just the years that aren't allowed" with scenarios {
  entry = each(Entry.all)
  play(() => {
    (mia, ann) =
      (manager_with_plan(Plan { ..two_tier_plan, starts: month("2000-01") }), invited("ann"))
    is_sale = entry is :sale | :revised_sale | :corrected_sale
    for i, year in [1, 26, 1999, 2000, 2026, 2037, 2038, 2207, 9999] {
      date = "{year.zero_pad(4)}-{if year < 2027 { "02-01" } else { "12-31" }}"
      first = details("A{i}", sold: "2000-01-01")
      typed = if is_sale {
        details("A{i}", sold: date, departs: if year > 2037 { date } else { "2037-12-31" })
      } else {
        // A departure that's too early can only be sent with a sale that is too, or in a request.
        details("A{i}", sold: if year < 2000 { date } else { "2000-01-01" }, departs: date)
      }

      refusal = {
        match entry {
          :sale | :departure => _ = handed_in(ann, typed)
          :revised_sale | :revised_departure =>
            _ = ann.send(Server.bookings.revise(handed_in(ann, first), Edit.of(first, typed)))
          :corrected_sale | :corrected_departure => correct(mia, accepted(ann, mia, first), typed)
          :request => ask(ann, accepted(ann, mia, first), departs: date)
          :tiers => mia.send(Server.plans.add(Plan { ..two_tier_plan, starts: month(date[..7]) }))
        }

        ""
      } catch error {
        "{error.field else ""}: {error.message}"
      }

      field = match entry {
        :tiers => "starts"
        :request => "departs_on"
        else => if is_sale or year < 2000 { "sold_on" } else { "departs_on" }
      }

      expect refusal
        == if year < 2000 or year > 2037 {
          "{field}: {allowed_years}"
        } else if is_sale and year == 2037 {
          "sold_on: A sale can't be dated in the future."
        } else {
          ""
        }
    }
  })
}

// At 23:00 UTC on December 31, it's already 2028 in Tokyo.
test "the last year goes by the agency's time zone" with scenarios {
  play(() => {
    move_clock(305 * 24h + 14h)
    (mia, ann) = (signed_in("mia"), invited("ann"))
    late = details("A1", departs: "2038-12-31")
    expect handed_in(ann, late) fails e and e.message == allowed_years
    set_zone(mia, "Asia/Tokyo")
    _ = handed_in(ann, late)
    expect handed_in(ann, details("A2", departs: "2039-01-01")) fails e
      and e.message == "Enter a year from 2000 to 2038."
  })
}

// ## Dates that are already saved

// These were allowed when they were saved, since the clock was two centuries fast.
fn saved_in_2207(save: fn(TestClient, TestClient) -> Text) -> (TestClient, TestClient, Text) {
  _ = (manager_with_plan(two_tier_plan), invited("ann"))
  move_clock(180 * 365 * 24h)
  id = save(signed_in("mia"), signed_in("ann"))
  move_clock(-180 * 365 * 24h)
  (signed_in("mia"), signed_in("ann"), id)
}

test "a booking that departs in 2207 opens, and can be corrected, moved or canceled"
    with scenarios, test_tabs {
  play(() => {
    (mia, _, id) = saved_in_2207(
      (manager, adviser) => accepted(adviser, manager, details("A1", departs: "2207-02-01"))
    )
    tab = mia.open_tab("/bookings/{id}")
    tab.click("Change")
    tab.type("Value (USD)", "750")
    tab.click("Save")
    expect tab.texts(css(".stats dd")) == ["$750.00", "Feb 10, 2027", "Feb 1, 2207", "Waiting"]
    tab.click("Record a cancellation")
    tab.click("Cancel the booking")
    expect status_of(mia, id) == :canceled
    mia.send(Server.review.reinstate(seen(mia, id), ""))

    expect correct(mia, id, details("A1", departs: "2207-02-02")) fails e
      and e.message == allowed_years
    wait(2s)
    tab.click("Change")
    tab.type("Departure date", "2027-02-20")
    tab.click("Save")
    expect tab.texts(css(".stats dd")) == ["$750.00", "Feb 10, 2027", "Feb 20, 2027", "Departed"]
  })
}

test "a request can keep the departure that it or its booking has, and be approved"
    with scenarios, test_tabs {
  departs = each("2207-02-01", "2207-03-01")
  play(() => {
    (mia, ann, id) = saved_in_2207((manager, adviser) => {
      saved = accepted(adviser, manager, details("A1", departs: "2207-02-01"))
      ask(adviser, saved, departs: "2207-03-01")
      saved
    })

    expect ask(ann, id, departs: "2207-04-01") fails e and e.message == allowed_years
    tab = ann.open_tab("/bookings/{id}")
    tab.click("Replace the request")
    tab.type("Value (USD)", "750")
    tab.type("Departure date", departs)
    expect tab.count(css("dialog .forecast")) == 1
    tab.click("Send the request")
    approve(mia, id)
    expect seen(ann, id).value.details == details("A1", 750, departs: departs)
  })
}
