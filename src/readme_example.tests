// Follows the example in README.md through the page, so change the two together.
import test_tabs { BrowserTab, css, open_tab }
import server/scenarios { checkpoint, move_clock, wait }
import ./account { mailed_code, sign_in_by_form, signed_in }
import ./agency
import ./canceled_trips { section }
import ./helpers { brief_lines, fill_in }
import ./main { play }

fn go_to(tab: BrowserTab, screen: Str) { tab.click(css("header nav a", showing: screen)) }

test "the example in README.md gives its figures, whatever the day" with scenarios, test_tabs {
  set_time_limit(2m)  // Typing a month takes Chromium, which is slow to start.
  days_later = each(0, 305, 5_000)
  play(() => {
    move_clock(days_later * 24h)
    mia = signed_in("mia")
    (office, next_year) = (mia.open_tab("/"), mia.send(Server.agency.get()).today.year + 1)
    go_to(office, "Plan")
    office.click("New tiers")
    office.type("First month", "2025-01")
    office.click("Remove the top tier")
    office.type("Tier 2 starts at", "10000")
    office.type("Tier 2 rate (%)", "8")
    office.click("Save tiers")

    since = checkpoint()
    go_to(office, "People")
    office.type("Their name", "Ann")
    office.type("Their email", "ann@example.com")
    office.click("Invite")
    tab = open_tab("/reset#{mailed_code("ann", since)}", browser: "private")
    tab.type("Password", "a-password")
    tab.click("Set password")
    tab.click("Sign in with it")
    sign_in_by_form(tab, "ann", "a-password")

    tab.click("Hand in a booking")
    fill_in(tab, "A1", "4000", "2025-01-10", "2025-02-20")
    tab.click("Hand in")
    tab.click("Hand in a booking")
    fill_in(tab, "A2", "7000", "2025-01-15", "{next_year}-06-01")
    tab.type("Trip", "Kyoto")
    tab.click("Hand in")

    go_to(office, "Review")
    office.click("Accept A1")
    office.click("Accept A2")
    wait(2s)
    expect tab.texts(css(".stats dt + dd"))[..2] == ["$320.00", "$560.00"]
    expect tab.texts(css(".risks :is(.badge, strong)")) == ["8% → 5%", "$680.00 at stake"]

    go_to(office, "Statements")
    expect office.texts(css(".due :is(a, strong)")) == ["Statement 1 for Ann", "$320.00"]
    office.click("Issue Ann's statement")
    office.click("Issue it")

    go_to(tab, "Bookings")
    tab.click(css("tbody a", showing: "Kyoto"))
    tab.click("Record a cancellation")
    expect tab.has_text(css("dialog"), "In all, $120.00 comes off the next statement.")
    tab.click("Cancel the booking")

    go_to(tab, "Statements")
    tab.click("Statement 2 for Ann")
    expect tab.texts(css(".stats dd")) == ["$200.00", "$320.00", "-$120.00"]
    expect brief_lines(tab) == ["The Lees A1", "Month repriced", "-$120.00"]
    expect section(tab).size == 3 and section(tab)[2].starts_with("The Lees A2 $7,000.00")
  })
}
