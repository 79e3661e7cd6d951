import tasks
import test_tabs { css }
import server/scenarios { TestClient, kill, move_clock, start, wait }
import ../share/booking { Status }
import ../share/money { Rate }
import ../share/tiers { Tier }
import ./account { signed_in }
import ./helpers {
  accepted, cancel, correct, details, handed_in, issue_next, manager_with_plan, month, next_due,
  payable, seen, set_currency, set_zone, two_tier_plan, usual_plan,
}
import ./bookings
import ./main { play }
import ./people { id_of, invited }
import ./review
import ./sample_agency { TwoSales, two_sales }
import ./statements

test "a manager sets tiers, which an adviser can read but not change" with scenarios, test_tabs {
  play(() => {
    (ann, office) = (invited("ann"), signed_in("mia").open_tab("/plan"))
    office.click("New tiers")
    office.click("Add a tier")
    office.type("Tier 4 starts at", "60000")
    office.type("Tier 4 rate (%)", "8")
    office.click("Save tiers")
    expect office.has_text(css("dialog"), "a higher rate than the one before")
    office.type("Tier 4 rate (%)", "10.25")
    office.click("Save tiers")

    tab = ann.open_tab("/plan")
    expect tab.texts(css(".plan h2")) == ["From March 2027"]
    expect tab.texts(css(".plan li"))
      == ["5% from $0", "7% from $20,000", "9% from $40,000", "10.25% from $60,000"]
    expect tab.count(css("main button")) == 0

    office.click("Change the tiers from March 2027")
    office.click("Remove the top tier")
    office.type("Tier 1 rate (%)", "4.5")
    office.click("Save tiers")
    wait(2s)  // Someone else's change takes a moment to reach an open page.
    expect tab.texts(css(".plan li")) == ["4.5% from $0", "7% from $20,000", "9% from $40,000"]

    plan = copy ann.send(Server.plans.list())[0].plan
    expect ann.send(Server.plans.add(usual_plan)) fails e and e.kind is :forbidden
    expect ann.send(Server.plans.remove(Seen.of(plan))) fails e and e.kind is :forbidden
    expect ann.send(Server.plans.update(plan.starts, Edit.of(plan.tiers, usual_plan.tiers))) fails e
      and e.kind is :forbidden
  })
}

test "a plan lasts until the next, and can be removed only before it begins"
    with scenarios, test_tabs {
  play(() => {
    mia = signed_in("mia")
    current = Plan { starts: month("2027-03"), tiers: [Tier { from: 0, rate: 6 }] }
    mia.send(Server.plans.add(usual_plan))
    mia.send(Server.plans.add(current))
    expect mia.send(Server.plans.add(current)) fails e
      and e.message.starts_with("Other tiers start")

    tab = mia.open_tab("/plan")
    tab.click("New tiers")
    tab.click("Save tiers")
    expect tab.texts(css(".plan h2"))
      == ["From April 2027", "March 2027", "January 2027 to February 2027"]
    expect tab.texts(css(".plan:has(.badge.success) h2")) == ["March 2027"]

    expect not tab.is_visible("Remove the tiers from March 2027")
    expect mia.send(Server.plans.remove(Seen.of(current))) fails e and e.message.contains("begun")
    tab.click("Remove the tiers from April 2027")
    tab.click(css("dialog button", text: "Remove"))
    expect tab.texts(css(".plan h2")) == ["From March 2027", "January 2027 to February 2027"]
  })
}

test "once a month has ended with sales and is on a statement, no change to the plan reprices it"
    with scenarios, test_tabs {
  play(() => {
    (mia, ann) = (manager_with_plan(), invited("ann"))
    flat: Tiers = [Tier { from: 0, rate: 1 }]
    _ = accepted(ann, mia, details("A1", sold: "2027-02-28", departs: "2027-02-28"))
    _ = accepted(ann, mia, details("A2", sold: "2027-03-01"))
    _ = issue_next(mia, ann)
    expect not mia.open_tab("/plan").is_visible("Change the tiers from January 2027")
    expect mia.send(Server.plans.update(month("2027-01"), Edit.of(usual_plan.tiers, flat))) fails e
      and e.message.starts_with("That would reprice a month that has ended.")
    expect mia.send(Server.plans.add(Plan { starts: month("2027-02"), tiers: flat })) fails e
      and e.message.starts_with("That would reprice a month that has ended.")

    // Neither of these reaches February.
    mia.send(Server.plans.add(Plan { starts: month("2026-06"), tiers: flat }))
    mia.send(Server.plans.add(Plan { starts: month("2027-03"), tiers: flat }))
    expect mia.send(Server.plans.list()).map(it => it.prices_closed_month) == [false, true, false]
    move_clock(31 * 24h)
    listed = signed_in("mia").send(Server.plans.list())
    expect listed.map(it => it.prices_closed_month) == [true, true, false]
    expect listed.map(it => it.is_fixed) == [false, true, false]
  })
}

test "an ended month keeps its tiers even if its only sale is returned, or moved out of it"
    with scenarios {
  (is_moved, is_stated) = (each(false, true), each(false, true))
  play(() => {
    (mia, ann) = (manager_with_plan(), invited("ann"))
    sale = details("A1", sold: "2027-02-28", departs: "2027-02-28")
    id = accepted(ann, mia, sale)
    if is_stated { _ = issue_next(mia, ann) }
    if is_moved {
      correct(mia, id, details("A1", sold: "2027-03-01"))
    } else {
      mia.send(Server.review.send_back(seen(mia, id), "Check the price."))
    }

    expect mia.send(Server.plans.add(flat_plan("2027-02", 1))) fails e
      and e.message.starts_with(ended)
    if is_stated {
      expect set_first_rate(mia, usual_plan.starts, 1) fails e and e.message.starts_with(ended)
    } else {
      set_first_rate(mia, usual_plan.starts, 1)
    }
  })
}

test "a sale that's returned before its month ends doesn't close it" with scenarios {
  play(() => {
    (mia, ann) = (manager_with_plan(), invited("ann"))
    id = accepted(ann, mia, details("A1", sold: "2027-03-01"))
    mia.send(Server.review.send_back(seen(mia, id), "Check the price."))
    move_clock(31 * 24h)
    expect signed_in("mia").send(Server.plans.list()).map(it => it.prices_closed_month) == [false]
  })
}

// It's still February in Honolulu until 10:00 UTC.
test "a change of time zone doesn't reopen a month that has ended with sales" with scenarios {
  play(() => {
    (mia, ann) = (manager_with_plan(), invited("ann"))
    set_zone(mia, "Pacific/Honolulu")
    set_zone(mia, "UTC")
    _ = accepted(ann, mia, details("A1", sold: "2027-02-28"))
    expect set_zone(mia, "Pacific/Honolulu") fails e
      and e.message.starts_with("It's still last month")
    wait(1h)
    set_zone(mia, "Pacific/Honolulu")
  })
}

test "tiers aren't removed from under an accepted booking when the clock is set back"
    with scenarios {
  play(() => {
    (mia, ann) = (signed_in("mia"), invited("ann"))
    plan = Plan { ..usual_plan, starts: month("2027-03") }
    mia.send(Server.plans.add(plan))
    _ = accepted(ann, mia, details("A1", sold: "2027-03-01"))
    move_clock(-10h)
    expect mia.send(Server.plans.remove(Seen.of(plan))) fails e and e.message.contains("begun")
  })
}

// ## Changing tiers that price a closed month

// Changes just the lowest rate of the tiers that start in this month.
fn set_first_rate(manager: TestClient, starts: YearMonth, rate: Rate) {
  listed = manager.send(Server.plans.list())
  saved = listed.first_where(it => it.plan.starts == starts)?.plan.tiers else panic("no such tiers")
  tiers = Tiers.of([Tier { from: 0, rate }] + saved[1..]) else panic("that rate is too high")
  _ = manager.send(Server.plans.update(starts, Edit.of(saved, tiers)))
}

fn flat_plan(starts: Str, rate: Rate) -> Plan {
  Plan { starts: month(starts), tiers: [Tier { from: 0, rate }] }
}

const ended = "That would reprice a month that has ended."
const warning = "Months that have ended will be repriced."

test "a slip in the tiers can be mended until a statement has used them" with scenarios, test_tabs {
  play(() => {
    starts = month("2027-02")
    slip = Plan { starts, tiers: [Tier { from: 0, rate: 50 }, Tier { from: 10_000, rate: 60 }] }
    (mia, ann) = (manager_with_plan(slip), invited("ann"))
    office = mia.open_tab("/plan")
    office.click("Change the tiers from February 2027")
    expect not office.has_text(css("dialog"), warning)
    office.click("Cancel")

    id = accepted(ann, mia, details("A1", 4_000, departs: "2027-02-20"))
    expect payable(ann) == 2_000
    wait(2s)
    office.click("Change the tiers from February 2027")
    expect office.has_text(css("dialog"), warning)
    office.type("Tier 1 rate (%)", "5")
    office.type("Tier 2 rate (%)", "6")
    office.click("Save tiers")
    expect payable(ann) == 200
    expect issue_next(mia, ann) == 200

    expect set_first_rate(mia, starts, 4) fails e and e.message.starts_with(ended)
    mia.send(Server.review.send_back(seen(mia, id), "Check the price."))
    expect set_first_rate(mia, starts, 4) fails e and e.message.starts_with(ended)
    kill()
    start([])
    expect set_first_rate(mia, starts, 4) fails e and e.message.starts_with(ended)
    expect not mia.open_tab("/plan").is_visible("Change the tiers from February 2027")
    expect not ann.open_tab("/plan").has_text(css("main"), "Fixed")
  })
}

test "before any statement, a threshold and the currency can be changed under an ended month"
    with scenarios, test_tabs {
  play(() => {
    TwoSales { mia, ann, .. } = two_sales()
    office = mia.open_tab("/plan")
    office.click("Change the tiers from December 2026")
    expect office.has_text(css("dialog"), warning)
    office.type("Tier 2 starts at", "11,000.01")
    office.click("Save tiers")
    expect office.texts(css(".plan li")) == ["5% from $0", "8% from $11,000.01"]
    expect ann.open_tab("/months/{id_of(ann)}/2027-02").is_visible("$0.01 short of 8%.")
    expect ann.open_tab("/").texts(css(".stats dt + dd"))[..2] == ["$200.00", "$350.00"]
    set_currency(mia, :eur)
    expect ann.open_tab("/").texts(css(".stats dt + dd"))[..2] == ["€200.00", "€350.00"]
  })
}

test "a statement for this month also fixes tiers that price a closed one" with scenarios {
  play(() => {
    (mia, ann, bo) = (manager_with_plan(two_tier_plan), invited("ann"), invited("bo"))
    _ = accepted(ann, mia, details("A1", 4_000, departs: "2027-02-20"))
    expect mia.send(Server.plans.add(flat_plan("2027-02", 6))) fails e
      and e.message.starts_with(ended)
    set_first_rate(mia, two_tier_plan.starts, 6)
    expect payable(ann) == 240

    _ = accepted(bo, mia, details("B1", 1_000, "2027-03-01", "2027-03-01"))
    move_clock(24h)
    expect issue_next(mia, bo) == 60
    expect set_first_rate(mia, two_tier_plan.starts, 7) fails e and e.message.starts_with(ended)
    mia.send(Server.plans.add(flat_plan("2027-03", 7)))

    // Bo's line now belongs to the new tiers, which aren't fixed while their only month lasts.
    set_first_rate(mia, two_tier_plan.starts, 4)
    set_first_rate(mia, month("2027-03"), 9)
    expect (payable(ann), payable(bo)) == (160, 30)
  })
}

test "tiers go by the sale date on a statement's line, and not where the sale is now"
    with scenarios {
  play(() => {
    (mia, ann) = (manager_with_plan(two_tier_plan), invited("ann"))
    mia.send(Server.plans.add(flat_plan("2027-02", 5)))
    sale = details("A1", 4_000, "2027-02-01", "2027-02-20")
    id = accepted(ann, mia, sale)
    expect issue_next(mia, ann) == 200
    moved = details("A1", 4_000, "2027-01-31", "2027-02-20")
    correct(mia, id, moved)

    expect set_first_rate(mia, month("2027-02"), 6) fails e and e.message.starts_with(ended)
    set_first_rate(mia, two_tier_plan.starts, 6)
    expect issue_next(mia, ann) == 40
    expect set_first_rate(mia, two_tier_plan.starts, 7) fails e and e.message.starts_with(ended)
  })
}

test "if one manager mends tiers as another issues a statement on them, just one succeeds"
    with scenarios {
  is_mend_first = each(false, true)
  play(() => {
    (mia, max, ann) = (manager_with_plan(two_tier_plan), invited("max", :manager), invited("ann"))
    _ = accepted(ann, mia, details("A1", 4_000, departs: "2027-02-20"))
    change = Edit.of(two_tier_plan.tiers, flat_plan("2026-12", 6).tiers)
    issuing = Server.statements.issue(next_due(ann))
    replies = tasks.map([is_mend_first, not is_mend_first], is_mend => if is_mend {
      mia.post_call(Server.plans.update(two_tier_plan.starts, change))
    } else {
      max.post_call(issuing)
    })

    expect replies.count(reply => reply.status() < 300) == 1
    is_issued = ann.send(Server.statements.list()).issued.size == 1
    expect payable(ann) == if is_issued { 0 } else { 240 }
  })
}

// ## A manager's own bookings

const another_manager = "Another manager has to"

test "an adviser who is made a manager can't set her own rate" with scenarios, test_tabs {
  play(() => {
    (mia, ann) = (manager_with_plan(two_tier_plan), invited("ann"))
    _ = accepted(ann, mia, details("A1", 4_000, "2027-03-01", "2027-03-01"))
    move_clock(24h)
    _ = mia.send(Server.people.set_role(id_of(ann), :manager))
    expect set_first_rate(ann, two_tier_plan.starts, 7) fails e
      and e.message.starts_with(another_manager)

    tab = ann.open_tab("/plan")
    expect tab.has_text(css(".plan"), another_manager)
    expect not tab.is_visible("Change the tiers from December 2026")
    tab.click("New tiers")
    tab.type("First month", "2027-03")
    tab.click("Save tiers")
    expect tab.has_text(css("dialog"), another_manager)
    expect payable(ann) == 200

    tab.type("First month", "2027-04")
    tab.click("Save tiers")
    expect tab.is_visible("Change the tiers from April 2027")
    mia.send(Server.plans.add(flat_plan("2027-03", 6)))
    expect payable(ann) == 240

    // These tiers no longer reach her month.
    set_first_rate(ann, two_tier_plan.starts, 7)
    expect payable(ann) == 240
  })
}

test "any booking of a manager's own stops her setting its tiers, unless it's withdrawn"
    with scenarios {
  (status, sold) = (each(Status.all), each("2027-02-10", "2027-03-01"))
  play(() => {
    (mia, ann) = (manager_with_plan(two_tier_plan), invited("ann"))
    id = handed_in(ann, details("A1", 4_000, sold))
    if status is :accepted | :canceled { mia.send(Server.review.accept(seen(mia, id))) }
    if status is :canceled { cancel(ann, id) }
    if status is :returned { mia.send(Server.review.send_back(seen(mia, id), "Why?")) }
    if status is :withdrawn { ann.send(Server.bookings.withdraw(seen(ann, id), "")) }
    _ = mia.send(Server.people.set_role(id_of(ann), :manager))

    adding = Server.plans.add(flat_plan("2027-03", 100))
    if status is :withdrawn {
      set_first_rate(ann, two_tier_plan.starts, 7)
    } else {
      expect set_first_rate(ann, two_tier_plan.starts, 7) fails e
        and e.message.starts_with(another_manager)
    }

    if status is :withdrawn or sold == "2027-02-10" {
      ann.send(adding)
    } else {
      expect ann.send(adding) fails e and e.message.starts_with(another_manager)
    }
  })
}

// It's still February in Honolulu, so March's tiers look as if they hadn't begun.
test "a manager can't remove the tiers over her own booking, to fall back on better ones"
    with scenarios {
  play(() => {
    march = flat_plan("2027-03", 5)
    (mia, ann) = (manager_with_plan(march), invited("ann"))
    _ = accepted(ann, mia, details("A1", 4_000, "2027-03-01"))
    _ = mia.send(Server.people.set_role(id_of(ann), :manager))
    ann.send(Server.plans.add(flat_plan("2027-02", 100)))
    set_zone(ann, "Pacific/Honolulu")
    expect ann.send(Server.plans.remove(Seen.of(march))) fails e
      and e.message.starts_with(another_manager)
  })
}
