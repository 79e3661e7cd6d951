// Totals, tiers and statements can be read in any window from 320 pixels up. These are measured in
// Chromium.
import test_tabs { BoundingBox, BrowserTab, css }
import server/scenarios
import ../share/booking { Details, Label }
import ../share/money { Currency, Money, Percentage, Price }
import ../share/tiers { Plan, Tier, Tiers, max_tiers }
import ./account { signed_in }
import ./canceled_trips { heading, section }
import ./helpers {
  accepted, approve, ask, cancel, details, issue_next, manager_with_plan, month, open_statement,
  payable, set_currency, two_tier_plan,
}
import ./main { play }
import ./people { id_of, invited }
import ./plans
import ./sample_agency { SampleAgency, TwoSales, sample_agency, two_sales }

// Whether each match lies between the sides of a window this wide, with none of it cut off.
fn is_in_view(tab: BrowserTab, target: Str, width: Int) -> Bool {
  not tab.overflows_horizontally(target)
    and tab.bounding_boxes(target).all(box => box.x >= 0.0 and box.x + box.width <= F64(width))
}

fn are_apart(boxes: [BoundingBox]) -> Bool {
  for i, a in boxes {
    is_clear = boxes[..i].all(b => {
      b.x + b.width < a.x or a.x + a.width < b.x or b.y + b.height <= a.y or a.y + a.height <= b.y
    })

    if not is_clear { return false }
  }

  true
}

// Two lines are higher than these, in a screen's main totals and in its ordinary text.
const one_line = 44.0
const one_small_line = 28.0

fn expect_totals_fit(tab: BrowserTab, width: Int) {
  totals = css(".stats dt + dd")
  expect is_in_view(tab, totals, width)
  expect are_apart(tab.bounding_boxes(totals))
  expect tab.bounding_boxes(totals).all(box => box.height < one_line)
  expect not tab.overflows_horizontally(css("html"))
}

fn expect_ladder_fits(tab: BrowserTab, width: Int) {
  expect is_in_view(tab, css(".card:has(.ladder), .ladder, .bands, .bands li"), width)
  expect not tab.overflows_horizontally(css("html"))
}

test "totals in francs are whole and apart on a phone" with scenarios, test_tabs {
  set_time_limit(2m)
  play(() => {
    (mia, ann) = (manager_with_plan(two_tier_plan), invited("ann"))
    set_currency(mia, :chf)
    _ = accepted(ann, mia, details("A1", 1_500_000, departs: "2027-02-20"))
    smaller = accepted(ann, mia, details("A2", 20_000, departs: "2027-02-20"))
    expect issue_next(mia, ann) == 121_600
    cancel(ann, smaller)
    (statement, first) = (open_statement(ann, ann, 2), ann.open_tab("/"))
    expect statement.texts(css(".stats dt + dd"))
      == ["CHF 120,000.00", "CHF 121,600.00", "-CHF 1,600.00"]
    expect first.texts(css(".stats dt + dd"))
      == ["-CHF 1,600.00", "CHF 0.00", "CHF 121,600.00", "CHF 0.00"]
    for tab in [statement, first] {
      for width in [320, 390] {
        tab.resize(width, 800)
        expect_totals_fit(tab, width)
      }
    }

    office = mia.open_tab("/statements")
    office.click("Issue ann's statement")
    expect office.texts(css("dialog h2")) == ["Issue ann a statement for -\u{2060}CHF 1,600.00?"]
  })
}

test "all of eight tiers can be read on a phone" with scenarios, test_tabs {
  set_time_limit(2m)
  play(() => {
    steps = List.filled_by(8, i => Tier { from: Money(10_000) * i, rate: Percentage(5 + i) })
    plan = Plan { ..two_tier_plan, tiers: Tiers.of(steps) else panic("they don't rise") }
    (mia, ann) = (manager_with_plan(plan), invited("ann"))
    _ = accepted(ann, mia, details("A1", 75_000, "2027-03-01"))
    for tab in [ann.open_tab("/"), ann.open_tab("/months/{id_of(ann)}/2027-03")] {
      for width in [320, 390] {
        tab.resize(width, 800)
        expect tab.texts(css(".bands li")) == [
          "5% $0", "6% $10,000", "7% $20,000", "8% $30,000", "9% $40,000", "10% $50,000",
          "11% $60,000", "12% $70,000",
        ]
        expect tab.texts(css(".bands [aria-current]")) == ["12% $70,000"]
        expect_ladder_fits(tab, width)

        // The tiers are stacked, and her sale's bar ends halfway through the last.
        (bar, own) =
          (tab.bounding_box(css(".track span")), tab.bounding_box(css(".bands [aria-current]")))
        expect (bar.y + bar.height - own.y - own.height / 2.0).abs() < 1.0
      }
    }
  })
}

test "a warning's date stays on one line on a phone" with scenarios, test_tabs {
  set_time_limit(2m)
  play(() => {
    SampleAgency { ann, .. } = sample_agency()
    tab = ann.open_tab("/")
    date = css(".risks .date")
    expect tab.texts(date) == ["May 10, 2027"]
    in_wide_window = tab.bounding_box(date).height
    for width in [320, 340, 360, 390] {
      tab.resize(width, 800)
      expect tab.bounding_box(date).height == in_wide_window
      expect not tab.overflows_horizontally(css("html"))
    }
  })
}

const widths: List<Int> = [320, 390, 480, 640, 768, 800, 1_024, 1_280]

const largest: Money = 999_999_999.99

// Only the largest total earns anything, and it earns all of itself. So Ann has that much sold
// and waiting, has been paid it, and owes it back once one trip is canceled.
test "the largest totals are whole, apart and in view on every screen, in any currency"
    with scenarios, test_tabs {
  set_time_limit(5m)
  play(() => {
    tiers: Tiers = [Tier { from: 0, rate: 0 }, Tier { from: 999_999_999.99, rate: 100 }]
    (mia, ann) = (manager_with_plan(Plan { ..two_tier_plan, tiers }), invited("ann"))
    var paid = "", waiting = ""
    for i in 0..100 {
      value: Price = if i == 0 { 9_999_999.99 } else { 10_000_000 }
      paid = accepted(ann, mia, details("P{i}", value, departs: "2027-02-20"))
      waiting = accepted(ann, mia, details("W{i}", value, "2027-03-01"))
    }

    (adviser, tab) = (id_of(ann), ann.open_tab("/"))
    tab.resize(320, 800)
    for currency in Currency.all {
      set_currency(mia, currency)
      tab.reload()
      expect_totals_fit(tab, 320)
    }

    set_currency(mia, :chf)  // No sign is wider, and a statement fixes the currency.
    expect issue_next(mia, ann) == largest
    cancel(ann, paid)
    ask(ann, waiting, departs: "2027-07-01")
    office = mia.open_tab("/")
    for width in widths {
      office.resize(width, 800)
      expect_totals_fit(office, width)
    }

    addresses: List<Text> = [
      "/", "/months/{adviser}/2027-02", "/months/{adviser}/2027-03", "/statements/{adviser}/1",
      "/statements/{adviser}/2", "/bookings/{waiting}",
    ]

    for address in addresses {
      tab.visit(address)
      for width in widths {
        tab.resize(width, 800)
        expect_totals_fit(tab, width)
      }
    }

    // These screens have totals in their lists.
    for (address, totals) in [
      ("/advisers/{adviser}", css(".bars .number")),
      ("/statements", css(".due .number")),
      ("/review", css(".forecast .change > :not(.muted)")),
    ] {
      office.visit(address)
      for width in widths {
        office.resize(width, 800)
        expect is_in_view(office, totals, width) and not office.overflows_horizontally(css("html"))
        expect office.bounding_boxes(totals).all(box => box.height < one_small_line)
      }
    }
  })
}

test "the ladder fits its card with any number of tiers, and each is whole"
    with scenarios, test_tabs {
  set_time_limit(5m)
  (step, rate): (Money, Percentage) =
    each((10, 1), (10_000, 1), (100_000, 12.11), (142_857_142.85, 12.11))
  play(() => {
    (mia, ann) = (signed_in("mia"), invited("ann"))
    set_currency(mia, :chf)
    tab = ann.open_tab("/")
    for count in 1..=max_tiers {
      steps = List.filled_by(count, i => Tier { from: step * i, rate: rate * (i + 1) })
      starts = month("2026-{count.zero_pad(2)}")
      mia.send(Server.plans.add(Plan {
        starts,
        tiers: Tiers.of(steps) else panic("they don't rise"),
      }))

      tab.visit("/months/{id_of(ann)}/{starts}")
      for width in widths {
        tab.resize(width, 800)
        expect tab.count(css(".bands li")) == count
        expect_ladder_fits(tab, width)
      }
    }
  })
}

// ## Statements

// The rows are cards up to a window of 1,079 pixels, so the table is at its narrowest at 1,080.
test "the widest amounts and canceled trips are in view in any window, and on paper"
    with scenarios, test_tabs {
  set_time_limit(2m)
  play(() => {
    tiers: List<Tier> = [Tier { from: 0, rate: 44.44 }, Tier { from: 20_000_001, rate: 99.99 }]
    (mia, ann) = (manager_with_plan(Plan { ..two_tier_plan, tiers }), invited("ann"))
    set_currency(mia, :chf)
    traveler = Label.of("W".repeat(80)) else panic("too long")
    ids = List.filled_by(3, i => accepted(ann, mia, Details {
      ..details("W".repeat(29) + "{i}", 10_000_000, departs: "2027-02-20"),
      traveler,
    }))

    _ = issue_next(mia, ann)
    ask(ann, ids[1], departs: "2027-04-15")
    approve(mia, ids[1])
    cancel(ann, ids[2])
    tab = open_statement(ann, ann, 2)
    expect tab.count(css(".lines tbody td:last-child")) == 3
    for (width, is_printing) in [
      (320, false), (390, false), (760, false), (800, false), (1_024, false), (1_079, false),
      (1_080, false), (1_220, false), (1_280, false), (1_920, false), (640, true), (720, true),
    ] {
      tab.set_printing(is_printing)
      tab.resize(width, 1_000)
      expect is_in_view(tab, css(".lines :is(table, tbody td:last-child, strong)"), width)
      expect is_in_view(tab, css(".canceled-trips :is(table, td, small)"), width)
      expect tab.bounding_box(css(".lines table")).width <= tab.bounding_box(css(".lines")).width
    }
  })
}

test "two repriced months are listed oldest first, and can be read in any window and on paper"
    with scenarios, test_tabs {
  set_time_limit(2m)
  play(() => {
    TwoSales { mia, ann, a2, .. } = two_sales()
    _ = accepted(ann, mia, details("C1", 3_000, "2027-01-05", "2027-02-20"))
    c2 = accepted(ann, mia, details("C2", 8_000, "2027-01-10", "2027-04-15"))
    expect issue_next(mia, ann) == 560
    for id in [a2, c2] { cancel(ann, id) }
    expect payable(ann) == -210
    tab = open_statement(ann, ann, 2)
    for (width, is_printing) in [
      (390, false), (800, false), (1_024, false), (1_280, false), (720, true),
    ] {
      tab.set_printing(is_printing)
      tab.resize(width, 1_000)
      expect tab.texts(css(".lines strong")) == ["-$90.00", "-$120.00"]
      expect section(tab) == [
        heading, "January 2027", "The Lees C2 $8,000.00 Mar 1, 2027",
        "February 2027", "The Lees A2 $7,000.00 Mar 1, 2027",
      ]
      expect is_in_view(tab, css("html, .lines strong, .canceled-trips :is(h2, h3, td)"), width)
    }
  })
}
