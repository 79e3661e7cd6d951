// Totals and tiers can be read in any window from 320 pixels up. These are measured in Chromium.
import test_tabs { BoundingBox, BrowserTab, css }
import server/scenarios
import ../share/money { Money }
import ../share/tiers { Plan, Tier, Tiers }
import ./bookings
import ./helpers {
  accepted, details, is_in_view, issue_next, manager_with_plan, older_plan, seen, set_currency,
}
import ./main { play }
import ./people { id_of, invited }

fn are_apart(boxes: [BoundingBox]) -> Bool {
  for i, a in boxes {
    is_clear = boxes[..i].all(b => {
      b.x + b.width < a.x or a.x + a.width < b.x or b.y + b.height <= a.y or a.y + a.height <= b.y
    })

    if not is_clear { return false }
  }

  true
}

// Two lines of a total are at least 48 pixels high.
const one_line = 44.0

fn expect_totals_fit(tab: BrowserTab, width: Int) {
  totals = css(".stats dt + dd")
  expect is_in_view(tab, totals, width)
  expect are_apart(tab.bounding_boxes(totals))
  expect tab.bounding_boxes(totals).all(box => box.height < one_line)
  expect not tab.overflows_horizontally(css("html"))
}

fn expect_ladder_fits(tab: BrowserTab, width: Int) {
  expect is_in_view(tab, css(".card:has(.ladder), .ladder, .bands, .bands li"), width)
  expect not tab.overflows_horizontally(css("html"))
}

test "totals in francs are whole and apart on a phone" with scenarios, test_tabs {
  set_time_limit(2m)
  play(() => {
    (mia, ann) = (manager_with_plan(older_plan), invited("ann"))
    set_currency(mia, :chf)
    _ = accepted(ann, mia, details("A1", 1_500_000, departs: "2027-02-20"))
    smaller = accepted(ann, mia, details("A2", 20_000, departs: "2027-02-20"))
    expect issue_next(mia, ann) == 121_600
    ann.send(Server.bookings.cancel(seen(ann, smaller), ""))
    (statement, first) = (ann.open_tab("/statements/{id_of(ann)}/2"), ann.open_tab("/"))
    expect statement.texts(css(".stats dt + dd"))
      == ["CHF 120,000.00", "CHF 121,600.00", "-CHF 1,600.00"]
    expect first.texts(css(".stats dt + dd"))
      == ["-CHF 1,600.00", "CHF 0.00", "CHF 121,600.00", "CHF 0.00"]
    for tab in [statement, first] {
      for width in [320, 390] {
        tab.resize(width, 800)
        expect_totals_fit(tab, width)
      }
    }
  })
}

test "all of eight tiers can be read on a phone" with scenarios, test_tabs {
  set_time_limit(2m)
  play(() => {
    steps = List.filled_by(8, i => Tier { from: Money(10_000) * i, rate: money.Percentage(5 + i) })
    plan = Plan { ..older_plan, tiers: Tiers.of(steps) else panic("they don't rise") }
    (mia, ann) = (manager_with_plan(plan), invited("ann"))
    _ = accepted(ann, mia, details("A1", 75_000, "2027-03-01"))
    for tab in [ann.open_tab("/"), ann.open_tab("/months/{id_of(ann)}/2027-03")] {
      for width in [320, 390] {
        tab.resize(width, 800)
        expect tab.texts(css(".bands li")) == [
          "5% $0", "6% $10,000", "7% $20,000", "8% $30,000", "9% $40,000", "10% $50,000",
          "11% $60,000", "12% $70,000",
        ]
        expect tab.texts(css(".bands [aria-current]")) == ["12% $70,000"]
        expect_ladder_fits(tab, width)
      }
    }
  })
}
