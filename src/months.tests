import test_tabs { BrowserTab, css }
import server/scenarios { wait }
import ./helpers { cancel, table_rows }
import ./main { play }
import ./people { id_of }
import ./sample_agency { SampleAgency, sample_agency }

// Gives the kind of each of the ladder's bars, and its share of the width in whole percent.
fn bars(tab: BrowserTab) -> List<Text> {
  whole = tab.bounding_box(css(".track")).width
  boxes = tab.bounding_boxes(css(".track span"))
  List.filled_by(boxes.size, i => {
    kind = tab.attribute(css(".track span:nth-child({i + 1})"), "class") else ""
    "{kind} {(100.0 * boxes[i].width / whole).to_fixed(0)}"
  })
}

test "a month shows its tier and what would drop it, and is repriced by a cancellation"
    with scenarios, test_tabs {
  set_time_limit(2m)  // Measuring the bars takes Chromium, which is slow to start.
  play(() => {
    SampleAgency { ann, ids, .. } = sample_agency()
    tab = ann.open_tab("/months/{id_of(ann)}/2027-01")
    expect tab.texts(css(".stats dd")) == ["$21,800.00", "10%", "$1,200.00", "$980.00"]
    expect bars(tab) == ["departed 40", "at-risk 30", "waiting 3"]
    expect tab.texts(css(".bands [aria-current]")) == ["10% $20,000"]
    expect tab.is_visible("This is the top tier.")
    tab.hover(css(".track .at-risk"))
    wait(1s)
    expect tab.is_visible("$9,000.00, The Lees")
    expect tab.texts(css(".risks li")) == [
      "10% → 8% The Lees $1,156.00 at stake $9,000.00 · departs May 10, 2027 $256.00 of it on other trips",
    ]
    expect table_rows(tab) == [
      "The Lees Lisbon | Jan 5, 2027 | Feb 1, 2027 | Departed | $12,000.00 | $1,200.00",
      "The Lees Lisbon | Jan 20, 2027 | May 10, 2027 | Waiting | $9,000.00 | $900.00",
      "The Lees Lisbon | Jan 31, 2027 | Mar 1, 2027 | Waiting | $800.00 | $80.00",
    ]

    cancel(ann, ids["J2"])
    wait(2s)
    expect tab.texts(css(".stats dd"))
      == ["$12,800.00", "Not counting $9,000.00 canceled", "8%", "$960.00", "$64.00"]
    expect tab.is_visible("$7,200.00 short of 10%.") and tab.count(css(".risks li")) == 0
  })
}

test "only accepted bookings count, and only the adviser and managers see the month"
    with scenarios, test_tabs {
  set_time_limit(2m)  // Measuring the bars takes Chromium, which is slow to start.
  play(() => {
    SampleAgency { mia, ann, bo, .. } = sample_agency()
    address = "/months/{id_of(ann)}/2027-02"
    tab = mia.open_tab("/months/{id_of(ann)}/2027-01")
    tab.click("Next month")
    expect tab.address() == address
    expect tab.texts(css(".stats dd"))
      == ["$3,000.00", "Not counting $8,000.00 canceled", "5%", "$150.00", "$0.00"]
    expect bars(tab) == ["departed 10", "in-review 25"]
    expect tab.is_visible("$7,000.00 short of 8%. The $7,500.00 in review would take it to 8%.")
    tab.visit("/months/{id_of(ann)}/2026-12")
    expect tab.texts(css(".stats dd")) == ["$0.00", "No tiers", "$0.00", "$0.00"]
    expect bo.open_tab("/months/{id_of(ann)}/2027-02")
      .is_visible("There's nothing of yours at this address.")
  })
}
