// What an adviser types can change the direction of the rest of its paragraph, whether it's an
// invisible mark or just a name in Hebrew. So no reference, amount, date or arrow may follow it
// there.
import calls
import test_tabs { BrowserTab, css }
import server/scenarios
import ../share/booking { Details, Label, Request }
import ./helpers {
  accepted, cancel, correct, details, handed_in, issue_next, manager_with_plan, request_edit,
}
import ./main { play }
import ./people { id_of, invited }
import ./requests

const reversing_mark = "\u{202e}"

fn marked(booking: Details) -> Details {
  Details { ..booking, traveler: "Lee\u{202e}", trip: "Lisbon\u{202e}" }
}

test "no figure or arrow on a manager's screens follows what an adviser has typed"
    with scenarios, test_tabs {
  set_time_limit(2m)  // A statement's layout takes Chromium, which is slow to start.
  play(() => {
    (mia, ann) = (manager_with_plan(), invited("ann"))
    id = accepted(ann, mia, marked(details("A1", 6_000, departs: "2027-02-20")))
    _ = accepted(ann, mia, marked(details("A2", 6_000)))
    canceled = accepted(ann, mia, marked(details("A4", 9_000)))
    _ = issue_next(mia, ann)
    cancel(ann, canceled)
    _ = handed_in(ann, marked(details("A3")))
    request = marked(details("A1", 5_000)).as_request("Fewer\u{202e}")
    renamed = Request { ..request, traveler: "Li\u{202e}", trip: "Porto\u{202e}" }
    _ = ann.send(Server.requests.ask(id, request_edit(ann, id, renamed)))
    adviser = id_of(ann)
    addresses: List<Text> = [
      "/review", "/bookings", "/bookings/{id}", "/advisers/{adviser}",
      "/months/{adviser}/2027-02", "/statements/{adviser}/1", "/statements/{adviser}/2",
    ]

    var reversed = List<Text>()
    for address in addresses {
      tab = mia.open_tab(address)
      expect tab.has_text(css("main"), reversing_mark)
      var texts = tab.texts(css("main :is(p, h1, h2, :not(:has(*)))"))
      tip = css(".track span[data-tip]:first-child")
      if tab.count(tip) > 0 { texts.push(tab.attribute(tip, "data-tip") else "") }
      rests = texts.filter_map(text => text.cut_text(reversing_mark).1.map(rest => Text(rest)))
      reversed += rests.filter(rest => rest.bytes.any(byte => byte.is_digit()))

      // A `.change` lays out each of its parts by itself, which the tests below measure.
      for text in tab.texts(css("main :is(p:not(.change), h1, h2, :not(:has(*)))")) {
        if text.cut_text(reversing_mark).1 is some(rest) and rest.contains("→") {
          reversed.push(text)
        }
      }
    }

    expect reversed == []
  })
}

// ## Changes

// `change` is a selector for what shows one change. Its old text has to be before its arrow, on
// that line or above it, and its new text just after.
fn expect_points(tab: BrowserTab, change: Str, from: Str, to: Str) {
  part = "{change} :not(:has(*))"
  (tail, head) = (tab.bounding_box(css(part, text: from)), tab.bounding_box(css(part, text: to)))
  arrow = tab.bounding_box(css(part, text: "→"))
  expect tail.x + tail.width <= arrow.x or tail.y + tail.height <= arrow.y
  expect arrow.x + arrow.width <= head.x
    and arrow.y < head.y + head.height
    and head.y < arrow.y + arrow.height
}

// The manager corrects a booking's traveler and trip, and its adviser asks to change them back.
fn expect_drawn_forward(travelers: (Label, Label), trips: (Label, Label)) {
  (mia, ann) = (manager_with_plan(), invited("ann"))
  first = Details { ..details("A2", 7_000), traveler: travelers.0, trip: trips.0 }
  id = accepted(ann, mia, first)
  correct(mia, id, Details { ..first, traveler: travelers.1, trip: trips.1 })

  _ = ann.send(Server.requests.ask(id, request_edit(ann, id, first.as_request("It was right"))))
  (tab, office) = (ann.open_tab("/bookings/{id}"), mia.open_tab("/review"))
  for width in [320, 1_280] {
    tab.resize(width, 800)
    office.resize(width, 800)
    for i, (was, now) in [travelers, trips] {
      expect_points(tab, ".timeline li:nth-child(2) p:nth-of-type({i + 2})", was, now)
      expect_points(tab, ".timeline li:nth-child(1) p:nth-of-type({i + 2})", now, was)
      expect_points(tab, ".asked li:nth-child({i + 1})", now, was)
      expect_points(office, ".asked li:nth-child({i + 1})", now, was)
    }

    expect not tab.overflows_horizontally(css("html"))
  }
}

test "a change in Hebrew or Arabic points from the old text to the new" with scenarios, test_tabs {
  set_time_limit(2m)
  play(() => expect_drawn_forward(("דוד כהן", "שרה לוי"), ("القاهرة", "دبي")))
}

test "a change points from the old text to the new, whatever is typed" with scenarios, test_tabs {
  set_time_limit(2m)
  long = Label.of("שלום ".repeat(15) + "עולם") else panic("too long")
  (one, other): (Label, Label) = each(
    ("Lee", "دبي"),
    ("דוד 2", "3 שרה"),
    ("Lee\u{2069}\u{202e}", "\u{2067}Li"),  // These marks would get out of a <bdi>.
    (long, "דבי"),
  )

  play(() => expect_drawn_forward((one, other), (other, one)))
}
