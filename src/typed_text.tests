// What an adviser types can change the direction of the rest of its paragraph, whether it's an
// invisible mark or just a name in Hebrew. So no reference, amount or date may follow it there.
import test_tabs { css }
import server/scenarios
import ../share/booking { Details, Request }
import ./bookings
import ./helpers { accepted, details, handed_in, issue_next, manager_with_plan, request_edit, seen }
import ./main { play }
import ./people { id_of, invited }
import ./requests

const reversing_mark = "\u{202e}"

fn marked(booking: Details) -> Details {
  Details { ..booking, traveler: "Lee\u{202e}", trip: "Lisbon\u{202e}" }
}

test "no figure on a manager's screens follows what an adviser has typed"
    with scenarios, test_tabs {
  set_time_limit(2m)  // A statement's layout takes Chromium, which is slow to start.
  play(() => {
    (mia, ann) = (manager_with_plan(), invited("ann"))
    id = accepted(ann, mia, marked(details("A1", 6_000, departs: "2027-02-20")))
    _ = accepted(ann, mia, marked(details("A2", 6_000)))
    canceled = accepted(ann, mia, marked(details("A4", 9_000)))
    _ = issue_next(mia, ann)
    ann.send(Server.bookings.cancel(seen(ann, canceled), ""))
    _ = handed_in(ann, marked(details("A3")))
    request = marked(details("A1", 5_000)).as_request("Fewer\u{202e}")
    renamed = Request { ..request, traveler: "Li\u{202e}", trip: "Porto\u{202e}" }
    _ = ann.send(Server.requests.ask(id, request_edit(ann, id, renamed)))
    adviser = id_of(ann)
    addresses: List<Text> = [
      "/review", "/bookings", "/bookings/{id}", "/advisers/{adviser}",
      "/months/{adviser}/2027-02", "/statements/{adviser}/1", "/statements/{adviser}/2",
    ]

    var reversed = List<Text>()
    for address in addresses {
      tab = mia.open_tab(address)
      expect tab.has_text(css("main"), reversing_mark)
      var texts = tab.texts(css("main :is(p, h1, h2, :not(:has(*)))"))
      tip = css(".track span[data-tip]:first-child")
      if tab.count(tip) > 0 { texts.push(tab.attribute(tip, "data-tip") else "") }
      rests = texts.filter_map(text => text.cut_text(reversing_mark).1.map(rest => Text(rest)))
      reversed += rests.filter(rest => rest.bytes.any(byte => byte.is_digit()))
    }

    expect reversed == []
  })
}
