import tasks
import test_tabs { BrowserTab, css }
import server/scenarios { anonymous, kill, start }
import ./helpers { details }
import ./main { play }
import ./people { invited }

test "a reference is claimed once, however it's spelled" with scenarios {
  play(() => {
    (ann, bo) = (invited("ann"), invited("bo"))
    _ = ann.send(Server.bookings.hand_in(details("TX-100")))
    for spelling in ["TX-100", "tx100", " T.X 1/0/0 "] {
      again = Server.bookings.hand_in(details(spelling))
      expect ann.send(again) fails e and e.message == "You've already handed in that reference."
      expect bo.send(again) fails e and e.message.starts_with("Another adviser has claimed")
    }

    _ = bo.send(Server.bookings.hand_in(details("TX-1000")))
    expect anonymous().send(Server.bookings.hand_in(details("B"))) fails e and e.kind is :signed_out
  })
}

test "of advisers who claim a reference at the same moment, just one gets it" with scenarios {
  play(() => {
    advisers = [invited("ann"), invited("bo"), invited("cy")]
    claiming = Server.bookings.hand_in(details("TX-100"))
    statuses = tasks.map(advisers, adviser => adviser.post_call(claiming).status())
    expect statuses.sorted() == [200, 400, 400]
    expect advisers.sum(adviser => adviser.send(Server.bookings.mine()).size) == 1
  })
}

test "a booking is handed in once, even if it's sent again after a crash" with scenarios {
  play(() => {
    ann = invited("ann")
    same_call = ann.with_header("idempotency-key", "k1")
    id = same_call.send(Server.bookings.hand_in(details("A1")))
    kill()
    start([])
    expect same_call.send(Server.bookings.hand_in(details("A1"))) == id
    expect ann.send(Server.bookings.mine()).size == 1
  })
}

// ## Through the page

fn fill_in(tab: BrowserTab, reference: Str, value: Str, sold: Str, departs: Str) {
  tab.type("Booking reference", reference)
  tab.type("Traveler", "The Lees")
  tab.type("Trip", "Lisbon")
  tab.type("Value", value)
  tab.type("Sale date", sold)
  tab.type("Departure date", departs)
}

test "the form explains each mistake, and then hands the booking in" with scenarios, test_tabs {
  play(() => {
    tab = invited("ann").open_tab("/")
    fill_in(tab, "A1", "0", "2027-02-10", "2027-06-01")
    tab.click("Hand in")
    expect tab.is_visible("Enter a value from 0.01 to 10,000,000.")
    fill_in(tab, "A1", "1,250.50", "2027-02-10", "2027-02-09")
    tab.click("Hand in")
    expect tab.has_text(css("form"), "A trip can't depart before it's sold.")
    tab.type("Departure date", "2027-02-10")
    tab.click("Hand in")
    expect tab.texts(css("main li")) == ["A1: 1250.50"]
  })
}
