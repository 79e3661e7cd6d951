import server/scenarios { TestClient, kill, start }
import ../share/booking { Action }
import ../share/money { Money }
import ./bookings
import ./earnings
import ./helpers { ask, day, details, handed_in, issue_next, request_edit, seen }
import ./main { play }
import ./people { id_of, invited }
import ./proposals { Outlook }
import ./review
import ./sample_agency { TwoSales, two_sales }

// What's payable, and what's waiting.
fn figures(adviser: TestClient) -> (Money, Money) {
  totals = adviser.send(Server.earnings.get(id_of(adviser))).totals
  (totals.payable, totals.waiting)
}

// The steps since the booking was first accepted.
fn steps(person: TestClient, id: Str) -> List<Action> {
  person.send(Server.bookings.get(id)).history[2..].map(step => step.action)
}

fn has_request(adviser: TestClient, id: Str) -> Bool {
  adviser.send(Server.bookings.get(id)).proposal is not none
}

test "a request changes no figure, and can be replaced or taken back" with scenarios {
  play(() => {
    TwoSales { ann, a2, .. } = two_sales()
    before = ann.send(Server.earnings.get(id_of(ann)))
    ask(ann, a2, value: 5_000)
    ask(ann, a2, value: 5_000)
    ask(ann, a2, departs: "2027-02-10")
    kill()
    start([])
    expect ann.send(Server.earnings.get(id_of(ann))) == before and figures(ann) == (320, 560)
    ann.send(Server.requests.take_back(seen(ann, a2)))
    expect ann.send(Server.requests.take_back(seen(ann, a2))) fails e
      and e.message == "This booking has no open request."
    expect steps(ann, a2) == [:ask, :ask, :take_back]
  })
}

test "the form and the open request foretell the same, net of earlier statements" with scenarios {
  play(() => {
    TwoSales { mia, ann, a2, .. } = two_sales()
    _ = issue_next(mia, ann)
    expected = Forecast {
      now: Outlook { rate: 8, payable: 0, waiting: 560 },
      if_approved: Outlook { rate: 5, payable: -120, waiting: 250 },
    }

    previewing = Server.requests.preview(a2, 5_000, day("2027-04-15"))
    expect ann.send(previewing) == expected
    ask(ann, a2, value: 5_000)
    expect mia.send(Server.bookings.get(a2)).proposal?.forecast == expected

    expect invited("bo").send(previewing) fails e and e.kind is :not_found
    expect ann.send(Server.requests.preview(a2, 5_000, day("2027-02-09"))) is none
    ann.send(Server.bookings.cancel(seen(ann, a2), ""))
    expect ann.send(previewing) is none
  })
}

test "a request that isn't fair is refused, and saves nothing" with scenarios {
  play(() => {
    TwoSales { mia, ann, a1, a2 } = two_sales()
    same = seen(ann, a2).value.details.as_request("Why not?")
    fair = Request { ..same, value: 8_000 }
    for (request, message) in [
      (same, "Nothing differs"),
      (Request { ..fair, reason: " \n" }, "Say why"),
      (Request { ..fair, departs_on: day("2027-02-09") }, "A trip can't depart before"),
    ] {
      expect ann.send(Server.requests.ask(a2, request_edit(ann, a2, request))) fails e
        and e.message.starts_with(message)
    }

    change = request_edit(ann, a2, fair)
    expect mia.send(Server.requests.ask(a2, change)) fails e
      and e.message == "Only its adviser can do that."
    bo = invited("bo")
    for id in [copy a2, "no-such-booking"] {
      expect bo.send(Server.requests.ask(id, change)) fails e
        and (e.kind, e.message) == (:not_found, "There's nothing of yours at this address.")
    }

    in_review = handed_in(ann, details("A3"))
    expect ask(ann, in_review, value: 8_000) fails e
      and e.message == "This booking is in review, so it can't be changed by request."
    ann.send(Server.bookings.cancel(seen(ann, a1), ""))
    expect ask(ann, a1, value: 8_000) fails e
      and e.message == "This booking is canceled, so it can't be changed by request."
    expect steps(ann, a1) == [:cancel] and steps(ann, a2) == []
  })
}

test "a form that was opened before the last request doesn't replace it unseen" with scenarios {
  play(() => {
    TwoSales { ann, a2, .. } = two_sales()
    stale = request_edit(ann, a2, details("A2", 9_000).as_request("More nights"))
    ask(ann, a2, value: 8_000)
    expect ann.send(Server.requests.ask(a2, stale)) fails e and e.message.contains("changed since")
  })
}

test "canceling, correcting or returning a booking ends its request for good" with scenarios {
  play(() => {
    TwoSales { mia, ann, a2, .. } = two_sales()
    sale = seen(ann, a2).value.details
    ask(ann, a2, value: 8_000)
    ann.send(Server.bookings.cancel(seen(ann, a2), ""))
    expect figures(ann) == (200, 0)
    mia.send(Server.review.reinstate(seen(mia, a2), ""))
    expect seen(ann, a2).value.details == sale and not has_request(ann, a2)

    ask(ann, a2, value: 8_000)
    _ = mia.send(Server.review.correct(a2, Edit.of(sale, sale)))
    expect has_request(ann, a2)
    corrected = details("A2", 7_500, departs: "2027-04-15")
    _ = mia.send(Server.review.correct(a2, Edit.of(sale, corrected)))
    expect figures(ann) == (320, 600) and not has_request(ann, a2)

    ask(ann, a2, value: 8_000)
    mia.send(Server.review.send_back(seen(mia, a2), "Check the price."))
    _ = ann.send(Server.bookings.revise(a2, Edit.of(corrected, corrected)))
    mia.send(Server.review.accept(seen(mia, a2)))
    expect figures(ann) == (320, 600) and not has_request(ann, a2)
  })
}

test "a history of 50 steps stops asking and replacing, and nothing else" with scenarios {
  ending = each(Action.take_back, :cancel)
  play(() => {
    TwoSales { ann, a2, .. } = two_sales()
    for i in 0..48 {
      ask(ann, a2, value: if i % 2 == 0 { 8_000 } else { 9_000 })
    }

    expect ask(ann, a2, value: 6_000) fails e and e.message.contains("too many times")
    match ending {
      :take_back => ann.send(Server.requests.take_back(seen(ann, a2)))
      else => ann.send(Server.bookings.cancel(seen(ann, a2), ""))
    }

    expect ask(ann, a2, value: 6_000) fails e and e.kind is :invalid
    expect steps(ann, a2)[47..] == [:ask, ending]
  })
}
