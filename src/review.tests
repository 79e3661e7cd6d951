import tasks
import test_tabs { css }
import server/scenarios { TestClient, wait }
import ../share/booking { Action, Status }
import ./bookings
import ./helpers {
  accepted, cancel, details, handed_in, made_up_proposal, manager_with_plan, request_edit, seen,
  status_of,
}
import ./main { play }
import ./people { id_of, invited }
import ./requests
import ./sample_agency { SampleAgency, sample_agency }

test "a booking is returned, fixed and accepted, and each step is recorded" with scenarios {
  play(() => {
    (mia, ann) = (manager_with_plan(), invited("ann"))
    id = handed_in(ann, details("A1", 9_000))
    expect mia.send(Server.review.send_back(seen(mia, id), " ")) fails e
      and e.message == "Tell the adviser what's wrong."
    mia.send(Server.review.send_back(seen(mia, id), "The invoice says 900."))
    expect mia.send(Server.review.accept(seen(mia, id))) fails e
      and e.message == "This booking is returned, so it can't be accepted."
    _ = ann.send(Server.bookings.revise(id, Edit.of(details("A1", 9_000), details("A1", 900))))
    mia.send(Server.review.accept(seen(mia, id)))

    history = ann.send(Server.bookings.get(id)).history
    expect history.map(step => "{step.by} {step.action.name} {step.note}") == [
      "ann hand_in ",
      "Manager send_back The invoice says 900.",
      "ann revise ",
      "Manager accept ",
    ]
    expect history[2].replaced == details("A1", 9_000)
  })
}

test "a manager never accepts figures that they haven't seen" with scenarios {
  play(() => {
    (mia, ann) = (manager_with_plan(), invited("ann"))
    id = handed_in(ann, details("A1", 80))
    stale = seen(mia, id)
    _ = ann.send(Server.bookings.revise(id, Edit.of(details("A1", 80), details("A1", 8_000))))
    expect mia.send(Server.review.accept(stale)) fails e and e.message.contains("changed since")
    expect status_of(ann, id) == :submitted
  })
}

test "a cancellation that arrives late doesn't undo a reinstatement" with scenarios {
  play(() => {
    (mia, ann) = (manager_with_plan(), invited("ann"))
    id = accepted(ann, mia, details("A1"))
    late = Server.bookings.cancel(seen(ann, id), "")
    cancel(mia, id)
    mia.send(Server.review.reinstate(seen(mia, id), "They're going after all."))
    expect ann.send(late) fails e and e.message.contains("changed since")
  })
}

test "if a booking is accepted and withdrawn at once, only one of those happens" with scenarios {
  play(() => {
    (mia, ann) = (manager_with_plan(), invited("ann"))
    id = handed_in(ann, details("A1"))
    racing = [
      mia.new_call(Server.review.accept(seen(mia, id))),
      ann.new_call(Server.bookings.withdraw(seen(ann, id), "")),
    ]

    worked = tasks.map(racing, call => call.send().status() < 300)
    expect worked[0] != worked[1]
    expect status_of(ann, id) == if worked[0] { Status.accepted } else { :withdrawn }
  })
}

test "a booking isn't accepted, or moved, into a month that has no tiers" with scenarios {
  play(() => {
    (mia, ann) = (manager_with_plan(), invited("ann"))
    early = handed_in(ann, details("A1", sold: "2026-12-31"))
    expect mia.send(Server.review.accept(seen(mia, early))) fails e
      and e.message.contains("no tiers")
    id = accepted(ann, mia, details("A2"))
    moving = Server.review.correct(id, Edit.of(details("A2"), details("A2", sold: "2026-12-31")))
    expect mia.send(moving) fails e and e.message.contains("no tiers")
  })
}

test "a withdrawn booking frees its reference, and a canceled one doesn't" with scenarios {
  play(() => {
    (mia, ann, bo) = (manager_with_plan(), invited("ann"), invited("bo"))
    (mistaken, canceled) = (accepted(ann, mia, details("A1")), accepted(ann, mia, details("A2")))
    cancel(ann, canceled)
    expect bo.send(Server.bookings.hand_in(details("A2"))) fails e and e.field == "reference"

    mia.send(Server.review.send_back(seen(mia, mistaken), "This is Bo's."))
    expect bo.send(Server.bookings.hand_in(details("A1"))) fails e and e.field == "reference"
    mia.send(Server.bookings.withdraw(seen(mia, mistaken), ""))
    id = handed_in(bo, details("A1"))
    expect bo.send(Server.bookings.revise(id, Edit.of(details("A1"), details("a-2")))) fails e
      and e.field == "reference"
  })
}

// The manager looks the booking up, since the person may not be able to.
fn try_action(person: TestClient, manager: TestClient, id: Str, action: Action) -> Bool {
  page = manager.send(Server.bookings.get(id))
  (booking, proposal) = (page.booking, page.proposal.map(it => Seen.of(it)) else made_up_proposal())
  request = request_edit(manager, id, details("A1", 7).as_request("Step {booking.revision}"))
  (it, change) =
    (Seen.of(booking), Edit.of(booking.details, Details { ..booking.details, value: 7 }))
  reply = match action {
    :hand_in => return false
    :revise => person.post_call(Server.bookings.revise(booking.id, change))
    :withdraw => person.post_call(Server.bookings.withdraw(it, ""))
    :cancel => person.post_call(Server.bookings.cancel(it, ""))
    :accept => person.post_call(Server.review.accept(it))
    :send_back => person.post_call(Server.review.send_back(it, "Why"))
    :correct => person.post_call(Server.review.correct(booking.id, change))
    :reinstate => person.post_call(Server.review.reinstate(it, ""))
    :ask => person.post_call(Server.requests.ask(booking.id, request))
    :take_back => person.post_call(Server.requests.take_back(it))
    :approve => person.post_call(Server.review.approve(it, proposal))
    :decline => person.post_call(Server.review.decline(it, proposal, "Why"))
  }

  expect reply.status() < 500
  reply.status() < 300
}

// Each row has the steps that lead to a status, and then what its adviser and a manager
// may do to such a booking.
const allowed: List<(List<Action>, List<Action>, List<Action>)> = [
  ([], [:revise, :withdraw], [:withdraw, :accept, :send_back]),
  ([:send_back], [:revise, :withdraw], [:withdraw]),
  ([:accept], [:cancel, :ask], [:send_back, :correct, :cancel]),
  (
    [:accept, :ask],
    [:cancel, :ask, :take_back],
    [:send_back, :correct, :cancel, :approve, :decline],
  ),
  ([:accept, :cancel], [], [:reinstate]),
  ([:withdraw], [], []),
]

test "the server allows each person just the actions that it offers them" with scenarios {
  set_time_limit(2m)
  play(() => {
    (mia, ann, bo) = (manager_with_plan(), invited("ann"), invited("bo"))
    for row, (steps, for_adviser, for_manager) in allowed {
      for who, (person, expected) in [
        (ann, for_adviser),
        (mia, for_manager),
        (bo, List<Action>()),
      ] {
        for action in Action.all {
          id = handed_in(ann, details("R{row}{who}{action.name}"))
          for step in steps {
            expect try_action(if step is :ask { ann } else { mia }, mia, id, step)
          }

          expect (person.send(Server.bookings.get(id)).actions catch _ { [] }) == expected
          expect try_action(person, mia, id, action) == expected.has(action)
        }
      }
    }
  })
}

test "an adviser who becomes a manager can't accept their own booking" with scenarios {
  play(() => {
    (mia, ann) = (manager_with_plan(), invited("ann"))
    id = handed_in(ann, details("A1"))
    _ = mia.send(Server.people.set_role(id_of(ann), :manager))
    expect ann.send(Server.review.accept(seen(ann, id))) fails e
      and e.message == "Another manager has to do that for your own booking."
    expect ann.send(Server.bookings.hand_in(details("A2"))) fails e
      and e.message == "Managers don't hand in bookings."
  })
}

// ## Through the page

test "the queue says what accepting each booking would do" with scenarios, test_tabs {
  play(() => {
    SampleAgency { mia, ann, bo, ids } = sample_agency()
    _ = handed_in(bo, details("B2", 100))
    early = handed_in(ann, details("D1", sold: "2026-12-01"))
    tab = mia.open_tab("/review")
    expect tab.texts(css("nav .count")) == ["3"]
    expect tab.texts(css(".effect")) == [
      "Takes February 2027 to $10,500.00, up a tier: 5% → 8%",
      "Takes February 2027 to $15,100.00, at 8%.",
      "December 2026 has no tiers yet, so this can't be accepted. See the plan",
    ]

    tab.click("Accept F3")
    tab.click("Return D1")
    tab.type("What should the adviser fix?", "Wrong year")
    tab.click("Return the booking")
    expect tab.texts(css("nav .count")) == ["1"] and tab.count(css(".queue li")) == 1
    expect status_of(ann, ids["F3"]) == :accepted and status_of(ann, early) == :returned

    was = details("D1", sold: "2026-12-01")
    _ = ann.send(Server.bookings.revise(early, Edit.of(was, details("D1"))))
    wait(2s)
    expect tab.is_visible("Returned before: Wrong year")
    expect ann.open_tab("/review").count(css(".queue li")) == 0
  })
}

test "Accept is stopped once if the adviser has changed the value meanwhile"
    with scenarios, test_tabs {
  play(() => {
    (mia, ann) = (manager_with_plan(), invited("ann"))
    id = handed_in(ann, details("A1", 80))
    tab = mia.open_tab("/review")
    _ = ann.send(Server.bookings.revise(id, Edit.of(details("A1", 80), details("A1", 8_000))))
    wait(2s)
    tab.click("Accept A1")
    expect tab.has_text(css("body"), "has changed since") and status_of(ann, id) == :submitted
    tab.click("Accept A1")
    expect tab.is_visible("Nothing is waiting for review.")
  })
}

// A browser draws the rest of a paragraph backward after U+202E, which is invisible.
test "a trip's name can't make its reference read as another adviser's" with scenarios, test_tabs {
  play(() => {
    (mia, ann, bo) = (manager_with_plan(), invited("ann"), invited("bo"))
    _ = accepted(bo, mia, details("TX-48213"))
    _ = handed_in(ann, Details { ..details("31284-XT"), trip: "Lisbon \u{202e}" })
    lines = mia.open_tab("/review").texts(css(".queue p")).filter(it => it.contains("31284-XT"))
    expect lines.size == 1 and not lines[0].contains("\u{202e}")
  })
}
