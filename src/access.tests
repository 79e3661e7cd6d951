import calls
import server/access_test { Customer }
import server/scenarios { TestClient, anonymous }
import server/two_worlds
import ../share/booking { Details, Label }
import ./account { signed_in }
import ./agency
import ./booking_steps { Shown }
import ./bookings
import ./helpers {
  accepted, ask, cancel, details, handed_in, issue_next, made_up_proposal, manager_with_plan,
  next_due, seen, seen_proposal, usual_plan,
}
import ./main { play }
import ./months
import ./people { id_of, invited }
import ./plans
import ./requests
import ./review
import ./statements { Due }

// This fails if an adviser can see or change what's another's, or use what's only for managers. It
// finds each export by itself.
test "each route keeps users apart" with scenarios {
  set_time_limit(5m)
  access_test.run(play_with_plan, set_up_users, [
    :shared("/_calls/reset/*"), :shared_reply("/_calls/plans/list"),
  ])
}

// The test above lets a `:shared` route send anything. This one plays a scene twice, changing only
// a secret, and fails if any route then sends an outsider something different.
test "only a manager can tell what an adviser's email address is" with scenarios {
  set_time_limit(5m)
  two_worlds.run(play, worlds => {
    (mia, bo) = (manager_with_plan(), invited("bo"))
    own = [
      accepted(bo, mia, details("B1")),
      handed_in(bo, details("B2")),
      accepted(bo, mia, details("B3")),
    ]
    ask(bo, own[2], value: 900)
    _ = worlds.secretly_either(
      owner: mia,
      outsiders: [bo, anonymous()],
      () => mia.post_call(Server.people.invite("Ann", "ann@example.com", :adviser)),
      () => mia.post_call(Server.people.invite("Ann", "amy@example.com", :adviser)),
    )

    for id in own { probe([bo, anonymous()], id_of(bo), seen(bo, id)) }
  })
}

test "an adviser can't tell how much another has sold, earned or been paid" with scenarios {
  set_time_limit(5m)
  two_worlds.run(play, worlds => {
    (mia, ann, bo) = (manager_with_plan(), invited("ann"), invited("bo"))
    own = accepted(bo, mia, details("B1", 4_000, departs: "2027-02-20"))
    handing_in = worlds.secretly_either(
      owner: ann,
      outsiders: [bo, anonymous()],
      () => ann.post_call(Server.bookings.hand_in(details("A1", 3_000, departs: "2027-02-20"))),
      () => ann.post_call(Server.bookings.hand_in(details("A1", 25_000, departs: "2027-02-25"))),
    )

    id = handing_in.text_at("")
    mia.send(Server.review.accept(seen(mia, id)))
    _ = issue_next(mia, ann)
    ask(ann, id, value: 900)

    // These guesses are right in one world only, so they mustn't get different refusals.
    guessed = details("A1", 3_000, departs: "2027-02-20")
    guess = calls.Seen.of(Shown { id, details: guessed, status: :accepted, revision: 3 })
    _ = bo.post_call(Server.bookings.cancel(guess, ""))
    _ = bo.post_call(Server.bookings.withdraw(guess, ""))
    _ = bo.post_call(Server.bookings.revise(id, calls.Edit.of(guessed, guessed)))
    _ = bo.post_call(Server.bookings.hand_in(guessed))
    for outsider in [copy bo, anonymous()] {
      _ = outsider.post_call(Server.months.get(id_of(ann), guessed.month()))
      _ = outsider.post_call(Server.requests.preview(id, 7, guessed.departs_on))
    }

    request = guessed.as_request("Their plans changed")
    _ = bo.post_call(Server.requests.ask(id, calls.Edit.of(request, request)))
    _ = bo.post_call(Server.requests.take_back(guess))
    _ = bo.post_call(Server.requests.dismiss(id, 2))
    ask(bo, own, value: 900)
    _ = bo.post_call(Server.requests.take_back(seen(bo, own)))
    _ = bo.post_call(Server.bookings.cancel(seen(bo, own), ""))
  })
}

test "an adviser can't tell whether anyone else has had a sale accepted" with scenarios {
  set_time_limit(5m)
  two_worlds.run(play, worlds => {
    (mia, ann, bo) = (manager_with_plan(), invited("ann"), invited("bo"))
    own = accepted(bo, mia, details("B1", sold: "2027-03-01"))
    anns = seen(mia, handed_in(ann, details("A1")))
    accepting = Server.review.accept(anns)
    _ = worlds.secretly(owner: mia, outsiders: [bo, anonymous()], () => mia.post_call(accepting))
    probe([bo, anonymous()], id_of(ann), anns)
    probe([bo, anonymous()], id_of(bo), seen(bo, own))
  })
}

// two_worlds can't make up these calls. The writes have to quote what's saved, and the query has
// too many combinations of inputs.
fn probe(outsiders: [TestClient], adviser_id: Str, booking: calls.Seen<Shown>) {
  Shown { id, details: saved, .. } = booking.value
  settings = agency.Settings { currency: :usd, zone: "UTC" }
  same_tiers = calls.Edit.of(usual_plan.tiers, usual_plan.tiers)
  due = Due { adviser_id, number: 1, amount: 0, currency: :usd, lines: [], canceled: [] }
  request = details("A1", 7).as_request("Why not?")
  for outsider in outsiders {
    _ = outsider.post_call(Server.months.get(adviser_id, saved.month()))
    _ = outsider.post_call(Server.requests.preview(id, 7, saved.departs_on))
    _ = outsider.post_call(Server.agency.update(calls.Edit.of(settings, settings)))
    _ = outsider.post_call(Server.plans.update(usual_plan.starts, same_tiers))
    _ = outsider.post_call(Server.plans.remove(calls.Seen.of(usual_plan)))
    _ = outsider.post_call(Server.statements.issue(calls.Seen.of(due)))
    _ = outsider.post_call(Server.review.accept(booking))
    _ = outsider.post_call(Server.review.send_back(booking, "Why?"))
    _ = outsider.post_call(Server.review.correct(id, calls.Edit.of(saved, saved)))
    _ = outsider.post_call(Server.review.reinstate(booking, ""))
    _ = outsider.post_call(Server.review.approve(booking, made_up_proposal()))
    _ = outsider.post_call(Server.review.decline(booking, made_up_proposal(), "Why?"))
    _ = outsider.post_call(Server.bookings.revise(id, calls.Edit.of(saved, saved)))
    _ = outsider.post_call(Server.bookings.withdraw(booking, ""))
    _ = outsider.post_call(Server.requests.take_back(booking))
    _ = outsider.post_call(Server.bookings.cancel(booking, ""))
    _ = outsider.post_call(Server.requests.ask(id, calls.Edit.of(saved.as_request(""), request)))
  }
}

fn play_with_plan(scene: fn()) {
  play(() => {
    _ = manager_with_plan()
    scene()
  })
}

// Gives an adviser a statement and bookings in several states, with their name in each.
fn give_earnings(name: Str, adviser: TestClient, mia: TestClient) {
  traveler = Label.of("{name}'s client") else panic("that's short enough")
  var ids = List<Text>()
  for i, departs in ["2027-02-20", "2027-06-01", "2027-06-02"] {
    ids.push(accepted(adviser, mia, Details {
      ..details("{name}-{i}", 6_000, departs: departs),
      traveler,
    }))
  }

  _ = handed_in(adviser, Details { ..details("{name}-3"), traveler })
  cancel(adviser, ids[2], "{name}'s note")
  asked = accepted(adviser, mia, Details { ..details("{name}-4", sold: "2027-01-10"), traveler })
  ask(adviser, asked, value: 900)
  adviser.send(Server.requests.take_back(seen(adviser, asked)))
  ask(adviser, asked, value: 800)
  approved = accepted(adviser, mia, details("{name}-5", sold: "2027-01-10"))
  declined = accepted(adviser, mia, details("{name}-6", sold: "2027-01-10"))
  for id in [copy approved, copy declined] { ask(adviser, id, departs: "2027-07-01") }

  // These work only once, so they have to be the set-up's last calls for the others to try them
  // first.
  approving = Server.review.approve(seen(mia, approved), seen_proposal(mia, approved))
  declining =
    Server.review.decline(seen(mia, declined), seen_proposal(mia, declined), "{name}'s fault")
  issuing = Server.statements.issue(next_due(adviser))
  mia.send(approving)
  mia.send(declining)
  mia.send(issuing)
}

// This is called for each of two advisers, on one server.
fn set_up_users(name: Str) -> Customer {
  (adviser, signed_out, mia) = (invited(name), invited("old-{name}"), signed_in("mia"))
  expect signed_out.post("/_calls/sign_out", "").status() == 204
  leaver = invited("left-{name}", :manager)
  disabling = mia.new_call(Server.people.set_disabled(id_of(leaver), true))
  give_earnings(name, adviser, mia)
  Customer {
    people: [adviser],
    staff: [copy mia],  // A manager may see every adviser's data.
    staff_only: [
      "/_calls/people/*",
      "/_calls/account/rename",
      "/_calls/review/*",
      "/_calls/statements/issue",
      "/_calls/plans/* except /_calls/plans/list",
      "/_calls/agency/* except /_calls/agency/get",
    ],
    refused: [(signed_out, "/_calls/account/me")],
    leavers: [(leaver, disabling)],
  }
}
