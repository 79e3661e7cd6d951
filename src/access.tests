import server/access_test { Customer }
import server/scenarios { anonymous }
import server/two_worlds
import ./account { signed_in }
import ./main { play }
import ./people { id_of, invited }

// This fails if an adviser can see or change what's another's, or use what's only for managers. It
// finds each export by itself.
test "each route keeps users apart" with scenarios {
  set_time_limit(5m)
  access_test.run(play, set_up_users, [:shared("/_calls/reset/*")])
}

// The test above lets a `:shared` route send anything. This one plays a scene twice, changing only
// a secret, and fails if any route then sends an outsider something different.
test "only a manager can tell what an adviser's email address is" with scenarios {
  set_time_limit(5m)
  two_worlds.run(play, worlds => {
    (mia, bo) = (signed_in("mia"), invited("bo"))
    _ = worlds.secretly_either(
      owner: mia,
      outsiders: [bo, anonymous()],
      () => mia.post_call(Server.people.invite("Ann", "ann@example.com", :adviser)),
      () => mia.post_call(Server.people.invite("Ann", "amy@example.com", :adviser)),
    )
  })
}

// This is called for each of two advisers, on one server.
fn set_up_users(name: Str) -> Customer {
  (adviser, signed_out, mia) = (invited(name), invited("old-{name}"), signed_in("mia"))
  expect signed_out.post("/_calls/sign_out", "").status() == 204
  leaver = invited("left-{name}", :manager)
  Customer {
    people: [adviser],
    staff: [copy mia],  // A manager may see every adviser's data.
    staff_only: [
      "/_calls/people/*",
      "/_calls/account/rename",
      "/_calls/review/*",
      "/_calls/statements/issue",
      "/_calls/plans/* except /_calls/plans/list",
      "/_calls/agency/* except /_calls/agency/get",
    ],
    refused: [(signed_out, "/_calls/account/me")],
    leavers: [(copy leaver, mia.new_call(Server.people.set_disabled(id_of(leaver), true)))],
  }
}
