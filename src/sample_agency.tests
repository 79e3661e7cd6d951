// An agency for the tests of screens, chosen so that a likely mistake gives a different figure.
// It's March 1, and the tiers are 5%, 8% from 10,000 and 10% from 20,000.
//
// Ann's January is 21,800 at 10%. J1 has departed, J2 leaves in May, and J3 leaves today.
// Her February is 3,000 at 5%, since F2 is canceled, F3 is in review and F4 has been returned.
// Her March is 4,000 at 5%. So she has earned 1,200 + 150, and 900 + 80 + 200 is waiting.
// Bo's February is 15,000 at 8%, and he has earned 1,200.
import server/scenarios { TestClient }
import ./helpers {
  accepted, cancel, details, handed_in, issue_next, manager_with_plan, seen, two_tier_plan,
}
import ./people { invited }
import ./review

// `ids` has each booking's id, by its reference.
pub data SampleAgency { mia: TestClient, ann: TestClient, bo: TestClient, ids: Map<Text, Text> }

pub fn sample_agency() -> SampleAgency {
  (mia, ann, bo) = (manager_with_plan(), invited("ann"), invited("bo"))
  var ids = Map<Text, Text>()
  for sale in [
    details("J1", 12_000, "2027-01-05", "2027-02-01"),
    details("J2", 9_000, "2027-01-20", "2027-05-10"),
    details("J3", 800, "2027-01-31", "2027-03-01"),
    details("F1", 3_000, "2027-02-02", "2027-02-25"),
    details("F2", 8_000, "2027-02-10", "2027-02-26"),
    details("M1", 4_000, "2027-03-01", "2027-05-20"),
  ] {
    ids[sale.reference] = accepted(ann, mia, sale)
  }

  ids["F3"] = handed_in(ann, details("F3", 7_500, "2027-02-12", "2027-02-27"))
  ids["F4"] = handed_in(ann, details("F4", 2_000, "2027-02-14", "2027-09-01"))
  ids["B1"] = accepted(bo, mia, details("B1", 15_000, "2027-02-15", "2027-02-27"))
  cancel(ann, ids["F2"], "Illness")
  mia.send(Server.review.send_back(seen(mia, ids["F4"]), "No deposit yet."))
  SampleAgency { mia, ann, bo, ids }
}

// A smaller agency. The tiers are 5%, and 8% from 10,000. In February Ann sold A1 for
// 4,000, which has departed, and A2 for 7,000, which leaves in April. So she has 320 payable and
// 560 waiting.
pub data TwoSales { mia: TestClient, ann: TestClient, a1: Text, a2: Text }

pub fn two_sales() -> TwoSales {
  (mia, ann) = (manager_with_plan(two_tier_plan), invited("ann"))
  a1 = accepted(ann, mia, details("A1", 4_000, departs: "2027-02-20"))
  a2 = accepted(ann, mia, details("A2", 7_000, departs: "2027-04-15"))
  TwoSales { mia, ann, a1, a2 }
}

// The same, but both trips have departed, on different days. So she has 880 payable.
pub fn two_departed_sales() -> TwoSales {
  (mia, ann) = (manager_with_plan(two_tier_plan), invited("ann"))
  a1 = accepted(ann, mia, details("A1", 4_000, "2027-02-05", "2027-02-20"))
  a2 = accepted(ann, mia, details("A2", 7_000, "2027-02-10", "2027-02-21"))
  TwoSales { mia, ann, a1, a2 }
}

// Leaves the first adviser due 1,200, and the second owing back the 200 that they were paid.
pub fn make_due_and_debt(mia: TestClient, due: TestClient, owing: TestClient) {
  _ = accepted(due, mia, details("A1", 15_000, departs: "2027-02-20"))
  id = accepted(owing, mia, details("B1", 4_000, departs: "2027-02-20"))
  expect issue_next(mia, owing) == 200
  cancel(owing, id)
}
