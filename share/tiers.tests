const ladder: Tiers = [
  Tier { from: 0, rate: 5 },
  Tier { from: 10_000, rate: 8 },
  Tier { from: 20_000, rate: 10 },
]

test "a total that's exactly on a threshold reaches that tier" {
  expect rate_for(ladder, each(0, 9_999.99)) == 5
  expect rate_for(ladder, each(10_000, 19_999.99)) == 8
  expect rate_for(ladder, each(20_000, 5_000_000)) == 10
}

test "tiers start at 0, and both their sales and their rates rise" {
  base = Tier { from: 0, rate: 5 }
  expect Tiers.of([]) is none
  expect Tiers.of([Tier { from: 1, rate: 5 }]) is none
  expect Tiers.of([base, Tier { from: 0, rate: 6 }]) is none
  expect Tiers.of([base, Tier { from: 10, rate: each(4, 5) }]) is none
  expect Tiers.of([base, Tier { from: 20, rate: 6 }, Tier { from: 10, rate: 7 }]) is none
}

test "a month has the latest plan that had started, in whatever order they're listed" {
  plans = [
    Plan { starts: YearMonth { year: 2027, month: 2 }, tiers: [Tier { from: 0, rate: 1 }] },
    Plan { starts: YearMonth { year: 2026, month: 11 }, tiers: ladder },
  ]

  expect plan_for(plans, YearMonth { year: 2026, month: 10 }) is none
  expect plan_for(plans, YearMonth { year: 2027, month: 1 }) == plans[1]
  expect plan_for(plans, YearMonth { year: 2027, month: each(2, 12) }) == plans[0]
}
