// Lemmas that the claims in state.stet need.
part of state

// An index and its table both list rows in the order of their keys. So if the index finds all of an
// adviser's rows and no others, it gives the same list as filtering the table would.
pub proof fn index_finds_owned<K: Ordered, T>(
  found: [(K, Private<T>)],
  entries: [(K, Private<T>)],
  adviser_id: Str,
) {
  require found.strictly_sorted((a, b) => a.0 < b.0)
  require entries.strictly_sorted((a, b) => a.0 < b.0)
  require every entry in found {
    entry.1.owner == adviser_id and any other in entries { identical(entry, other) }
  }

  require every entry in entries {
    entry.1.owner != adviser_id or any other in found { identical(entry, other) }
  }

  claim identical(found, entries.filter(entry => entry.1.owner == adviser_id))

  same_members_sorted(
    found,
    entries.filter(entry => entry.1.owner == adviser_id),
    (a, b) => a.0 < b.0,
  )
}

proof fn finds_plan_in_force(db: State, month: YearMonth) {
  claim if plan_for(db.all_plans(), month) is some(plan) {
    db.plans.row(plan.starts) == PlanRow { tiers: plan.tiers }
      and db.would_price(plan.starts, month)
  } else {
    every starts: YearMonth { db.plans.row(starts) is none or month < starts }
  }
}
