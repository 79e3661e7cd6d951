// The commission tiers, which a manager sets and everyone may read.
import calls { Edit, Seen }
import time { YearMonth }
import server/backend { Now, Staff, Tx, User }
import ../share/tiers { Plan, Tiers }
import ./state { State }

pub type Period = past | current | future
pub data ListedPlan { plan: Plan, last_month: YearMonth?, period: Period }

// Gives the latest plan first.
export query list(_: User, db: State, now: Now) -> List<ListedPlan> {
  this_month = db.today(now).year_month()
  db.all_plans().reversed().map(plan => {
    last_month = db.next_plan_start(plan.starts)?.plus_months(-1)
    period: Period = if plan.starts > this_month {
      :future
    } else if last_month is some(last) and last < this_month {
      :past
    } else {
      :current
    }

    ListedPlan { plan, last_month, period }
  })
}

export mutation add(_: Staff, edit db: State, plan: Plan) {
  if db.plans.has(plan.starts) {
    fail calls.invalid("Other tiers start in that month. Change those instead.", field: "starts")
  }

  db.plans.insert(plan.starts, state.PlanRow { tiers: plan.tiers })
}

export mutation update(_: Staff, edit db: State, starts: YearMonth, change: Edit<Tiers>) -> Tiers {
  saved = db.plans.get(starts) else fail calls.not_found("Those tiers have been removed.")
  tiers = change.over(saved.tiers)
  db.plans.put(starts, state.PlanRow { tiers })
  tiers
}

export mutation remove(_: Staff, edit db: State, edit tx: Tx, seen: Seen<Plan>) {
  starts = seen.value.starts
  saved = db.plans.get(starts) else return
  seen.check_unchanged(Plan { starts, tiers: saved.tiers })
  if starts <= db.today(tx.now).year_month() {
    fail calls.invalid("These tiers have begun, so they can't be removed.")
  }

  db.plans.remove(starts)
}
