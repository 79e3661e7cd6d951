// The commission tiers, which a manager sets and everyone may read.
import calls { Edit, Seen }
import time { YearMonth }
import server/backend { Now, Staff, Tx, User }
import ../share/tiers { Plan, Tiers }
import ../share/years { year_problem }
import ./access
import ./state { State }

pub type Period = past | current | future

// Only a manager is told that tiers are fixed, since that shows that someone has made a sale.
// Fixed tiers are final once a statement has used them.
pub data ListedPlan {
  plan: Plan,
  last_month: YearMonth?,
  period: Period,
  is_fixed: Bool,
  is_final: Bool,
  may_change: Bool,
}

// Gives the latest plan first.
export query list(user: User, db: State, now: Now) -> List<ListedPlan> {
  (viewer, this_month) = (access.viewer(user), db.today(now).year_month())
  db.all_plans().reversed().map(plan => {
    last_month = db.next_plan_start(plan.starts)?.plus_months(-1)
    period: Period = if plan.starts > this_month {
      :future
    } else if last_month is some(last) and last < this_month {
      :past
    } else {
      :current
    }

    is_fixed = viewer.is_manager and db.is_plan_fixed(plan.starts, now)
    is_final = is_fixed and db.is_plan_stated(plan.starts, now)
    ListedPlan {
      plan,
      last_month,
      period,
      is_fixed,
      is_final,
      may_change: not is_final and viewer.may_set_tiers(db, plan.starts),
    }
  })
}

export mutation add(_: Staff, edit db: State, edit tx: Tx, plan: Plan) {
  if db.plans.has(plan.starts) {
    fail calls.invalid("Other tiers start in that month. Change those instead.", field: "starts")
  }

  if year_problem(plan.starts.year, db.today(tx.now)) is some(problem) {
    fail calls.invalid(problem, field: "starts")
  }

  save(edit db, tx, plan.starts, plan.tiers)
}

export mutation update(
  _: Staff,
  edit db: State,
  edit tx: Tx,
  starts: YearMonth,
  change: Edit<Tiers>,
) -> Tiers {
  saved = db.plans.get(starts) else fail calls.not_found("Those tiers have been removed.")
  tiers = change.over(saved.tiers)
  save(edit db, tx, starts, tiers)
  tiers
}

export mutation remove(_: Staff, edit db: State, edit tx: Tx, seen: Seen<Plan>) {
  starts = seen.value.starts
  saved = db.plans.get(starts) else return
  seen.check_unchanged(Plan { starts, tiers: saved.tiers })

  // If a sale has been accepted, the first tiers have begun, even if the clock has since gone back.
  is_first = not db.plans.all().keys().any(other => other < starts)
  if starts <= db.today(tx.now).year_month() or (is_first and db.has_any_sales()) {
    fail calls.invalid("These tiers have begun, so they can't be removed.")
  }

  check_not_fixed(db, tx, starts)  // This can't fail here, but the rule's proof needs it.
  check_not_own(db, tx, starts)    // A change of time zone can put a booking's month ahead.
  db.plans.remove(starts)
}

fn save(edit db: State, tx: Tx, starts: YearMonth, tiers: Tiers) {
  // Fixed tiers can't be added, but can be changed until a month that they price is on a statement.
  spec is_mendable = (old db).plans.row(starts) is not none and every month: YearMonth {
    month > (old db).today(tx.now).year_month()
      or not ((old db).is_on_statement(month) and (old db).would_price(starts, month))
  }

  spec is_own = any month: YearMonth {
    (old db).has_booking_in(month, tx.user_id) and (old db).would_price(starts, month)
  }

  claim succeeds
    == (access.actor(tx).is_manager
      and not is_own
      and (is_mendable or not (old db).is_plan_fixed(starts, tx.now)))

  if not db.plans.has(starts) or db.is_plan_stated(starts, tx.now) {
    check_not_fixed(db, tx, starts)
  }

  check_not_own(db, tx, starts)
  db.plans.put(starts, state.PlanRow { tiers })
}

fn check_not_fixed(db: State, tx: Tx, starts: YearMonth) {
  if db.is_plan_fixed(starts, tx.now) {
    fail calls.invalid(
      "That would reprice a month that has ended. Start new tiers from this month or later."
    )
  }
}

fn check_not_own(db: State, tx: Tx, starts: YearMonth) {
  if not access.actor(tx).may_set_tiers(db, starts) {
    fail calls.forbidden(
      "Another manager has to set the tiers for a month in which you have a booking."
    )
  }
}
