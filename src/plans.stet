// The commission tiers, which a manager sets and everyone may read.
import calls { Edit, Seen }
import time { YearMonth }
import server/backend { Now, Staff, Tx, User }
import ../share/tiers { Plan, Tiers }
import ../share/years { year_problem }
import ./access
import ./state { PlanLocks, State }

pub type Period = past | current | future

// Only a manager is told that tiers price a closed month, or are fixed, since that shows that
// someone has made a sale.
pub data ListedPlan {
  plan: Plan,
  last_month: YearMonth?,
  period: Period,
  prices_closed_month: Bool,
  is_fixed: Bool,
  may_change: Bool,
}

// Gives the latest plan first.
export query list(user: User, db: State, now: Now) -> List<ListedPlan> {
  (viewer, this_month) = (access.viewer(user), db.today(now).year_month())
  db.all_plans().reversed().map(plan => {
    last_month = db.next_plan_start(plan.starts)?.plus_months(-1)
    period: Period = if plan.starts > this_month {
      :future
    } else if last_month is some(last) and last < this_month {
      :past
    } else {
      :current
    }

    PlanLocks { prices_closed_month, is_fixed } = if viewer.is_manager {
      db.plan_locks(plan.starts, now)
    } else {
      PlanLocks {}
    }

    ListedPlan {
      plan,
      last_month,
      period,
      prices_closed_month,
      is_fixed,
      may_change: not is_fixed and viewer.may_set_tiers(db, plan.starts),
    }
  })
}

export mutation add(_: Staff, edit db: State, edit tx: Tx, plan: Plan) {
  if db.plans.has(plan.starts) {
    fail calls.invalid("Other tiers start in that month. Change those instead.", field: "starts")
  }

  if year_problem(plan.starts.year, db.today(tx.now)) is some(problem) {
    fail calls.invalid(problem, field: "starts")
  }

  save(edit db, tx, plan.starts, plan.tiers)
}

export mutation update(
  _: Staff,
  edit db: State,
  edit tx: Tx,
  starts: YearMonth,
  change: Edit<Tiers>,
) -> Tiers {
  saved = db.plans.get(starts) else fail calls.not_found("Those tiers have been removed.")
  tiers = change.over(saved.tiers)
  save(edit db, tx, starts, tiers)
  tiers
}

export mutation remove(_: Staff, edit db: State, edit tx: Tx, seen: Seen<Plan>) {
  starts = seen.value.starts
  saved = db.plans.get(starts) else return
  seen.check_unchanged(Plan { starts, tiers: saved.tiers })

  // If a sale has been accepted, the first tiers have begun, even if the clock has since gone back.
  is_first = not db.plans.all().keys().any(other => other < starts)
  if starts <= db.today(tx.now).year_month() or (is_first and db.has_any_sales()) {
    fail calls.invalid("These tiers have begun, so they can't be removed.")
  }

  // They haven't begun, so this can't fail, but the rule's proof needs it.
  if db.prices_closed_month(starts, tx.now) { fail month_has_ended() }
  check_not_own(db, tx, starts)  // A change of time zone can put a booking's month ahead.
  db.plans.remove(starts)
}

// Saved tiers can be changed until they're fixed, but new ones can never take over a closed month.
fn save(edit db: State, tx: Tx, starts: YearMonth, tiers: Tiers) {
  spec is_new = (old db).plans.row(starts) is none
  spec is_stated = any month: YearMonth {
    month <= (old db).today(tx.now).year_month()
      and (old db).is_on_statement(month)
      and (old db).would_price(starts, month)
  }

  spec is_own = any month: YearMonth {
    (old db).has_booking_in(month, tx.user_id) and (old db).would_price(starts, month)
  }

  claim succeeds
    == (access.actor(tx).is_manager
      and not is_own
      and not ((old db).prices_closed_month(starts, tx.now) and (is_new or is_stated)))

  if db.plans.has(starts) {
    if db.plan_locks(starts, tx.now).is_fixed { fail month_has_ended() }
  } else if db.prices_closed_month(starts, tx.now) {
    fail month_has_ended()
  }

  check_not_own(db, tx, starts)
  db.plans.put(starts, state.PlanRow { tiers })
}

fn month_has_ended() -> calls.CallError {
  calls.invalid(
    "That would reprice a month that has ended. Start new tiers from this month or later."
  )
}

fn check_not_own(db: State, tx: Tx, starts: YearMonth) {
  if not access.actor(tx).may_set_tiers(db, starts) {
    fail calls.forbidden(
      "Another manager has to set the tiers for a month in which you have a booking."
    )
  }
}
