// The rules that every change has to follow, whichever mutation makes it. One that breaks a rule
// saves nothing. Each `proved require` is shown for every mutation, including any that's added
// later, and rules.tests breaks each rule on purpose.
part of state

pub State is saved_state.Stored {
  keeps_members = true
  keeps_jobs = true
  staff_role = Role.manager.rank()  // The lowest rank for an export that takes `Staff`.

  fn rules(before: State, after: State, edit tx: saved_state.Tx) {
    State {
      settings,
      plans,
      names,
      closed_months: _,
      invited_by: _,
      bookings: _,
      dismissals: _,
      statements: _,
    } = after

    (is_manager, today) = (tx.role >= Role.manager.rank(), before.today(tx.now))

    only_own_name = names.all_changes(before.names, (member_id, _, _) => member_id == tx.user_id)
    tx.guard_rule("only a manager can set someone else's name", is_manager or only_own_name)

    is_plan_unchanged =
      settings == before.settings and plans.all_changes(before.plans, (_, _, _) => false)
    kept_plan = tx.keeps_rule(
      "only a manager changes the tiers or the settings",
      is_manager or is_plan_unchanged,
    )
    proved require kept_plan

    booking_rules(before, after, is_manager, today, edit tx)
    step_rules(before, after, is_manager, edit tx)
    request_rules(before, after, edit tx)
    size_rules(before, after, edit tx)
    year_rules(before, after, today, edit tx)
    tier_rules(before, after, today.year_month(), edit tx)
    statement_rules(before, after, is_manager, edit tx)
  }
}

fn booking_rules(
  before: State,
  after: State,
  is_manager: Bool,
  today: Date,
  edit tx: saved_state.Tx,
) {
  stay_with_adviser = after.bookings.all_changes(before.bookings, (_, old_row, new_row) => {
    new_row?.owner == (old_row?.owner else tx.user_id)
  })

  kept_advisers =
    tx.keeps_rule("a booking stays with the adviser who handed it in", stay_with_adviser)
  proved require kept_advisers

  only_own = after.bookings.all_old_rows(before.bookings, row => row.owner == tx.user_id)
  kept_own = tx.keeps_rule("an adviser changes only their own bookings", is_manager or only_own)
  proved require kept_own

  is_approved = after.bookings.all_changes(before.bookings, (_, old_row, new_row) => {
    row = new_row else return true
    counted = counted_details(row)
    counted is none
      or (old_row is some(previous) and counted_details(previous) == counted)
      or (is_manager and row.owner != tx.user_id)
  })

  kept_approval = tx.keeps_rule(
    "figures count only once a manager, who isn't their adviser, accepts them",
    is_approved,
  )
  proved require kept_approval

  not_in_future = after.bookings.all_changes(before.bookings, (_, old_row, new_row) => {
    sold_on = inside(new_row else return true).details.sold_on
    (old_row is some(previous) and inside(previous).details.sold_on == sold_on) or sold_on <= today
  })

  kept_sale_dates = tx.keeps_rule("a sale isn't dated in the future", not_in_future)
  proved require kept_sale_dates
}

// Each change to a booking is one step, which the last event of its history describes.
fn step_rules(before: State, after: State, is_manager: Bool, edit tx: saved_state.Tx) {
  keep_ids = after.bookings.all_changes(before.bookings, (id, old_row, new_row) => {
    row = new_row else return true
    if old_row is some(previous) {
      inside(row).id == inside(previous).id
    } else {
      inside(row).id == id
    }
  })

  kept_ids = tx.keeps_rule("a booking's id is its key", keep_ids)
  proved require kept_ids

  is_recorded = after.bookings.all_changes(before.bookings, (_, old_row, new_row) => {
    row = new_row else return true
    history = inside(row).history
    event = history.last() else return false
    earlier = history[..history.size - 1]
    event.by == tx.user_id
      and event.at == tx.now
      and if old_row is some(previous) {
        earlier == inside(previous).history
      } else {
        earlier.is_empty()
      }
  })

  kept_history =
    tx.keeps_rule("a history is only added to, with who made each change and when", is_recorded)
  proved require kept_history

  in_order = after.bookings.all_changes(before.bookings, (_, old_row, new_row) => {
    row = new_row else return true
    event = inside(row).history.last() else return false
    previous = old_row else return event.action is :hand_in and inside(row).status is :submitted
    inside(previous).status.after(event.action) == inside(row).status
  })

  kept_order = tx.keeps_rule("a status moves only as its step allows", in_order)
  proved require kept_order

  keep_details = after.bookings.all_changes(before.bookings, (_, old_row, new_row) => {
    (some(previous), some(row)) = (old_row, new_row) else return true
    event = inside(row).history.last() else return false
    if event.action is :revise | :correct | :approve {
      event.replaced == inside(previous).details
    } else {
      event.replaced is none and inside(row).details == inside(previous).details
    }
  })

  kept_details =
    tx.keeps_rule("details change only by a step that records the old ones", keep_details)
  proved require kept_details

  // This doesn't ask access.stet, or a mistake there would change the rule too.
  is_allowed = after.bookings.all_changes(before.bookings, (_, _, new_row) => {
    row = new_row else return true
    event = inside(row).history.last() else return false
    is_own = row.owner == tx.user_id
    match event.action {
      :hand_in => is_own and not is_manager
      :revise | :ask | :take_back => is_own
      :withdraw | :cancel => is_own or is_manager
      :accept | :send_back | :correct | :reinstate | :approve | :decline =>
        is_manager and not is_own
    }
  })

  kept_roles = tx.keeps_rule("each step is taken by someone who may take it", is_allowed)
  proved require kept_roles
}

fn request_rules(before: State, after: State, edit tx: saved_state.Tx) {
  are_fair = after.bookings.all_changes(before.bookings, (_, _, new_row) => {
    Booking { details, status, history, .. } = inside(new_row else return true)
    event = history.last() else return false
    asked = event.asked else return event.action is not :ask
    event.action is :ask
      and status is :accepted
      and asked != details
      and asked.reference == details.reference
      and asked.sold_on == details.sold_on
      and not event.note.is_blank()
  })

  kept_fair = tx.keeps_rule(
    "a request has a reason, and is for a change, but not to the reference or the sale date",
    are_fair,
  )
  proved require kept_fair

  are_open = after.bookings.all_changes(before.bookings, (_, old_row, new_row) => {
    (some(previous), some(row)) = (old_row, new_row) else return true
    event = inside(row).history.last() else return false
    match event.action {
      :take_back => inside(previous).has_request()
      :decline => inside(previous).has_request() and not event.note.is_blank()
      :approve => inside(previous).open_request()?.asked == inside(row).details
      else => true
    }
  })

  kept_open = tx.keeps_rule(
    "only an open request is answered, with just what it asked for or with a reason",
    are_open,
  )
  proved require kept_open

  are_own = after.dismissals.all_changes(before.dismissals, (key, _, _) => key.0 == tx.user_id)
  kept_dismissals = tx.keeps_rule("only its adviser dismisses a decline", are_own)
  proved require kept_dismissals
}

// Nothing is ever deleted, so there's a limit to what an adviser can save without a manager.
fn size_rules(before: State, after: State, edit tx: saved_state.Tx) {
  are_short = after.bookings.all_changes(before.bookings, (_, _, new_row) => {
    row = new_row else return true
    row.owner != tx.user_id
      or inside(row).history.size <= max_steps
      or inside(row).status is :withdrawn | :canceled
      or inside(row).history.last()?.action is some(:take_back)
  })

  kept_short = tx.keeps_rule(
    "an adviser can only end a booking, or its request, once its history is full",
    are_short,
  )
  proved require kept_short

  are_few = after.bookings.all_changes(before.bookings, (_, old_row, new_row) => {
    row = new_row else return true
    old_row is not none or after.bookings.count_by(it => it.unaccepted, row.owner) <= max_unaccepted
  })

  kept_few = tx.keeps_rule("an adviser hands in only so many that aren't accepted", are_few)
  proved require kept_few
}

// This doesn't ask share/years.stet, or a mistake there would change the rule too.
fn year_rules(before: State, after: State, today: Date, edit tx: saved_state.Tx) {
  last_year = Int(today.year) + 10
  are_near = after.bookings.all_changes(before.bookings, (_, old_row, new_row) => {
    booking = inside(new_row else return true)
    (was, was_asked): (Details?, Details?) = if old_row is some(previous) {
      (inside(previous).details, inside(previous).open_request()?.asked)
    } else {
      (none, none)
    }

    Details { sold_on, departs_on, .. } = booking.details
    (2000 <= sold_on.year <= last_year or was?.sold_on == sold_on)
      and [departs_on, booking.open_request()?.asked.departs_on else departs_on].all(
        date => 2000 <= date.year <= last_year
          or was?.departs_on == date
          or was_asked?.departs_on == date
      )
  })
    and after.plans.all_changes(
      before.plans,
      (starts, old_row, _) => old_row is not none or 2000 <= starts.year <= last_year,
    )
  kept_years = tx.keeps_rule("a new date's year is from 2000 to ten years after this one", are_near)
  proved require kept_years
}

fn tier_rules(before: State, after: State, this_month: YearMonth, edit tx: saved_state.Tx) {
  // This doesn't ask `plan_locks`, or a mistake there would change the rule too.
  only_open_plans = after.plans.all_changes(before.plans, (starts, old_row, new_row) => {
    not before.prices_closed_month(starts, tx.now)
      or (old_row is not none
        and new_row is not none
        and not before.prices_stated_month(starts, tx.now))
  })

  kept_ended_months = tx.keeps_rule(
    "a month that has ended keeps its tiers, which can be mended until they're on a statement",
    only_open_plans,
  )
  proved require kept_ended_months

  not_own = after.plans.all_changes(
    before.plans,
    (starts, _, _) => not before.would_price_own(starts, private_rows.read_as(tx.user_id)),
  )
  kept_not_own = tx.keeps_rule("nobody sets the tiers for a booking of their own", not_own)
  proved require kept_not_own

  is_same_zone = after.settings.zone == before.settings.zone
  month_after = if is_same_zone { this_month } else { after.today(tx.now).year_month() }
  stay_closed = not before.any_closed_between(month_after, this_month)
    and after.closed_months.all_changes(
      before.closed_months,
      (month, _, noted) => noted is not none and month < this_month,
    )
    and after.bookings.all_old_rows(before.bookings, row => {
      month = ended_month(inside(row), this_month) else return true
      after.closed_months.has(month)
    })

  kept_closed = tx.keeps_rule("a month that has ended with sales isn't reopened", stay_closed)
  proved require kept_closed

  // The second half stops the first tiers from being removed from under a booking.
  are_priced = after.bookings.all_changes(before.bookings, (_, _, new_row) => {
    details = counted_details(new_row else return true) else return true
    after.has_tiers(details.month())
  })
    and after.plans.all_changes(
      before.plans,
      (starts, _, _) => after.has_tiers(starts) or not before.has_any_sales(),
    )
  kept_priced = tx.keeps_rule("an accepted booking's month has tiers", are_priced)
  proved require kept_priced

  // Those test just what has changed. This is what they come to, for every month and booking.
  if not tx.skips_proof {
    proved require every month: YearMonth {
      if before.is_closed(month, this_month) { keeps_same_set(before, after, month) }
    }

    proved require every month: YearMonth {
      if before.is_closed(month, this_month) and before.is_on_statement(month) {
        leaves_month(before, after, month)
      }
    }

    proved require every month: YearMonth {
      if before.has_booking_in(month, tx.user_id) { leaves_month(before, after, month) }
    }

    proved require every month: YearMonth {
      if before.is_closed(month, this_month) { after.is_closed(month, month_after) }
    }

    proved require if before.are_sales_priced() { after.are_sales_priced() }
  }
}

fn statement_rules(before: State, after: State, is_manager: Bool, edit tx: saved_state.Tx) {
  are_fixed = after.statements.all_old_rows(before.statements, _ => false)
    and (after.settings.currency == before.settings.currency or after.statements.size() == 0)
  kept_fixed = tx.keeps_rule("a statement never changes, and nor does its currency", are_fixed)
  proved require kept_fixed

  // Otherwise a trip that has been paid for could go back to waiting, and be taken back.
  keeps_date = after.settings.zone == before.settings.zone
    or after.statements.size() == 0
    or after.today(tx.now) >= before.today(tx.now)
  kept_date = tx.keeps_rule("once there's a statement, the date isn't turned back", keeps_date)
  proved require kept_date

  by_manager = after.statements.all_new_values(
    before.statements,
    row => row.owner,
    owner => is_manager and owner != tx.user_id,
  )
  kept_issuer =
    tx.keeps_rule("a statement is issued by a manager who isn't its adviser", by_manager)
  proved require kept_issuer

  // Testing the number stops one change from adding two statements that are each right alone.
  settles = after.statements.all_changes(before.statements, (key, _, new_row) => {
    row = new_row else return true
    books = before.books(private_rows.read_as(row.owner), tx.now)
    Issued { statement, issued_on, .. } = inside(row)
    key == (row.owner, books.statements.size + 1)
      and statement.amount == books.payable()
      and statement == books.next_statement()  // Its claims say what each figure and line is.
      and issued_on == before.today(tx.now)
  })

  kept_amounts = tx.keeps_rule(
    "a statement is what's earned, minus the earlier statements, line by line",
    settles,
  )
  proved require kept_amounts

  // Its adviser can't ask in the same change, since they don't issue it.
  are_free = after.statements.all_changes(before.statements, (_, _, new_row) => {
    row = new_row else return true
    not before.books(private_rows.read_as(row.owner), tx.now).is_held(inside(row).statement)
  })

  kept_holds =
    tx.keeps_rule("a statement waits for each open request in the months of its lines", are_free)
  proved require kept_holds
}

fn counted_details(row: Private<Booking>) -> Details? {
  booking = inside(row)
  if booking.status is :accepted { booking.details } else { none }
}

// Only the rules may call this, as main.stet claims.
fn inside<T>(row: Private<T>) -> read T {
  from row

  row.read(private_rows.read_as(row.owner)) else panic("that's its owner's Reader")
}
