// Which months have sales, statements or a manager's own bookings, and so which tiers can't be
// changed. The spec functions read the rows themselves, so the claims also show that the indexes
// miss none.
part of state

// A canceled booking is included, since it may be reinstated.
pub spec fn State.has_sales_now(self, month: YearMonth) -> Bool {
  any id: Text {
    @bookings.row(id) is some(row) and is_sale_in(inside(row), month)
  }
}

pub spec fn is_sale_in(booking: Booking, month: YearMonth) -> Bool {
  sold_on = booking.details.sold_on
  booking.status is :accepted | :canceled
    and sold_on.year == month.year
    and sold_on.month == month.month
}

// A closed month is one that has ended with sales, even if they've since been returned or moved.
pub spec fn State.is_closed(self, month: YearMonth, this_month: YearMonth) -> Bool {
  month < this_month and @has_or_ended_with_sales(month)
}

pub spec fn State.has_or_ended_with_sales(self, month: YearMonth) -> Bool {
  @has_sales_now(month) or @closed_months.row(month) is not none
}

// This goes by the sale date that each line recorded, wherever its booking has moved since.
pub spec fn State.is_on_statement(self, month: YearMonth) -> Bool {
  any key: (Text, Int) {
    @statements.row(key) is some(row) and has_line_in(inside(row).statement.lines, month)
  }
}

pub spec fn has_line_in(lines: [Line], month: YearMonth) -> Bool {
  any line in lines { line.details.sold_on.year_month() == month }
}

// Any booking that isn't withdrawn may yet be paid.
pub spec fn State.has_booking_in(self, month: YearMonth, adviser_id: Str) -> Bool {
  any id: Text {
    @bookings.row(id) is some(row)
      and row.owner == adviser_id
      and inside(row).status != :withdrawn
      and inside(row).details.sold_on.year_month() == month
  }
}

// Whether tiers that start in one month would last until another.
pub spec fn State.would_price(self, starts: YearMonth, month: YearMonth) -> Bool {
  starts <= month and every other: YearMonth {
    @plans.row(other) is none or other <= starts or other > month
  }
}

// Fixed tiers can't be changed at all, and the Plan screen uses the same word.
pub data PlanLocks { prices_closed_month: Bool = false, is_fixed: Bool = false }

pub fn State.plan_locks(self, starts: YearMonth, now: Moment) -> PlanLocks {
  if not @prices_closed_month(starts, now) { return PlanLocks {} }
  PlanLocks { prices_closed_month: true, is_fixed: @prices_stated_month(starts, now) }
}

// Whether tiers that start in this month would price one that's closed. Such tiers can't be added
// or removed.
pub fn State.prices_closed_month(self, starts: YearMonth, now: Moment) -> Bool {
  claim result == any month: YearMonth {
    @is_closed(month, @today(now).year_month()) and @would_price(starts, month)
  }

  this_month = @today(now).year_month()
  @any_closed_between(starts, min(@next_plan_start(starts) else this_month, this_month))
}

// Whether a statement has a line in any month that these tiers price, up to this one.
pub fn State.prices_stated_month(self, starts: YearMonth, now: Moment) -> Bool {
  claim result == any month: YearMonth {
    month <= @today(now).year_month() and @is_on_statement(month) and @would_price(starts, month)
  }

  (this_month, next) = (@today(now).year_month(), @next_plan_start(starts))
  var month = starts
  while month <= this_month and next != month {
    invariant starts <= month and if next is some(end) { month <= end }
    invariant every earlier: YearMonth {
      not (starts <= earlier < month and @is_on_statement(earlier))
    }

    if @index_finds_lines(month) { return true }
    month = month.plus_months(1) else return false
  }

  false
}

// Whether tiers that start in this month would price a booking of the person whom `reader` is for.
pub fn State.would_price_own(self, starts: YearMonth, reader: Reader) -> Bool {
  claim result == any month: YearMonth {
    @has_booking_in(month, reader.owner) and @would_price(starts, month)
  }

  next = @next_plan_start(starts)
  for row in @bookings.all_with_key(it => it.adviser, reader.owner).values() {
    booking = row.read(reader) else panic("these rows were found by their owner")
    month = booking.details.month()
    if booking.status is :withdrawn or month < starts { continue }
    if next is some(end) and end <= month { continue }
    prove @has_booking_in(month, reader.owner) and @would_price(starts, month)
    return true
  }

  false
}

// Whether it's still a closed month in this zone, as it may be in the first hours of the next.
pub fn State.would_reopen(self, zone: Str, now: Moment) -> Bool {
  @any_closed_between(date_in(zone, now).year_month(), @today(now).year_month())
}

// Pass this a booking as it was before it was changed, so that its month stays closed without it.
pub fn State.keep_month_closed(edit self, booking: Booking, this_month: YearMonth) {
  claim keeps_closed(old self, self, booking, this_month)

  if ended_month(booking, this_month) is some(month) { @closed_months.put(month, ClosedMonth {}) }
}

// The months that are noted as closed are those that were, and any that this booking closes.
pub spec fn keeps_closed(
  before: State,
  after: State,
  booking: Booking,
  this_month: YearMonth,
) -> Bool {
  every month: YearMonth {
    (after.closed_months.row(month) is not none)
      == (before.closed_months.row(month) is not none or ended_month(booking, this_month) == month)
  }
}

// Gives the month that this booking closes, if there is one.
fn ended_month(booking: Booking, this_month: YearMonth) -> YearMonth? {
  month = booking.details.month()
  if booking.status is :accepted | :canceled and month < this_month { month } else { none }
}

// Whether a month from `from` up to `end`, which is no later than this one, is closed.
fn State.any_closed_between(self, from: YearMonth, end: YearMonth) -> Bool {
  claim result == any month: YearMonth { from <= month < end and @has_or_ended_with_sales(month) }

  var month = from
  while month < end {
    invariant from <= month
    invariant every earlier: YearMonth {
      not (from <= earlier < month and @has_or_ended_with_sales(earlier))
    }

    if @index_finds_sales(month) or @closed_months.has(month) { return true }
    month = month.plus_months(1) else panic("there's a later month")
  }

  false
}

pub fn State.next_plan_start(self, after: YearMonth) -> YearMonth? {
  claim if result is some(next) { next > after and @plans.row(next) is not none }
  claim every starts: YearMonth {
    if starts > after and @plans.row(starts) is not none { result is some(next) and next <= starts }
  }

  @plans.all().keys().first_where(starts => starts > after)
}

fn State.index_finds_sales(self, month: YearMonth) -> Bool {
  claim result == @has_sales_now(month)

  @bookings.count_by(it => it.priced_month, month) > 0
}

fn State.index_finds_lines(self, month: YearMonth) -> Bool {
  claim result == @is_on_statement(month)

  @statements.count_by(it => it.line_month, month) > 0
}

pub fn State.has_any_sales(self) -> Bool {
  claim every id: Text {
    if @bookings.row(id) is some(row) and inside(row).status is :accepted { result }
  }

  not @bookings.all_by(it => it.priced_month).limit(1).keys().is_empty()
}

pub spec fn have_begun(plans: store.Table<YearMonth, PlanRow>, month: YearMonth) -> Bool {
  opaque

  any starts: YearMonth { starts <= month and plans.row(starts) is not none }
}

// Whether any tiers have begun by this month, and so price it.
pub fn State.has_tiers(self, month: YearMonth) -> Bool {
  claim result == have_begun(@plans, month)
  claim result == (plan_for(@all_plans(), month) is not none)

  @plans.all().keys().any(starts => starts <= month)
}

// No set of tiers that prices this month, or that would, has been added, changed or removed.
pub spec fn leaves_month(before: State, after: State, month: YearMonth) -> Bool {
  every starts: YearMonth {
    if before.would_price(starts, month) { after.plans.row(starts) == before.plans.row(starts) }
  }
}

// So the ledger finds the same tiers for that month as it did before.
pub proof fn month_keeps_tiers(before: State, after: State, month: YearMonth) {
  require leaves_month(before, after, month)

  claim plan_for(after.all_plans(), month) == plan_for(before.all_plans(), month)

  finds_plan_in_force(before, month)
  finds_plan_in_force(after, month)
}

// No set that prices this month, or that would, has been added or removed.
spec fn keeps_same_set(before: State, after: State, month: YearMonth) -> Bool {
  every starts: YearMonth {
    if before.would_price(starts, month) {
      (after.plans.row(starts) is none) == (before.plans.row(starts) is none)
    }
  }
}

spec fn State.are_sales_priced(self) -> Bool {
  every id: Text {
    if @bookings.row(id) is some(row) and inside(row).status is :accepted {
      have_begun(@plans, inside(row).details.month())
    }
  }
}

pub proof fn new_agency_is_priced() { claim State {}.are_sales_priced() }
