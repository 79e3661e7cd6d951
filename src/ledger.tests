import ./helpers { day, month, sale, usual_plan }
import ./slow_model { Drawn, Step, booking_from, date_at }

fn february() -> List<Booking> {
  [
    sale("gone", 6_000, "2027-02-01", "2027-02-20"),
    sale("large", 4_000, "2027-02-28", "2027-03-10"),
    sale("small", 500, "2027-02-14", "2027-08-01"),
    sale("march", 1_000, "2027-03-01", "2027-08-01"),
    Booking { ..sale("unseen", 50_000, "2027-02-03", "2027-02-04"), status: :submitted },
  ]
}

test "a month's sales set one rate, and a trip is earned from the day after it departs" {
  on_the_day = Ledger(february(), [usual_plan], day("2027-03-10"))
  expect on_the_day.sales_in(month("2027-02")) == 10_500
  expect (on_the_day.earned(), on_the_day.waiting()) == (480, 320 + 40 + 50)
  next_day = Ledger(february(), [usual_plan], day("2027-03-11"))
  expect (next_day.earned(), next_day.waiting()) == (800, 90)
}

test "a cancellation that leaves the month exactly on its threshold keeps the tier" {
  bookings = february()
  ledger = Ledger(bookings, [usual_plan], day("2027-03-01"))
  expect bookings.filter(it => ledger.holds_up_tier(it)).map(it => it.id) == ["gone", "large"]
  expect ledger.loss_if_canceled(bookings[1])
    == Loss { rate: 8, rate_after: 5, own: 320, repriced: 180 + 15, off_statement: 180 }
}

test "the totals, and the cost of each cancellation, match the slow model" (
  drawn: List<Drawn>,
  today: Step,
) {
  bookings = List.filled_by(drawn.size, i => booking_from(i, drawn[i]))
  (date, far_future) = (date_at(today * 2), day("9999-12-31"))
  ledger = Ledger(bookings, slow_model.plans, date)
  in_all = slow_model.earned(bookings, far_future)
  expect ledger.earned().units == slow_model.earned(bookings, date)
  expect (ledger.earned() + ledger.waiting()).units == in_all

  for i, booking in bookings[..min(bookings.size, 8)] {
    var after = copy bookings
    after[i].status = :canceled
    sold_on = booking.details.sold_on
    expect ledger.holds_up_tier(booking)
      == (slow_model.rate(after, sold_on) < slow_model.rate(bookings, sold_on))
    if booking.status is not :accepted { continue }
    loss = ledger.loss_if_canceled(booking)
    expect (loss.own + loss.repriced).units == in_all - slow_model.earned(after, far_future)
    expect (ledger.earned() - loss.off_statement).units == slow_model.earned(after, date)
  }
}

test "what approving a request would do matches the slow model" (
  drawn: List<Drawn>,
  wanted: Drawn,
  today: Step,
) {
  bookings = List.filled_by(drawn.size, i => booking_from(i, drawn[i]))
  (date, far_future) = (date_at(today * 2), day("9999-12-31"))
  ledger = Ledger(bookings, slow_model.plans, date)
  for i, booking in bookings[..min(bookings.size, 8)] {
    if booking.status is not :accepted { continue }
    var after = copy bookings
    after[i].details = booking_from(i, Drawn { ..wanted, sold: drawn[i].sold }).details
    gain = ledger.gain_if_approved(booking, after[i].details)
    expect gain.rate_after.units == slow_model.rate(after, booking.details.sold_on)
    earned = slow_model.earned(after, date)
    expect (ledger.earned() + gain.earned).units == earned
    expect (ledger.waiting() + gain.waiting).units == slow_model.earned(after, far_future) - earned
  }
}
