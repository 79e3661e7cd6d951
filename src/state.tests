// These tests break each rule in `State.rules` on purpose. The mutations never do, so nothing else
// would notice if a rule were weakened or removed.
import ./helpers { details, month, usual_plan }

fn row(adviser: Str, reference: Str) -> Private<Booking> {
  Private(adviser, Booking {
    id: reference,
    details: details(reference),
    status: :submitted,
    history: [],
  })
}

// Returns whether the rules let `user_id` make this edit, starting from a State in which Ann has
// one booking.
fn is_allowed(user_id: Str, role: Int = 0, make_edit: fn(edit State)) -> Bool {
  var before = State {}
  before.bookings.insert("1", row("ann", "A1"))
  var after = copy before, tx = saved_state.fake_tx(user_id, Moment.epoch(), role)
  make_edit(edit after)
  saved_state.run_rules(before, after, edit tx)
  tx.broken_rule is none  // It's an Error, whose text() is the rule's message, or else its name.
}

test "only a manager can set someone else's name" {
  expect is_allowed("ann", current => current.names.put("ann", "Ann"))
  expect not is_allowed("bo", current => current.names.put("ann", "Ann"))
  expect is_allowed("bo", Role.manager.rank(), current => current.names.put("ann", "Ann"))
}

test "only a manager changes the tiers or the settings" {
  row = PlanRow { tiers: usual_plan.tiers }
  expect is_allowed("mia", Role.manager.rank(), current => current.plans.put(month("2027-04"), row))
  expect not is_allowed("ann", current => current.plans.put(month("2027-04"), row))
  expect is_allowed("mia", Role.manager.rank(), current => current.settings.currency = :eur)
  expect not is_allowed("ann", current => current.settings.currency = :eur)
}

test "a booking stays with the adviser who handed it in" {
  expect is_allowed("ann", current => current.bookings.put("2", row("ann", "A2")))
  expect not is_allowed("bo", current => current.bookings.put("2", row("ann", "A2")))
  expect not is_allowed(each("ann", "bo"), current => current.bookings.put("1", row("bo", "A1")))
  expect not is_allowed("ann", current => current.bookings.remove("1"))
}
