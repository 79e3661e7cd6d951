// What a statement says. It holds its own copy of each figure, so nothing that happens to a booking
// later can change it.
import time { Date }
import ./booking { Details }
import ./money { Money, Rate }

// Why a booking's commission differs from what the earlier statements gave it.
pub table Reason | label: Str {
  departed       | "Departed"
  repriced       | "Month repriced"
  moved          | "Sale date corrected"
  corrected      | "Value corrected"
  canceled       | "Canceled"
  returned       | "No longer accepted"
  postponed      | "Departure postponed"
}

// `earned` is all that the booking has now earned, and `earlier` is what earlier statements gave
// it.
pub data Line {
  key booking_id: Text,
  details: Details,
  reason: Reason,
  rate: Rate,
  earlier_rate: Rate?,
  earned: Money,
  earlier: Money,
}

pub fn Line.change(self) -> Money { @earned - @earlier }

// A canceled booking that was sold in a month whose repricing takes money back.
pub data CanceledTrip {
  key booking_id: Text,
  reference: Text,
  traveler: Text,
  value: Money,
  sold_on: Date,
  canceled_on: Date,
}

// `earned` is the commission on all of the adviser's departed trips, and `earlier` is the total of
// their earlier statements. There's a line for each booking whose commission has changed.
// `canceled` only explains those, and is empty in a statement from before it was added.
pub data Statement {
  number: Int,
  earned: Money,
  earlier: Money,
  amount: Money,
  lines: List<Line>,
  canceled: List<CanceledTrip> = [],
} where amount == earned - earlier and amount == lines.sum(line => line.change())

// This fails if the `where` above is weakened, which no correct statement would show.
pub proof fn every_statement_adds_up(statement: Statement) {
  claim statement.amount.units == statement.earned.units - statement.earlier.units
  claim statement.amount.units
    == statement.lines.sum(line => line.earned.units - line.earlier.units)
}
