// What a booking is, as both the server and the page know it.
import time { Date, YearMonth }
import ./money { Price }

// Only ASCII is allowed, so that a letter from another alphabet can't pass a taken reference off as
// a new one.
pub type Reference = Text
  where is_reference(it), "Enter a reference of up to 30 letters and digits, such as TX-48213."

pub type Label = Text
  where not it.is_blank() and it.char_count() <= 80, "Fill this in, with up to 80 characters."

// What an adviser hands in.
pub data Details {
  reference: Reference,
  traveler: Label,
  trip: Label,
  value: Price,
  sold_on: Date,
  departs_on: Date,
} where sold_on <= departs_on, "A trip can't depart before it's sold."

pub fn Details.month(self) -> YearMonth { @sold_on.year_month() }

fn is_letter_or_digit(byte: u8) -> Bool { byte is 'a'..='z' | 'A'..='Z' | '0'..='9' }

fn is_reference(text: Str) -> Bool {
  text.size <= 30
    and text.bytes.any(is_letter_or_digit)
    and text.bytes.all(
      byte => is_letter_or_digit(byte) or byte is ' ' | '-' | '_' | '/' | '.' | '#'
    )
}

// Two references are the same booking if they have the same key.
pub fn reference_key(reference: Str) -> Text {
  reference.bytes.filter(is_letter_or_digit).utf8_lossy().upper_ascii()
}

expect reference_key(" tx-482/13 ") == "TX48213"
expect is_reference("TX-48213") and is_reference("#7")
expect not is_reference(each("", " - ", "ТХ-48213", "TX\n1", "1234567890123456789012345678901"))

pub table Status | label: Str {
  submitted      | "In review"
  returned       | "Returned"
  accepted       | "Accepted"
  canceled       | "Canceled"
  withdrawn      | "Withdrawn"
}

// A status as the screens show it, which tells an accepted trip that has left from one that hasn't.
pub table Stage | label: Str {
  in_review     | "In review"
  returned      | "Returned"
  waiting       | "Waiting"
  departed      | "Departed"
  canceled      | "Canceled"
  withdrawn     | "Withdrawn"
}

pub table Status.stage(self, has_departed: Bool) -> Stage {
  :submitted | _     => :in_review
  :returned  | _     => :returned
  :accepted  | false => :waiting
  :accepted  | true  => :departed
  :canceled  | _     => :canceled
  :withdrawn | _     => :withdrawn
}

pub table Action | done: Str {
  hand_in        | "handed in"
  revise         | "changed"
  withdraw       | "withdrawn"
  accept         | "accepted"
  send_back      | "returned"
  correct        | "corrected"
  cancel         | "canceled"
  reinstate      | "reinstated"
  ask            | "changed by request"
  take_back      | "taken back"
  approve        | "approved"
  decline        | "declined"
}

// These apply only while a booking has an open request.
pub fn Action.answers_request(self) -> Bool { self is :take_back | :approve | :decline }

// Gives a booking's status after an action, or none if the action doesn't apply to it.
pub table Status.after(self, action: Action) -> Status? {
  :submitted or :returned | :revise              => :submitted
  :submitted or :returned | :withdraw            => :withdrawn
  :submitted              | :accept              => :accepted
  :submitted or :accepted | :send_back           => :returned
  :accepted               | :correct             => :accepted
  :accepted               | :ask or :take_back   => :accepted
  :accepted               | :approve or :decline => :accepted
  :accepted               | :cancel              => :canceled
  :canceled               | :reinstate           => :accepted
  _                       | _                    => none
}

// What must never happen to a booking, whatever the rows above say.
pub proof fn no_step_does_harm(status: Status, action: Action) {
  spec next = status.after(action)

  // Once it's accepted, its adviser can't change it, or free its reference by withdrawing it.
  claim if status is :accepted | :canceled and action is :revise | :withdraw { next is none }

  // It doesn't begin to count without a manager's decision, or come back once it's withdrawn.
  claim if next == some(:accepted) and status != :accepted { action is :accept | :reinstate }
  claim if status == :withdrawn { next is none }

  // It doesn't go on counting once it has been canceled or returned.
  claim if action is :cancel | :send_back { next != some(:accepted) }

  // Canceling and reinstating isn't a way around the review.
  claim if next == some(:canceled) { status == :accepted }
  claim if action == :reinstate and next is not none { status == :canceled }
}

pub type Note = Text where it.char_count() <= 500, "Keep this to 500 characters."

// What an adviser can ask to change in an accepted booking, and why.
pub data Request { traveler: Label, trip: Label, value: Price, departs_on: Date, reason: Note }

pub fn Details.as_request(self, reason: Note) -> Request {
  Request { traveler: @traveler, trip: @trip, value: @value, departs_on: @departs_on, reason }
}

// Returns none if the trip would then depart before it's sold.
pub fn Details.changed_by(self, request: Request) -> Details? {
  Request { traveler, trip, value, departs_on, .. } = request
  if departs_on < @sold_on { return none }
  Details { ..self, traveler, trip, value, departs_on }
}
