// Small parts that several screens draw.
import editing { Draft }
import time { Date }
import extra/data_table
import ../../share/booking { Stage }
import ../../share/money { Currency, Money }
import ../../share/years { year_problem }
import ./show

// An input and its label. If what's typed is refused, Stet puts the reason after the label, inside
// the div.
pub view Field(label: Str, ...input) {<div><label>{label} <input .../></label></div>}

// The server refuses a far-off year too. But a form would first say that the trip departs before
// it's sold, or that the date can't be read. A date that's `saved` may stay, whatever its year.
pub view DateField(label: Str, edit date: Draft<Date>, today: Date, saved: List<Date> = []) {
  live is_saved = @date.value() is some(typed) and saved.has(typed)

  // With no `min`, Stet may answer an early year with a limit of its own.
  <Field
    label={label}
    type="date"
    min="0001-01-01"
    value={edit @date}
    form-problem={if not @is_saved { typed_year_problem(@date.text(), today) } else { none }}
    required
  />
}

// For the text of a date or a month, which begins with its year.
pub fn typed_year_problem(typed: Str, today: Date) -> Text? {
  year_problem(try typed.cut('-').0.to_int(), today)
}

// For an amount that may be negative, which then stands out.
pub view Amount(value: Money, currency: Currency) {
  <span class="number" class.danger={value < 0}>{show.money(value, currency)}</span>
}

// A table's first cell, which makes its whole row a link to the booking.
pub view BookingLink(id: Str, title: Str, detail: Str) {
  <a class="row-link two-lines" href="/bookings/{id}">{title}<small>{detail}</small></a>
}

pub view StageBadge(stage: Stage) {
  <span class="badge {tone(stage)}">{stage.label}</span>
}

table tone(stage: Stage) -> Literal {
  :returned                => "warning"
  :waiting                 => "primary"
  :departed                => "success"
  :canceled                => "danger"
  :in_review or :withdrawn => ""
}

// For a table that shows every row. With `is_paged: false`, its columns would have fixed widths and
// be cut off in a narrow window.
pub const one_page = data_table.Query { page_size: 1_000_000 }
