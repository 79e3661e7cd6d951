// Small parts that several screens draw.
import extra/data_table
import ../../share/booking { Stage }
import ../../share/money { Currency, Money }
import ./show

// An input and its label. If what's typed is refused, Stet puts the reason after the label, inside
// the div.
pub view Field(label: Str, ...input) {<div><label>{label} <input .../></label></div>}

// For an amount that may be negative, which then stands out.
pub view Amount(value: Money, currency: Currency) {
  <span class="number" class.danger={value < 0}>{show.money(value, currency)}</span>
}

// A table's first cell, which makes its whole row a link to the booking.
pub view BookingLink(id: Str, title: Str, detail: Str) {
  <a class="row-link two-lines" href="/bookings/{id}">{title}<small>{detail}</small></a>
}

pub view StageBadge(stage: Stage) {
  <span class="badge {tone(stage)}">{stage.label}</span>
}

table tone(stage: Stage) -> Literal {
  :returned                => "warning"
  :waiting                 => "primary"
  :departed                => "success"
  :canceled                => "danger"
  :in_review or :withdrawn => ""
}

// For a table that shows every row. With `is_paged: false`, its columns would have fixed widths and
// be cut off in a narrow window.
pub const one_page = data_table.Query { page_size: 1_000_000 }
