// The part of a statement that names the canceled trips behind its deductions.
import fields
import locale
import time { Date, YearMonth }
import extra/data_table
import ../../share/money { Currency, Money }
import ../../share/statement { CanceledTrip }
import ./parts { BookingLink, one_page }
import ./show

// The trips come in order of sale, so their months do too.
pub view CanceledTrips(trips: List<CanceledTrip>, currency: Currency) {
  <section class="canceled-trips">
    <h2>"Canceled trips in repriced months"</h2>
    for month in Set.of(trips.map(month_of)) key "{month}" {
      <h3>{show.month(month)}</h3>
      <MonthTable
        month={month}
        trips={trips.filter(trip => month_of(trip) == month)}
        currency={currency}
      />
    }
  </section>
}

fn month_of(trip: CanceledTrip) -> YearMonth { trip.sold_on.year_month() }

data TripRow { id: Text, traveler: Text, reference: Text, value: Money, canceled_on: Date }

TripRow is fields.Fields

fn trip_row(trip: CanceledTrip) -> TripRow {
  CanceledTrip { booking_id, traveler, reference, value, canceled_on, .. } = trip
  TripRow { id: booking_id, traveler, reference, value, canceled_on }
}

// The widths line one month's columns up with the next's.
view MonthTable(month: YearMonth, trips: List<CanceledTrip>, currency: Currency) {
  var query = one_page
  live columns = [
    data_table.column("traveler", "Booking", sortable: false, cell_class: "wrap"),
    data_table.column("value", "Value", sortable: false, width: 160),
    data_table.column("canceled_on", "Canceled", sortable: false, width: 140, cell_class: "wrap"),
  ]
  live table =
    data_table.table(trips.map(trip_row), row => row.id, @columns, @query, on.query: @query = value)

  <data_table.Table table={@table} label="Canceled trips sold in {show.month(month)}">
    view cell(row, field) {
      match field {
        "traveler" => <BookingLink id={row.id} title={row.traveler} detail={row.reference}/>
        "value" => "{show.money(row.value, currency)}"
        else => "{locale.date(row.canceled_on)}"
      }
    }
  </data_table.Table>
}
