// All the bookings that this person may see, to search, filter and sort.
import locale
import extra/data_table { DataTable, FilterOption, Query }
import ../../share/booking { Stage }
import ../../share/money { Currency }
import ../../src/account
import ../../src/agency
import ../../src/booking_list { ListedBooking }
import ./booking_forms { HandInButton }
import ./layout { Shell }
import ./parts { BookingLink, StageBadge }
import ./show

view BookingsScreen(
  edit search: Text = "",
  edit filter: Text = "",
  edit sort: Text = "",
  edit page: Int = 1,
  edit page_size: Int = 25,
) at "/bookings" in Shell {
  live me = await Server.account.me()
  live agency = await Server.agency.get()
  live found = await Server.booking_list.search(Query {
    search: @search,
    filter: @filter,
    sort: @sort,
    page: @page,
    page_size: @page_size,
  })

  live query = Query {
    search: @search,
    filter: @filter,
    sort: @sort,
    page: @page,
    page_size: @page_size,
  }

  live table = data_table.table(
    @found.page.rows,
    row => row.id,
    columns(if @me.role is :manager { @found.advisers } else { none }),
    @query,
    default_sort: "-sold_on",
    server_total: @found.page.total,
    is_loading: @found.page.query != @query,
    on.query: (@search, @filter, @sort, @page, @page_size) = value.parts(),
  )

  <title>"Bookings"</title>
  <header>
    <h1>"Bookings"</h1>
    if @me.role is :adviser { <HandInButton agency={@agency}/> }
  </header>
  <DataTable table={@table} label="Bookings" empty="No bookings have been handed in yet.">
    view cell(row, field) {
      <Cell row={row} field={field} currency={@agency.currency}/>
    }
  </DataTable>
}

// Only a manager has a column of advisers.
fn columns(advisers: List<FilterOption>?) -> List<data_table.Column> {
  stages = Stage.all.map(stage => FilterOption { value: stage.name, label: stage.label })
  var all: List<data_table.Column> = [
    data_table.column("traveler", "Booking", cell_class: "wrap"),
    data_table.column("reference", "Reference"),
    data_table.column("sold_on", "Sold", cell_class: "wide-only"),
    data_table.column("departs_on", "Departure"),
    data_table.column("stage", "Status", options: stages, cell_class: "card-top"),
    data_table.column("value", "Value"),
    data_table.column("commission", "Commission"),
  ]

  if advisers is some(options) {
    all.insert(2, data_table.column("adviser", "Adviser", options: options))
  }

  all
}

view Cell(row: ListedBooking, field: Str, currency: Currency) {
  match field {
    "traveler" => <BookingLink id={row.id} title={row.traveler} detail={row.trip}/>
    "reference" => "{row.reference}"
    "adviser" => "{row.adviser}"
    "sold_on" => "{locale.date(row.sold_on)}"
    "departs_on" => "{locale.date(row.departs_on)}"
    "stage" => <span class="badges">
      <StageBadge stage={row.stage}/>
      if row.has_request { " " <span class="badge warning">"Change requested"</span> }
    </span>
    "value" => "{show.money(row.value, currency)}"
    else => "{row.commission.map(amount => show.money(amount, currency)) else "–"}"
  }
}
