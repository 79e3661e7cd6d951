// One adviser's month of sales.
import fields
import icons { Icon }
import locale
import time { Date, YearMonth }
import extra/data_table
import ../../share/booking { Details, Status }
import ../../share/money { Currency, Money }
import ../../src/agency
import ../../src/months { Sale }
import ./ladder { Ladder }
import ./layout { Shell }
import ./parts { BookingLink, StageBadge, one_page }
import ./risks { RiskList }
import ./show

view MonthScreen(adviser_id: Text, which: YearMonth) at "/months/{adviser_id}/{which}" in Shell {
  live agency = await Server.agency.get()
  live page = await Server.months.get(adviser_id, which)
  live month = @page.month
  live currency = @agency.currency
  live at_risk = @month.sales.filter(sale => sale.risk is not none)

  <title>"{show.month(which)}, {@page.adviser}"</title>
  <header>
    <hgroup><h1>{show.month(which)}</h1><p>"Sold by {@page.adviser}"</p></hgroup>
    <div class="row">
      if which.plus_months(-1) is some(earlier) {
        <a class="button icon" href="/months/{adviser_id}/{earlier}" aria-label="Previous month">
          <Icon name={icons.chevron_left}/>
        </a>
      }
      if which.plus_months(1) is some(later) and later <= @agency.today.year_month() {
        <a class="button icon" href="/months/{adviser_id}/{later}" aria-label="Next month">
          <Icon name={icons.chevron_right}/>
        </a>
      }
    </div>
  </header>
  <dl class="stats">
    <div>
      <dt>"Sales"</dt>
      <dd>{show.money(@month.total, @currency)}</dd>
      if @month.canceled > 0 {
        <dd>"Not counting {show.money(@month.canceled, @currency)} canceled"</dd>
      }
    </div>
    <div>
      <dt>"Rate"</dt>
      <dd>
        if @month.tiers is none { "No tiers" } else { "{show.rate(@month.rate)}" }
      </dd>
    </div>
    <div><dt>"Earned on departed trips"</dt><dd>{show.money(@month.earned, @currency)}</dd></div>
    <div><dt>"Waiting for departure"</dt><dd>{show.money(@month.waiting, @currency)}</dd></div>
  </dl>
  if @month.tiers is not none {
    <div class="card"><Ladder month={@month} currency={@currency}/></div>
  }
  if not @at_risk.is_empty() {
    <section>
      <h2>"Any one of these cancellations would drop the tier"</h2>
      <RiskList sales={@at_risk} currency={@currency}/>
    </section>
  }
  <section>
    <h2>"Accepted bookings"</h2>
    <SalesTable sales={@month.sales} currency={@currency}/>
  </section>
}

data SaleRow {
  id: Text,
  traveler: Text,
  trip: Text,
  sold_on: Date,
  departs_on: Date,
  has_departed: Bool,
  value: Money,
  commission: Money,
}

SaleRow is fields.Fields

fn sale_row(sale: Sale) -> SaleRow {
  Sale { id, details, commission, has_departed, .. } = sale
  Details { traveler, trip, sold_on, departs_on, value, .. } = details
  SaleRow { id, traveler, trip, sold_on, departs_on, has_departed, value, commission }
}

view SalesTable(sales: List<Sale>, currency: Currency) {
  var query = one_page
  live columns = [
    data_table.column("traveler", "Booking", cell_class: "wrap"),
    data_table.column("sold_on", "Sold", cell_class: "wide-only"),
    data_table.column("departs_on", "Departure"),
    data_table.column("has_departed", "Status", cell_class: "card-top"),
    data_table.column("value", "Value"),
    data_table.column("commission", "Commission"),
  ]
  live table =
    data_table.table(sales.map(sale_row), row => row.id, @columns, @query, on.query: @query = value)

  <data_table.Table table={@table} label="Accepted bookings" empty="There are none in this month.">
    view cell(row, field) {
      match field {
        "traveler" => <BookingLink id={row.id} title={row.traveler} detail={row.trip}/>
        "sold_on" => "{locale.date(row.sold_on)}"
        "departs_on" => "{locale.date(row.departs_on)}"
        "has_departed" => <StageBadge stage={Status.accepted.stage(row.has_departed)}/>
        "value" => "{show.money(row.value, currency)}"
        else => "{show.money(row.commission, currency)}"
      }
    }
  </data_table.Table>
}
