// An adviser's earnings at a glance. Their manager sees the same.
import locale
import extra/data_table
import ../../share/money { Currency, Money }
import ../../share/tiers { tier_reached }
import ../../src/agency { Agency }
import ../../src/earnings { Departures, Earnings, MonthTotals, Returned }
import ../../src/months { Month }
import ./declined_alert { DeclinedAlert }
import ./ladder { Ladder }
import ./layout { Shell }
import ./parts { Amount, one_page }
import ./risks { RiskList }
import ./show

view AdviserScreen(id: Text) at "/advisers/{id}" in Shell {
  live agency = await Server.agency.get()
  live earnings = await Server.earnings.get(id)

  <title>{@earnings.adviser}</title>
  <header>
    <hgroup>
      <h1>{@earnings.adviser}</h1><p>"Earnings on {locale.date(@agency.today, :long)}"</p>
    </hgroup>
    <a class="button" href="/bookings?filter=adviser:{id}">"See bookings"</a>
  </header>
  <EarningsView earnings={@earnings} agency={@agency}/>
}

pub view EarningsView(earnings: Earnings, agency: Agency, is_own: Bool = false) {
  live currency = agency.currency
  live month = earnings.this_month

  for booking in earnings.returned { <ReturnedAlert booking={booking}/> }
  for declined in earnings.declined { <DeclinedAlert declined={declined} is_own={is_own}/> }
  <Figures earnings={earnings} currency={@currency}/>
  <article class="card stack">
    <div class="row">
      <h2>"{show.month(@month.month)}: {show.money(@month.total, @currency)} sold"</h2>
      <a class="end" href="/months/{earnings.adviser_id}/{@month.month}">"See this month"</a>
    </div>
    if @month.tiers is none {
      <p class="muted">"No tiers have been set for this month yet."</p>
    }
    <Ladder month={@month} currency={@currency}/>
  </article>
  <div class="columns">
    <section class="wide">
      <h2>"One cancellation from a lower tier"</h2>
      if earnings.at_risk.is_empty() {
        <p class="muted">"No trip that's still to depart would drop a tier if it were canceled."</p>
      }
      for risky in earnings.at_risk {
        <MonthAtRisk adviser_id={earnings.adviser_id} month={risky} currency={@currency}/>
      }
    </section>
    <section>
      <h2>"Waiting, by month of departure"</h2>
      <DepartureBars departures={earnings.departures} currency={@currency}/>
    </section>
  </div>
  <section>
    <h2>"By month of sale"</h2>
    <MonthsTable adviser_id={earnings.adviser_id} months={earnings.months} currency={@currency}/>
  </section>
}

view ReturnedAlert(booking: Returned) {
  <p class="alert warning">
    <span>
      <a href="/bookings/{booking.id}">"{booking.details.reference}, {booking.details.traveler}"</a>
      " was returned: {booking.reason}"
    </span>
  </p>
}

view Figures(earnings: Earnings, currency: Currency) {
  totals = earnings.totals
  trips = earnings.departures.sum(entry => entry.trips)

  <dl class="stats">
    <div>
      <dt>
        if totals.payable < 0 { "To be taken back" } else { "Payable now" }
      </dt>
      <dd><Amount value={totals.payable} currency={currency}/></dd>
      <dd>
        <a href="/statements/{earnings.adviser_id}/{earnings.next_statement}">
          "See the next statement"
        </a>
      </dd>
    </div>
    <div>
      <dt>"Waiting for departure"</dt>
      <dd>{show.money(totals.waiting, currency)}</dd>
      <dd>"On {trips.with_noun("trip", "trips")}"</dd>
    </div>
    <div>
      <dt>"On statements so far"</dt>
      <dd>{show.money(totals.stated, currency)}</dd>
      <dd>{(earnings.next_statement - 1).with_noun("statement", "statements")}</dd>
    </div>
    <div>
      <dt>"Sales in review"</dt>
      <dd>{show.money(totals.in_review, currency)}</dd>
      <dd>"Not counted until accepted"</dd>
    </div>
  </dl>
}

const risks_per_month = 3

view MonthAtRisk(adviser_id: Str, month: Month, currency: Currency) {
  tiers = month.tiers else return
  margin = month.total - tiers[tier_reached(tiers, month.total)].from
  at_risk = month.sales.filter(sale => sale.risk is not none)

  <div class="month-at-risk">
    <p>
      <a href="/months/{adviser_id}/{month.month}">{show.month(month.month)}</a>
      " holds {show.rate(month.rate)} with {show.money(margin, currency)} to spare."
    </p>
    <RiskList sales={at_risk} currency={currency} limit={risks_per_month}/>
    if at_risk.size > risks_per_month {
      <a class="muted" href="/months/{adviser_id}/{month.month}">
        "And {at_risk.size - risks_per_month} more"
      </a>
    }
  </div>
}

view DepartureBars(departures: List<Departures>, currency: Currency) {
  most = departures.map(entry => entry.commission.units).max() else 0

  if departures.is_empty() { <p class="muted">"Nothing is waiting."</p> }
  <ol class="bars">
    for entry in departures {
      <li>
        <span>
          "{show.month(entry.month)} "
          <small class="muted">{entry.trips.with_noun("trip", "trips")}</small>
        </span>
        <span class="number">{show.money(entry.commission, currency)}</span>
        <i style.width="{entry.commission.units * 100 / max(most, 1)}%"></i>
      </li>
    }
  </ol>
}

view MonthsTable(adviser_id: Str, months: List<MonthTotals>, currency: Currency) {
  var query = one_page
  live columns = [
    data_table.column("month", "Month"),
    data_table.column("total", "Sales"),
    data_table.column("rate", "Rate", cell_class: "card-top"),
    data_table.column("earned", "Earned"),
    data_table.column("waiting", "Waiting"),
  ]
  live table =
    data_table.table(months, row => "{row.month}", @columns, @query, on.query: @query = value)

  <data_table.Table table={@table} label="Months" empty="No bookings have been accepted yet.">
    view cell(row, field) {
      match field {
        "month" => <a class="row-link" href="/months/{adviser_id}/{row.month}">
          {show.month(row.month)}
        </a>
        "total" => "{show.money(row.total, currency)}"
        "rate" => "{show.rate(row.rate)}"
        "earned" => "{show.money(row.earned, currency)}"
        else => "{show.money(row.waiting, currency)}"
      }
    }
  </data_table.Table>
}
