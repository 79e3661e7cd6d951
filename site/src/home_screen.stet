// The first screen: an adviser's own earnings, or a manager's view of everyone's.
import avatar { Avatar }
import icons { Icon }
import locale
import extra/data_table
import ../../share/money { Currency, payout }
import ../../src/agency { Agency }
import ../../src/home { Team, TeamRow }
import ./booking_forms { HandInButton }
import ./declined_alert { DeclinedAlert }
import ./earnings_screen { EarningsView }
import ./layout { Shell }
import ./parts { Amount, one_page }
import ./show

view HomeScreen() at "/" in Shell {
  live agency = await Server.agency.get()
  live home = await Server.home.get()
  live title = if @home is :adviser(_) { "Your earnings" } else { "Your team" }

  <title>{@title}</title>
  <header>
    <hgroup><h1>{@title}</h1><p>{locale.date(@agency.today, :full)}</p></hgroup>
    if @home is :adviser(_) { <HandInButton agency={@agency}/> }
  </header>
  match @home {
    :adviser(earnings) => <EarningsView earnings={earnings} agency={@agency} is_own={true}/>
    :manager(team) => <TeamView team={team} agency={@agency}/>
  }
}

view TeamView(team: Team, agency: Agency) {
  currency = agency.currency
  rows = team.advisers
  due = payout(rows.map(row => row.totals.payable))

  for declined in team.declined { <DeclinedAlert declined={declined} is_own={true}/> }
  if not team.has_tiers or not team.has_invited { <GettingStarted team={team}/> }
  <dl class="stats">
    <div>
      <dt>"Sold in {show.month(agency.today.year_month())}"</dt>
      <dd>{show.money(rows.sum(row => row.sold), currency)}</dd>
      <dd><a href="/bookings">"See bookings"</a></dd>
    </div>
    <div>
      <dt>"Sales in review"</dt>
      <dd>{show.money(rows.sum(row => row.totals.in_review), currency)}</dd>
      <dd><a href="/review">"Review them"</a></dd>
    </div>
    <div>
      <dt>"Payable now"</dt>
      <dd>{show.money(due.payable, currency)}</dd>
      <dd><a href="/statements">"Issue statements"</a></dd>
    </div>
    if due.owed_back > 0 {
      <div>
        <dt>"Owed back"</dt>
        <dd class="danger">{show.money(due.owed_back, currency)}</dd>
        <dd>"Not taken off what's payable"</dd>
      </div>
    }
    <div>
      <dt>"Waiting for departure"</dt>
      <dd>{show.money(rows.sum(row => row.totals.waiting), currency)}</dd>
      <dd>"Commission still to come"</dd>
    </div>
  </dl>
  <section>
    <h2>"Advisers"</h2>
    <TeamTable rows={rows} currency={currency}/>
  </section>
}

view GettingStarted(team: Team) {
  <article class="card stack">
    <h2>"Getting started"</h2>
    <ol class="list steps">
      <SetupStep href="/plan" is_done={team.has_tiers}>
        "Set your tiers, currency and time zone"
      </SetupStep>
      <SetupStep href="/people" is_done={team.has_invited}>"Invite your advisers"</SetupStep>
    </ol>
  </article>
}

view SetupStep(href: Href, is_done: Bool, children: view()) {
  <li>
    <Icon name={if is_done { icons.circle_check } else { icons.circle }}/>
    <div><a href={href}>children()</a></div>
    if is_done { <span class="badge success">"Done"</span> }
  </li>
}

view TeamTable(rows: List<TeamRow>, currency: Currency) {
  var query = one_page
  live columns = [
    data_table.column("name", "Adviser"),
    data_table.column("sold", "Sold this month"),
    data_table.column("rate", "Rate", cell_class: "card-top"),
    data_table.column("short_by", "To next tier", numeric: true),
    data_table.column("totals.in_review", "In review"),
    data_table.column("totals.payable", "Payable"),
    data_table.column("totals.waiting", "Waiting"),
  ]
  live table = data_table.table(
    rows,
    row => row.id,
    @columns,
    @query,
    default_sort: "name",
    on.query: @query = value,
  )

  <data_table.Table
    table={@table}
    label="Advisers"
    empty="Advisers appear here once they hand in a booking."
  >
    view cell(row, field) {
      match field {
        "name" => <a class="row-link person" href="/advisers/{row.id}">
          <Avatar name={row.name}/>{row.name}
        </a>
        "sold" => "{show.money(row.sold, currency)}"
        "rate" => "{show.rate(row.rate)}"
        "short_by" => "{row.short_by.map(gap => show.money(gap, currency)) else "–"}"
        "totals.in_review" => "{show.money(row.totals.in_review, currency)}"
        "totals.payable" => <Amount value={row.totals.payable} currency={currency}/>
        else => "{show.money(row.totals.waiting, currency)}"
      }
    }
  </data_table.Table>
}
