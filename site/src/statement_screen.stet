// One statement, or a preview of the next one. It's laid out to be printed too.
import calls
import fields
import icons { Icon }
import locale
import time { Date }
import extra/data_table
import widgets/dialog
import ../../share/money { Currency, Money }
import ../../share/statement { Line, Statement }
import ../../src/agency
import ../../src/statements { Due, Hold }
import ./canceled_trips { CanceledTrips }
import ./layout { Shell }
import ./parts { Amount, BookingLink, one_page }
import ./show

view StatementScreen(
  adviser_id: Text,
  number: Int,
) at "/statements/{adviser_id}/{number}" in Shell {
  live agency = await Server.agency.get()
  live page = await Server.statements.get(adviser_id, number)
  live currency = @agency.currency
  live statement = @page.statement

  <title>"Statement {number} for {@page.adviser}"</title>
  <header>
    <hgroup>
      <h1>"Statement {number} for {@page.adviser}"</h1>
      <p>
        match @page.standing {
          :issued(on, by) => "Issued on {locale.date(on, :long)} by {by}. It will never change."
          :preview(
            _, _,
          ) => "Not issued yet. This is what it would say on {locale.date(@agency.today, :long)}."
        }
      </p>
    </hgroup>
    match @page.standing {
      :issued(_, _) => <button class="no-print" on.click={Window.print()}>
        <Icon name={icons.printer}/>"Print"
      </button>
      :preview(may_issue, holds) => if may_issue
          and holds.is_empty()
          and not @statement.lines.is_empty() {
        <IssueButton class="primary" due={@page.due} adviser={@page.adviser}/>
      }
    }
  </header>
  if @page.standing is :preview(_, holds) and not holds.is_empty() { <HeldAlert holds={holds}/> }
  <dl class="stats">
    <div>
      <dt>"Earned on departed trips"</dt><dd>{show.money(@statement.earned, @currency)}</dd>
    </div>
    <div>
      <dt>"Minus earlier statements"</dt><dd>{show.money(@statement.earlier, @currency)}</dd>
    </div>
    <div>
      <dt>"This statement"</dt><dd><Amount value={@statement.amount} currency={@currency}/></dd>
    </div>
  </dl>
  if @statement.amount < 0 {
    <p class="alert warning">
      "Earlier statements came to more than is now earned, so this amount is owed back."
    </p>
  }
  <section class="lines">
    <h2>"What has changed since the last statement"</h2>
    <Lines statement={@statement} currency={@currency}/>
  </section>
  if not @statement.canceled.is_empty() {
    <CanceledTrips trips={@statement.canceled} currency={@currency}/>
  }
}

view HeldAlert(holds: List<Hold>) {
  <div class="alert warning held">
    <div>
      <p>
        <strong>"This statement is held."</strong>
        " It has a line in a month with an open request to change a booking, so it waits for the decision on:"
      </p>
      <ul>
        for hold in holds {
          <li><a href="/bookings/{hold.booking_id}">"{hold.reference}, {hold.traveler}"</a></li>
        }
      </ul>
    </div>
  </div>
}

pub view IssueButton(due: Due, adviser: Str, ...button) {
  live decision = calls.deciding_on(due)

  <button
    aria-label="Issue {adviser}'s statement"
    on.click={
      // A question is plain text, so it takes a word joiner to keep a minus sign with its amount.
      amount = show.money(due.amount, due.currency).replace("-", "-\u{2060}")
      question = "Issue {adviser} a statement for {amount}?"
      if await dialog.confirm(
        question,
        detail: "It can't be changed afterward.",
        accept: "Issue it",
      ) {
        await Server.statements.issue(@decision.seen)
      }
    }
    ...
  >
    "Issue"
  </button>
}

data LineRow {
  id: Text,
  traveler: Text,
  reference: Text,
  reason: Text,
  sold_on: Date,
  departs_on: Date,
  value: Money,
  rate: Text,
  earned: Money,
  earlier: Money,
  change: Money,
}

LineRow is fields.Fields

fn line_row(line: Line) -> LineRow {
  LineRow {
    id: line.booking_id,
    traveler: line.details.traveler,
    reference: line.details.reference,
    reason: line.reason.label,
    sold_on: line.details.sold_on,
    departs_on: line.details.departs_on,
    value: line.details.value,
    rate: match line.reason {
      :departed => show.rate(line.rate)
      :repriced | :moved | :corrected =>
        show.rate_change(line.earlier_rate else line.rate, line.rate)
      :canceled | :returned | :postponed => "–"
    },
    earned: line.earned,
    earlier: line.earlier,
    change: line.change(),
  }
}

view Lines(statement: Statement, currency: Currency) {
  var query = one_page
  live columns = [
    data_table.column("traveler", "Booking", cell_class: "wrap"),
    data_table.column("reason", "Why", cell_class: "wrap"),
    data_table.column("sold_on", "Sold", cell_class: "wrap"),
    data_table.column("departs_on", "Departure", cell_class: "wrap"),
    data_table.column("value", "Value"),
    data_table.column("rate", "Rate", sortable: false, numeric: true, cell_class: "wrap"),
    data_table.column("earned", "Earned"),
    data_table.column("earlier", "Earlier"),
    data_table.column("change", "Amount", cell_class: "card-top"),
  ]
  live table = data_table.table(
    statement.lines.map(line_row),
    row => row.id,
    @columns,
    @query,
    on.query: @query = value,
  )

  <data_table.Table table={@table} label="Lines" empty="Nothing has changed yet." class="in-pane">
    view cell(row, field) {
      match field {
        "traveler" => <BookingLink id={row.id} title={row.traveler} detail={row.reference}/>
        "sold_on" => "{locale.date(row.sold_on)}"
        "departs_on" => "{locale.date(row.departs_on)}"
        "value" => "{show.money(row.value, currency)}"
        "earned" => "{show.money(row.earned, currency)}"
        "earlier" => "{show.money(row.earlier, currency)}"
        "change" => <strong><Amount value={row.change} currency={currency}/></strong>
        else => "{@table.cell_text(row, field)}"
      }
    }
  </data_table.Table>
}
