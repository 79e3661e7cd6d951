// The statements that are ready to issue, and those that have been. A manager sees everyone's.
import avatar { Avatar }
import calls
import csv
import icons { Icon }
import locale
import extra/data_table { DataTable }
import widgets/dialog
import widgets/toasts
import ../../share/money { Currency, payout }
import ../../src/account
import ../../src/agency
import ../../src/people
import ../../src/statements { ListedDue, ListedStatement }
import ./layout { Shell }
import ./parts { Amount }
import ./show
import ./statement_screen { IssueButton }

view StatementsScreen() at "/statements" in Shell {
  live me = await Server.account.me()
  live agency = await Server.agency.get()
  live list = await Server.statements.list()
  live issuable = @list.next.filter(listed => listed.may_issue and not listed.is_held)
  live held = @list.next.filter(listed => listed.is_held)

  <title>"Statements"</title>
  <header>
    <hgroup>
      <h1>"Statements"</h1>
      <p>
        "Each is the commission now earned on departed trips, minus everything on earlier statements."
      </p>
    </hgroup>
    if not @issuable.is_empty() and @issuable.size + @held.size > 1 {
      <button class="primary" on.click={await issue_all(@issuable, @held)}>"Issue all"</button>
    }
  </header>
  <section>
    <h2>"Not issued yet"</h2>
    if @list.next.is_empty() {
      <p class="muted">"Nothing has changed since the last statement."</p>
    }
    <ul class="list due">
      for listed in @list.next key listed.due.adviser_id {
        <DueRow listed={listed}/>
      }
    </ul>
  </section>
  <section>
    <h2>"Issued"</h2>
    <IssuedTable
      issued={@list.issued}
      currency={@agency.currency}
      is_manager={@me.role is :manager}
    />
  </section>
}

// `shown` is what the question totals, so a statement that has changed since then is refused.
fn issue_all(take shown: List<ListedDue>, take held: List<ListedDue>) {
  (total, currency) = (payout(shown.map(listed => listed.due.amount)), shown[0].due.currency)
  (payable, owed_back) =
    (show.money(total.payable, currency), show.money(total.owed_back, currency))
  count = shown.size.with_noun("statement", "statements")
  question = if total.owed_back > 0 {
    "Issue {count}, with {payable} payable and {owed_back} owed back?"
  } else {
    "Issue {count}, for {payable} in all?"
  }

  left_out = held.map(listed => " {listed.adviser}'s statement is held, and is left out.").join("")
  if not await dialog.confirm(
    question,
    detail: "They can't be changed afterward.{left_out}",
    accept: "Issue them",
  ) {
    return
  }

  for listed in shown {
    // allow(unchecked-edit): This is the copy that the question totaled, and no refresh changes it.
    await Server.statements.issue(calls.Seen.of(listed.due)) catch error {
      toasts.show("{listed.adviser}: {error.message}", kind: :error, duration: 0s)
    }
  }
}

view DueRow(listed: ListedDue) {
  live due = listed.due

  <li>
    <Avatar name={listed.adviser}/>
    <div>
      <a href="/statements/{@due.adviser_id}/{@due.number}">
        "Statement {@due.number} for {listed.adviser}"
      </a>
      <small>{@due.lines.size.with_noun("booking", "bookings")}</small>
    </div>
    <strong><Amount value={@due.amount} currency={@due.currency}/></strong>
    if listed.is_held {
      <span class="badge warning">"Held"</span>
    } else if listed.may_issue {
      <IssueButton due={@due} adviser={listed.adviser}/>
    }
  </li>
}

view IssuedTable(issued: List<ListedStatement>, currency: Currency, is_manager: Bool) {
  live columns = [
    data_table.column("title", "Statement", has_data: false),
    data_table.column("adviser", "Adviser", filter: is_manager, hidden: not is_manager),
    data_table.column("issued_on", "Issued"),
    data_table.column("amount", "Amount"),
  ]
  live table = data_table.table(
    issued.reversed(),  // so that the later of two on one day comes first
    row => "{row.adviser_id}/{row.number}",
    @columns,
    default_sort: "-issued_on",
  )

  <DataTable table={@table} label="Issued statements" empty="No statements have been issued yet.">
    view buttons() {
      <button
        disabled={issued.is_empty()}
        on.click={await download(@table.matching_rows(), currency, is_manager)}
      >
        <Icon name={icons.download}/>"Download CSV"
      </button>
    }
    view cell(row, field) {
      match field {
        "title" => <a class="row-link" href="/statements/{row.adviser_id}/{row.number}">
          "Statement {row.number}"
        </a>
        "issued_on" => "{locale.date(row.issued_on)}"
        "amount" => <Amount value={row.amount} currency={currency}/>
        else => "{@table.cell_text(row, field)}"
      }
    }
  </DataTable>
}

// A manager's has addresses too, since two advisers may share a name. Only managers may list those.
fn download(take rows: List<ListedStatement>, currency: Currency, is_manager: Bool) {
  everyone = if is_manager { await Server.people.list() } else { [] }
  emails = Map.of(everyone, person => (person.id, person.email))
  var sheet = csv.Writer.for_people(',', [:words, :general, :general, :general, :words])
  var heading: List<Text> = ["Adviser", "Statement", "Issued", "Amount ({currency.code})"]
  if is_manager { heading.push("Email") }
  sheet.write_row(heading)
  for row in rows {
    var cells: List<Text> = [row.adviser, "{row.number}", "{row.issued_on}", "{row.amount}"]
    if is_manager {
      cells.push(emails.get(row.adviser_id) else panic("a leaver's account stays"))
    }

    sheet.write_row(cells)
  }

  // Excel needs the mark at the start to read accented names.
  Files.download(Files.from_bytes("statements.csv", "text/csv", "\u{feff}{sheet.take_text()}"))
}
