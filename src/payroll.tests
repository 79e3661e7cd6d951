// The CSV of issued statements, which a manager downloads for payroll.
import calls
import csv
import test_tabs { BrowserTab, css }
import server/scenarios { wait }
import ../share/money { Price }
import ../share/tiers { Plan, Tier }
import ./account
import ./helpers {
  accepted, cancel, details, issue_next, manager_with_plan, table_rows, two_tier_plan,
}
import ./main { play }
import ./people { id_of, invited_as_ann }
import ./sample_agency { SampleAgency, make_due_and_debt, sample_agency }

// Gives the heading and then the rows, sorted, with " | " between their cells.
fn downloaded(tab: BrowserTab) -> List<Text> {
  tab.click("Download CSV")
  text = tab.downloads().last()?.text() else panic("nothing was downloaded")
  rows = csv.rows(text.strip_prefix("\u{feff}") else text, ',').map(row => row.join(" | "))
  rows[..1] + rows[1..].sorted()
}

test "a manager issues everyone's statements, and downloads them for payroll"
    with scenarios, test_tabs {
  play(() => {
    SampleAgency { mia, bo, .. } = sample_agency()
    office = mia.open_tab("/statements")
    expect office.texts(css(".due strong")).sorted() == ["$1,200.00", "$1,350.00"]
    office.click("Issue all")
    expect office.is_visible("Issue 2 statements, for $2,550.00 in all?")
    office.set_network(:lost_reply(1))
    office.click("Issue them")
    wait(30s)
    expect office.count(css(".due li")) == 0 and office.count(css(".toast")) == 0
    bos_row: Text = "bo | 1 | 2027-03-01 | 1200.00 | bo@example.com"
    expect downloaded(office)[1..] == ["ann | 1 | 2027-03-01 | 1350.00 | ann@example.com", bos_row]
    office.type("Search", "bo")
    wait(2s)
    expect downloaded(office)[1..] == [bos_row]
    expect table_rows(bo.open_tab("/statements")) == ["Statement 1 | Mar 1, 2027 | $1,200.00"]
  })
}

test "payroll can tell two advisers of one name apart, and a debt from a payment"
    with scenarios, test_tabs {
  play(() => {
    (mia, ann, ann2) =
      (manager_with_plan(two_tier_plan), invited_as_ann("ann"), invited_as_ann("ann2"))
    make_due_and_debt(mia, ann, ann2)
    _ = mia.send(Server.people.set_disabled(id_of(ann2), true))
    office = mia.open_tab("/statements")
    office.click("Issue all")
    office.click("Issue them")
    expect downloaded(office) == [
      "Adviser | Statement | Issued | Amount (USD) | Email",
      "Ann | 1 | 2027-03-01 | 1200.00 | ann@example.com",
      "Ann | 1 | 2027-03-01 | 200.00 | ann2@example.com",
      "Ann | 2 | 2027-03-01 | -200.00 | ann2@example.com",
    ]

    expect downloaded(ann.open_tab("/statements"))
      == ["Adviser | Statement | Issued | Amount (USD)", "Ann | 1 | 2027-03-01 | 1200.00"]
  })
}

type Since = stayed | left | promoted_and_renamed
data Payee { value: Price, is_canceled: Bool, since: Since }
type Payees = List<Payee> where 1 <= it.size <= 3

// At 100%, a statement is for its sale's value.
test "the download gives each statement's exact amount to its own adviser's address" (
  payees: Payees,
) with scenarios, test_tabs {
  set_time_limit(2m)
  play(() => {
    mia = manager_with_plan(Plan { ..two_tier_plan, tiers: [Tier { from: 0, rate: 100 }] })
    var expected = List<Text>()
    for i, Payee { value, is_canceled, since } in payees {
      adviser = invited_as_ann("ann{i}")
      id = accepted(adviser, mia, details("A{i}", value, departs: "2027-02-20"))
      amount = "{value.units / 100}.{(value.units % 100).zero_pad(2)}"
      _ = issue_next(mia, adviser)
      expected.push("Ann | 1 | 2027-03-01 | {amount} | ann{i}@example.com")
      if is_canceled {
        cancel(adviser, id)
        _ = issue_next(mia, adviser)
        expected.push("Ann | 2 | 2027-03-01 | -{amount} | ann{i}@example.com")
      }

      match since {
        :stayed => {}
        :left => _ = mia.send(Server.people.set_disabled(id_of(adviser), true))
        :promoted_and_renamed => {
          _ = mia.send(Server.people.set_role(id_of(adviser), :manager))
          _ = adviser.send(Server.account.rename(calls.Edit.of("Ann", "Bo")))
        }
      }
    }

    expect downloaded(mia.open_tab("/statements"))[1..] == expected.sorted()
  })
}
