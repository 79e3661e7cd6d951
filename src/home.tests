import test_tabs { css }
import server/scenarios { wait }
import ./account { signed_in }
import ./helpers { issue_next, table_rows, usual_plan }
import ./main { play }
import ./people { invited }
import ./plans
import ./sample_agency { SampleAgency, sample_agency }

test "a manager sees the whole team, and an adviser only themselves" with scenarios, test_tabs {
  play(() => {
    SampleAgency { mia, bo, .. } = sample_agency()
    tab = mia.open_tab("/")
    expect tab.texts(css(".stats dt + dd")) == ["$4,000.00", "$7,500.00", "$2,550.00", "$1,180.00"]
    _ = issue_next(mia, bo)
    wait(2s)
    expect table_rows(tab) == [
      "a ann | $4,000.00 | 5% | $6,000.00 | $7,500.00 | $1,350.00 | $1,180.00",
      "b bo | $0.00 | 5% | $10,000.00 | $0.00 | $0.00 | $0.00",
    ]

    tab.click(css("tbody a", showing: "ann"))
    anns_address = tab.address()
    tab.click("See bookings")
    expect table_rows(tab).size == 8

    own = bo.open_tab("/")
    expect own.texts(css(".stats dt + dd")) == ["$0.00", "$0.00", "$1,200.00", "$0.00"]
    expect own.texts(css("header nav a")) == ["Earnings", "Bookings", "Statements", "Plan"]
    own.visit(anns_address)
    expect own.is_visible("There's nothing of yours at this address.")
  })
}

test "a new agency's manager is shown what to do first" with scenarios, test_tabs {
  play(() => {
    mia = signed_in("mia")
    tab = mia.open_tab("/")
    expect tab.is_visible("Getting started") and not tab.is_visible("Done")
    expect invited("ann").open_tab("/").is_visible("No tiers have been set for this month yet.")
    wait(2s)
    expect tab.texts(css(".steps li:has(.badge) a")) == ["Invite your advisers"]
    mia.send(Server.plans.add(usual_plan))
    wait(2s)
    expect not tab.is_visible("Getting started")
  })
}
