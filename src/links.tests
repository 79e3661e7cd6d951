// The page's links, which are only found to be dead when they're drawn or followed.
import test_tabs { css }
import server/scenarios
import ./main { play }
import ./sample_agency { TwoSales, two_sales }

test "the first link in the menu opens the first screen" with scenarios, test_tabs {
  play(() => {
    TwoSales { mia, ann, .. } = two_sales()
    tab = ann.open_tab("/bookings")
    tab.click("Earnings")
    expect tab.texts(css("h1")) == ["Your earnings"]
    office = mia.open_tab("/plan")
    office.click("Team")
    expect office.texts(css("h1")) == ["Your team"]
  })
}
