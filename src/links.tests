// The page's links, which are only found to be dead when they're drawn or followed.
import test_tabs { css }
import server/scenarios
import ./helpers { issue_next }
import ./main { play }
import ./people { id_of }
import ./sample_agency { SampleAgency, TwoSales, sample_agency, two_sales }

test "every link in the menu opens its screen, and is then marked as the current one"
    with scenarios, test_tabs {
  set_time_limit(2m)
  (is_manager, width) = (each(false, true), each(390, 1_280))
  play(() => {
    TwoSales { mia, ann, .. } = two_sales()
    tab = (if is_manager { mia } else { ann }).open_tab("/account")
    tab.resize(width, 800)
    var opened = List<Text>()
    for label in tab.texts(css("header nav a")) {
      tab.click(css("header nav a", text: label))
      expect tab.texts(css("header nav [aria-current]")) == [label]
      opened += tab.texts(css("h1"))
    }

    expect opened.join(", ")
      == if is_manager {
        "Your team, Review, Bookings, Statements, Commission plan, People"
      } else {
        "Your earnings, Bookings, Statements, Commission plan"
      }

    // The first link's address is made differently, so it's also tried from screens just loaded.
    (first, title) = if is_manager { ("Team", "Your team") } else { ("Earnings", "Your earnings") }
    for address in ["/bookings", "/plan"] {
      tab.visit(address)
      tab.click(first)
      expect tab.texts(css("h1")) == [title]
    }
  })
}

// A link is drawn with no address if what's put in it doesn't fit, and nothing else tells of that.
test "every link on every screen has an address" with scenarios, test_tabs {
  set_time_limit(2m)
  play(() => {
    SampleAgency { mia, ann, ids, .. } = sample_agency()
    _ = issue_next(mia, ann)
    adviser = id_of(ann)
    addresses: List<Text> = [
      "/", "/review", "/bookings", "/bookings/{ids["J2"]}", "/statements", "/plan", "/people",
      "/account", "/advisers/{adviser}", "/months/{adviser}/2027-01", "/statements/{adviser}/1",
    ]

    for person in [mia, ann] {
      tab = person.open_tab("/account")
      for address in addresses {
        tab.visit(address)
        expect tab.count(css("a[href]")) > 0 and tab.texts(css("a:not([href])")) == []
      }
    }
  })
}
