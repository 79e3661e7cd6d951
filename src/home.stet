// The first screen: an adviser's own earnings, or a manager's view of everyone's.
import fields
import server/backend { Now, User }
import ../share/money { Money, Rate }
import ../share/tiers { next_tier, plan_for }
import ./access { Viewer }
import ./account
import ./declines { Declined, undismissed }
import ./earnings { Earnings, Totals, are_earnings_of, earnings_of, totals }
import ./state { State }

// `sold`, `rate` and `short_by` are this month's. `short_by` is none in the top tier.
pub data TeamRow { id: Text, name: Text, sold: Money, rate: Rate, short_by: Money?, totals: Totals }

pub TeamRow is fields.Fields

// `declined` has the manager's own requests, if they were once an adviser.
pub data Team {
  advisers: List<TeamRow>,
  declined: List<Declined>,
  has_tiers: Bool,
  has_invited: Bool,
}

pub type Home = adviser(Earnings) | manager(Team)

export query get(user: User, db: State, now: Now) -> Home {
  claim if succeeds and not access.viewer(user).is_manager {
    result is :adviser(own)
      and are_earnings_of(own, access.books(db, access.viewer(user), user.id, now))
  }

  viewer = access.viewer(user)
  if not viewer.is_manager { return :adviser(earnings_of(db, viewer, viewer.id, now)) }
  :manager(Team {
    advisers: access.advisers(db, viewer).map(id => team_row(db, viewer, id, now)),
    declined: undismissed(db, viewer.id, access.books(db, viewer, viewer.id, now).ledger),
    has_tiers: plan_for(db.all_plans(), db.today(now).year_month()) is not none,
    has_invited: db.names.size() > 1,
  })
}

fn team_row(db: State, viewer: Viewer, id: Str, now: Moment) -> TeamRow {
  books = access.books(db, viewer, id, now)
  this_month = books.ledger.today.year_month()
  sold = books.ledger.sales_in(this_month)
  TeamRow {
    id,
    name: account.name_of(db, id),
    sold,
    rate: books.ledger.rate_in(this_month),
    short_by: next_tier(books.ledger.tiers_in(this_month), sold).map(tier => tier.from - sold),
    totals: totals(books),
  }
}
