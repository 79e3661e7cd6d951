// The tiers that turn a month's total sales into a rate, and which tiers apply in which month.
import time { YearMonth }
import ./money { Money, Rate }

pub const max_tiers = 8

pub type Threshold = Money where 0 <= it <= 1_000_000_000, "Enter sales from 0 to 1,000,000,000."

// A month whose sales come to at least `from` earns `rate` on all of them.
pub data Tier { from: Threshold, rate: Rate }

pub type Tiers = List<Tier>
  where 1 <= it.size <= max_tiers and it[0].from == 0 and is_rising(it),
    "Start at 0, and give each tier higher sales and a higher rate than the one before."

fn is_rising(tiers: [Tier]) -> Bool {
  for i, tier in tiers {
    if not tiers[..i].all(lower => lower.from < tier.from and lower.rate < tier.rate) {
      return false
    }
  }

  true
}

// Returns the position of the highest tier that these sales reach.
pub fn tier_reached(tiers: Tiers, sales: Money) -> Size {
  claim result < tiers.size
  claim result == 0 or tiers[result].from <= sales
  claim every i in result + 1..tiers.size { sales < tiers[i].from }

  tiers.find_last_where(tier => tier.from <= sales) else 0
}

pub fn rate_for(tiers: Tiers, sales: Money) -> Rate { tiers[tier_reached(tiers, sales)].rate }

pub fn next_tier(tiers: Tiers, sales: Money) -> Tier? { tiers.get(tier_reached(tiers, sales) + 1) }

pub proof fn selling_more_never_lowers_the_rate(tiers: Tiers, less: Money, more: Money) {
  claim if less <= more { rate_for(tiers, less) <= rate_for(tiers, more) }
}

// A set of tiers, which lasts from its first month until a later plan starts.
pub data Plan { key starts: YearMonth, tiers: Tiers }

pub fn plan_for(plans: [Plan], month: YearMonth) -> Plan? {
  claim (result is none) == (every plan in plans { month < plan.starts })
  claim if result is some(found) {
    plans.has(found)
      and found.starts <= month
      and every plan in plans { plan.starts <= found.starts or month < plan.starts }
  }

  plans.filter(plan => plan.starts <= month).max_by(plan => plan.starts)
}

const no_commission: Tiers = [Tier { from: 0, rate: 0 }]

// No booking is accepted in a month that has no plan, so nothing is ever paid at the fallback's 0%.
pub fn tiers_for(plans: [Plan], month: YearMonth) -> Tiers {
  plan_for(plans, month)?.tiers else no_commission
}
