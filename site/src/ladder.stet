// A month's bookings laid end to end across its tiers, with a sentence on how far the next tier is.
import ../../share/money { Currency, Money }
import ../../share/tiers { Tiers, next_tier, rate_for, tier_reached }
import ../../src/months { Month, Sale }
import ./show

pub view Ladder(month: Month, currency: Currency) {
  tiers = month.tiers else return
  reached = tier_reached(tiers, month.total)
  scale = Scale { tiers, most: month.total + month.in_review }

  <figure class="ladder">
    <div class="room" style.font-size="{rems_across(tiers, currency)}rem">
      <div class="rungs">
        <ol class="bands">
          for i, tier in tiers key i {
            <li aria-current={if i == reached { "step" }}>
              <strong>{show.rate(tier.rate)}</strong>
              " {show.round_money(tier.from, currency)}"
            </li>
          }
        </ol>
        <div
          class="track"
          role="img"
          aria-label="{show.money(month.total, currency)} of accepted sales"
        >
          for i, sale in month.sales {
            from = month.sales[..i].sum(earlier => earlier.details.value)
            <span
              class={kind_of(sale)}
              style.flex-basis="{scale.width(from, from + sale.details.value)}%"
              data-tip="{show.money(sale.details.value, currency)}, {sale.details.traveler}"
            ></span>
          }
          if month.in_review > 0 {
            <span
              class="in-review"
              style.flex-basis="{scale.width(month.total, scale.most)}%"
            ></span>
          }
        </div>
      </div>
    </div>
    <ul class="legend">
      <li><i class="departed"></i>"Departed"</li>
      <li><i class="waiting"></i>"Waiting"</li>
      <li><i class="at-risk"></i>"Holds up the tier"</li>
      <li><i class="in-review"></i>"In review"</li>
    </ul>
    <figcaption>{outlook(month, tiers, currency)}</figcaption>
  </figure>
}

// These are in rems, and follow the sizes in ladder.css. A digit in a wide font is about two thirds
// of its font size across, and a percent sign is nearly all of it.
const rate_digit = 0.9  // A rate is 1.35 rem, and bold.
const percent_sign_extra = 0.5
const threshold_digit = 0.5  // A threshold is .85 of the page's text, and its commas are narrow.
const band_edges = 1.125     // That's .5 rem of padding on each side, and a border of 2 pixels.

// The width that the tiers need side by side. With less, ladder.css stacks them.
fn rems_across(tiers: Tiers, currency: Currency) -> F64 {
  var widest = 0.0
  for tier in tiers {
    rate = F64(show.rate(tier.rate).char_count())
    from = F64(show.round_money(tier.from, currency).char_count())
    widest = max(widest, max(rate_digit * rate + percent_sign_extra, threshold_digit * from))
  }

  F64(tiers.size) * (widest + band_edges)
}

table kind_of(sale: Sale) -> Literal {
  Sale { has_departed: true, .. } => "departed"
  Sale { risk: some(_), .. }      => "at-risk"
  else                            => "waiting"
}

fn outlook(month: Month, tiers: Tiers, currency: Currency) -> Text {
  next = next_tier(tiers, month.total) else return "This is the top tier."
  gap = "{show.money(next.from - month.total, currency)} short of {show.rate(next.rate)}."
  if_accepted = rate_for(tiers, month.total + month.in_review)
  if if_accepted == month.rate { return gap }
  "{gap} The {show.money(month.in_review, currency)} in review would take it to {show.rate(if_accepted)}."
}

// Every tier gets the same width, so that their labels never crowd each other. The top tier has no
// end, so it's drawn as long as the one below it, or long enough to hold `most`.
data Scale { tiers: Tiers, most: Money }

fn Scale.percent(self, amount: Money) -> F64 {
  at = tier_reached(@tiers, amount)
  from = @tiers[at].from
  below = if at > 0 { from - @tiers[at - 1].from } else { Money(1) }
  length = if @tiers.get(at + 1) is some(next) {
    next.from - from
  } else {
    max(below, @most - from)
  }

  100.0 * (F64(at) + F64(amount - from) / F64(length)) / F64(@tiers.size)
}

fn Scale.width(self, from: Money, to: Money) -> F64 { @percent(to) - @percent(from) }
