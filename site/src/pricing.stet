// What a decision about a booking would do to its adviser's commission, in words.
import time { YearMonth }
import ../../share/money { Currency }
import ../../src/bookings { Effect }
import ../../src/ledger { Loss }
import ./show

pub view EffectText(effect: Effect, currency: Currency) {
  month = show.month(effect.month)
  total = show.money(effect.total_after, currency)

  <p class="effect">
    if not effect.has_tiers {
      "{month} has no tiers yet, so this can't be accepted. "
      <a href="/plan">"See the plan"</a>
    } else if effect.rate_after > effect.rate {
      "Takes {month} to {total}, up a tier: "
      <span class="badge success">{show.rate_change(effect.rate, effect.rate_after)}</span>
    } else {
      "Takes {month} to {total}, at {show.rate(effect.rate)}."
    }
  </p>
}

pub view LossText(loss: Loss, month: YearMonth, currency: Currency) {
  <div class="stack loss">
    <p>"Its {show.money(loss.own, currency)} of commission would be lost."</p>
    if loss.rate_after < loss.rate {
      <p class="alert warning">
        <span>
          "{show.month(month)} would drop from {show.rate(loss.rate)} to {show.rate(loss.rate_after)}"
          if loss.repriced > 0 {
            ", which takes {show.money(loss.repriced, currency)} off its other bookings"
          }
          "."
        </span>
      </p>
    } else {
      <p>"{show.month(month)} would stay at {show.rate(loss.rate)}."</p>
    }
    if loss.off_statement > 0 {
      <p>"In all, {show.money(loss.off_statement, currency)} comes off the next statement."</p>
    }
  </div>
}
