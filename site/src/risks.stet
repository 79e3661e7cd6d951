// Which single cancellation would drop a month's tier, and what it would cost.
import locale
import ../../share/money { Currency, Money }
import ../../src/ledger { Loss }
import ../../src/months { Sale }
import ./show

// Lists the sales that hold up their tier, up to `limit` of them, with the costliest first.
pub view RiskList(sales: List<Sale>, currency: Currency, limit: Int = Int.max_value()) {
  <ul class="risks">
    for i, sale in sales.sorted_by(it => -cost(it.risk)) if i < limit {
      loss = sale.risk else continue
      <li>
        <p>
          <span class="badge warning">{show.rate_change(loss.rate, loss.rate_after)}</span>
          " "
          <a href="/bookings/{sale.id}">{sale.details.traveler}</a>
        </p>
        <strong>"{show.money(cost(loss), currency)} at stake"</strong>
        <small>
          "{show.money(sale.details.value, currency)} · departs "
          <span class="date">{locale.date(sale.details.departs_on)}</span>
        </small>
        <small>"{show.money(loss.repriced, currency)} of it on other trips"</small>
      </li>
    }
  </ul>
}

fn cost(loss: Loss?) -> Money { loss.map(it => it.own + it.repriced) else 0 }
