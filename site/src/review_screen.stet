// The manager's queue of bookings to accept or return.
import avatar { Avatar }
import calls
import icons { Icon }
import locale
import ../../share/money { Currency }
import ../../src/agency
import ../../src/review { Queued }
import ./booking_forms { DecisionDialog }
import ./layout { Shell }
import ./pricing { EffectText }
import ./show

view ReviewScreen() at "/review" in Shell {
  live agency = await Server.agency.get()
  live queue = await Server.review.queue()

  <title>"Review"</title>
  <header>
    <hgroup>
      <h1>"Review"</h1>
      <p>
        "A booking counts toward its adviser's month once you accept it. The oldest comes first."
      </p>
    </hgroup>
  </header>
  if @queue.is_empty() {
    <p class="empty"><Icon name={icons.circle_check}/>"Nothing is waiting for review."</p>
  }
  <ul class="queue" tabindex="-1">
    for queued in @queue key queued.booking.id {
      <QueuedCard queued={queued} currency={@agency.currency}/>
    }
  </ul>
}

view QueuedCard(queued: Queued, currency: Currency) {
  live decision = calls.deciding_on(queued.booking)
  live details = queued.booking.details
  var is_returning = false

  <li class="card">
    <div class="what">
      <h2><a href="/bookings/{queued.booking.id}">{@details.traveler}</a></h2>
      <p>"Reference " <strong>{@details.reference}</strong></p>
      <p>{@details.trip}</p>
      <p class="muted">
        "Sold {locale.date(@details.sold_on)} · departs {locale.date(@details.departs_on)}"
      </p>
      if queued.question is :booking(_, some(reason)) {
        <p class="muted">"Returned before: {reason}"</p>
      }
    </div>
    <div class="who">
      <p class="row"><Avatar name={queued.adviser}/>{queued.adviser}</p>
      if queued.question is :booking(effect, _) {
        <EffectText effect={effect} currency={currency}/>
      }
    </div>
    <div class="decide">
      <strong class="number">{show.money(@details.value, currency)}</strong>
      if queued.may_decide {
        <div class="row">
          <button aria-label="Return {@details.reference}" on.click={@is_returning = true}>
            "Return"
          </button>
          <button
            class="primary"
            aria-label="Accept {@details.reference}"
            on.click={await Server.review.accept(@decision.seen)}
          >
            "Accept"
          </button>
        </div>
      } else {
        <p class="muted">"This is yours, so another manager decides."</p>
      }
    </div>
    if @is_returning {
      <DecisionDialog
        decision={:send_back}
        reference={@details.reference}
        on.decide={await Server.review.send_back(@decision.seen, value)}
        on.close={@is_returning = false}
      >
        <p>"{queued.adviser} can change it and hand it in again."</p>
      </DecisionDialog>
    }
  </li>
}
