// The manager's queue of bookings to accept or return, and of requests to approve or decline.
import avatar { Avatar }
import calls
import icons { Icon }
import locale
import ../../share/money { Currency }
import ../../src/agency
import ../../src/review { Queued }
import ./decision_dialog { DecisionDialog }
import ./layout { Shell }
import ./pricing { EffectText }
import ./proposal { ProposalView }
import ./request_buttons { RequestButtons }
import ./show

view ReviewScreen() at "/review" in Shell {
  live agency = await Server.agency.get()
  live queue = await Server.review.queue()

  <title>"Review"</title>
  <header>
    <hgroup>
      <h1>"Review"</h1>
      <p>
        "A booking counts toward its adviser's month once you accept it, and a change once you approve it. The oldest comes first."
      </p>
    </hgroup>
  </header>
  if @queue.is_empty() {
    <p class="empty"><Icon name={icons.circle_check}/>"Nothing is waiting for review."</p>
  }
  <ul class="queue" tabindex="-1">
    for queued in @queue key queued.booking.id {
      <QueuedCard queued={queued} currency={@agency.currency}/>
    }
  </ul>
}

view QueuedCard(queued: Queued, currency: Currency) {
  live details = queued.booking.details

  <li class="card">
    <div class="what">
      <h2><a href="/bookings/{queued.booking.id}">{@details.traveler}</a></h2>
      <p>"Reference " <strong>{@details.reference}</strong></p>
      <p>{@details.trip}</p>
      <p class="muted">
        "Sold {locale.date(@details.sold_on)} · departs {locale.date(@details.departs_on)}"
      </p>
      if queued.question is :booking(_, some(reason)) {
        <p class="muted">"Returned before: {reason}"</p>
      }
    </div>
    <div class="who">
      <p class="row"><Avatar name={queued.adviser}/>{queued.adviser}</p>
      match queued.question {
        :booking(effect, _) => <EffectText effect={effect} currency={currency}/>
        :request(_) => <p><span class="badge warning">"Change requested"</span></p>
      }
    </div>
    if queued.question is :request(proposal) {
      <div class="asking">
        <ProposalView proposal={proposal} details={@details} currency={currency}/>
      </div>
    }
    <div class="decide">
      if queued.question is :booking(_, _) {
        <strong class="number">{show.money(@details.value, currency)}</strong>
      }
      if not queued.may_decide {
        <p class="muted">"This is yours, so another manager decides."</p>
      } else if queued.question is :request(proposal) {
        <RequestButtons booking={queued.booking} proposal={proposal}/>
      } else {
        <BookingButtons queued={queued}/>
      }
    </div>
  </li>
}

view BookingButtons(queued: Queued) {
  live decision = calls.deciding_on(queued.booking)
  live reference = queued.booking.details.reference
  var is_returning = false

  <div class="row">
    <button aria-label="Return {@reference}" on.click={@is_returning = true}>"Return"</button>
    <button
      class="primary"
      aria-label="Accept {@reference}"
      on.click={await Server.review.accept(@decision.seen)}
    >
      "Accept"
    </button>
  </div>
  if @is_returning {
    <DecisionDialog
      decision={:send_back}
      reference={@reference}
      on.decide={await Server.review.send_back(@decision.seen, value)}
      on.close={@is_returning = false}
    >
      <p>"{queued.adviser} can change it and hand it in again."</p>
    </DecisionDialog>
  }
}
