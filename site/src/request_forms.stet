// Asking to change an accepted booking, what a request would do, and deciding it.
import calls { Seen }
import editing { Draft }
import time { Date }
import widgets/dialog
import widgets/toasts
import ../../share/booking { Details, Note, Request }
import ../../share/money { Currency, Price }
import ../../src/agency { Agency }
import ../../src/booking_steps { Shown }
import ../../src/declines { Declined }
import ../../src/proposals { Forecast, Proposal }
import ../../src/requests
import ../../src/review
import ./change { Change }
import ./parts { DateField, Field }
import ./show

// `request` is the open one, or else the booking as it stands.
pub view RequestDialog(booking: Shown, request: Request, agency: Agency, on.close) {
  live currency = agency.currency
  var draft = Draft.of(request)

  <dialog.AlertDialog aria-label="Ask for a change" on.close={on.close()}>
    <form
      edits={edit @draft}
      key={booking.id}
      on.submit={
        await Server.requests.ask(booking.id, form)
        toasts.show("Asked. Nothing changes until a manager approves it.", kind: :success)
        on.close()
      }
    >
      <h2>"Ask to change {booking.details.reference}"</h2>
      <div class="pair">
        <Field
          label="Value ({@currency.code})"
          value={edit @draft.value}
          inputmode="decimal"
          required
        />
        <DateField
          label="Departure date"
          date={edit @draft.departs_on}
          today={agency.today}
          saved={[booking.details.departs_on, request.departs_on]}
        />
      </div>
      <Field label="Traveler" value={edit @draft.traveler} required autocomplete="off"/>
      <Field label="Trip" value={edit @draft.trip} required/>
      <div><label>"Reason" <textarea rows="2" value={edit @draft.reason}></textarea></label></div>
      if @draft.value.value() is some(value) and @draft.departs_on.value() is some(departs_on) {
        <Preview booking={booking} value={value} departs_on={departs_on} currency={@currency}/>
      }
      <footer>
        <button class="primary">"Send the request"</button>
        <button type="button" on.click={on.close()}>"Close"</button>
      </footer>
    </form>
  </dialog.AlertDialog>
}

view Preview(booking: Shown, value: Price, departs_on: Date, currency: Currency) {
  live latest = Server.requests.preview(booking.id, value, departs_on)
  live kept = calls.keep_previous(@latest)

  if @latest.failure is none and @kept.value is some(some(forecast)) {
    <div class.muted={@kept.is_stale} aria-live="polite">
      <ForecastList forecast={forecast} details={booking.details} currency={currency}/>
    </div>
  }
}

// A new request stops the next press. New effects don't, since deciding one request changes those
// of the adviser's others, but the server refuses any that aren't the ones on the screen.
pub view RequestButtons(booking: Shown, proposal: Proposal) {
  live decision = calls.deciding_on(booking)

  // allow(unchecked-edit): `decision` covers the request, and its effects may change as they watch.
  live shown = Seen.of(proposal)
  live reference = booking.details.reference
  var is_declining = false

  fn decline(note: Note) {
    await Server.review.decline(@decision.seen, @shown, note)
    @is_declining = false
  }

  <div class="row">
    <button aria-label="Decline {@reference}" on.click={@is_declining = true}>"Decline"</button>
    <button
      class="primary"
      aria-label="Approve {@reference}"
      on.click={await Server.review.approve(@decision.seen, @shown)}
    >
      "Approve"
    </button>
  </div>
  if @is_declining {
    <dialog.Dialog aria-label="Decline the request?" on.close={@is_declining = false}>
      <form key={booking.id} on.submit={await decline(form)}>
        <h2>"Decline the request to change {@reference}?"</h2>
        <p>"The booking stays as it is, and its adviser is shown your reason."</p>
        <div><label>"Reason" <textarea name="note" rows="2"></textarea></label></div>
        <footer>
          <button class="primary">"Decline the request"</button>
          <button type="button" on.click={@is_declining = false}>"Go back"</button>
        </footer>
      </form>
    </dialog.Dialog>
  }
}

pub view DeclinedAlert(declined: Declined, is_own: Bool) {
  <div class="alert warning declined">
    <div>
      <p>
        "The request to change " <a href="/bookings/{declined.id}">{declined.reference}</a>
        " was declined by {declined.by}"
      </p>
      <p>"Reason: {declined.reason}"</p>
    </div>
    if is_own {
      <button
        class="small"
        aria-label="Dismiss {declined.reference}"
        on.click={await Server.requests.dismiss(declined.id, declined.step)}
      >
        "Dismiss"
      </button>
    }
  </div>
}

// `details` are the accepted ones.
pub view ProposalView(proposal: Proposal, details: Details, currency: Currency) {
  <div class="proposal">
    <div>
      <h3>"Asked for"</h3>
      <ul class="asked">
        for (name, from, to) in show.differences(details, proposal.asked, currency) key name {
          <li><Change name={name} from={from} to={to}/></li>
        }
      </ul>
      <p>"Reason: {proposal.reason}"</p>
    </div>
    <ForecastList forecast={proposal.forecast} details={details} currency={currency}/>
  </div>
}

view ForecastList(forecast: Forecast, details: Details, currency: Currency) {
  Forecast { now, if_approved } = forecast

  <div>
    <h3>"If it's approved"</h3>
    <ul class="forecast">
      <li>
        <Change
          name="Rate for {show.month(details.month())}"
          from={show.rate(now.rate)}
          to={show.rate(if_approved.rate)}
        />
      </li>
      <li>
        <Change
          name="Payable now"
          from={show.money(now.payable, currency)}
          to={show.money(if_approved.payable, currency)}
        />
      </li>
      <li>
        <Change
          name="Waiting"
          from={show.money(now.waiting, currency)}
          to={show.money(if_approved.waiting, currency)}
        />
      </li>
    </ul>
  </div>
}
