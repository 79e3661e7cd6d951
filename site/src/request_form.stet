// An adviser's form for asking to change an accepted booking.
import calls
import editing { Draft }
import time { Date }
import widgets/dialog
import widgets/toasts
import ../../share/booking { Request }
import ../../share/money { Currency, Price }
import ../../src/agency { Agency }
import ../../src/booking_steps { Shown }
import ../../src/requests
import ./parts { DateField, Field }
import ./proposal { ForecastList }

// `request` is the open one, or else the booking as it stands.
pub view RequestDialog(booking: Shown, request: Request, agency: Agency, on.close) {
  live currency = agency.currency
  var draft = Draft.of(request)

  <dialog.AlertDialog aria-label="Ask for a change" on.close={on.close()}>
    <form
      edits={edit @draft}
      key={booking.id}
      on.submit={
        await Server.requests.ask(booking.id, form)
        toasts.show("Asked. Nothing changes until a manager approves it.", kind: :success)
        on.close()
      }
    >
      <h2>"Ask to change {booking.details.reference}"</h2>
      <div class="pair">
        <Field
          label="Value ({@currency.code})"
          value={edit @draft.value}
          inputmode="decimal"
          required
        />
        <DateField
          label="Departure date"
          date={edit @draft.departs_on}
          today={agency.today}
          saved={[booking.details.departs_on, request.departs_on]}
        />
      </div>
      <Field label="Traveler" value={edit @draft.traveler} required autocomplete="off"/>
      <Field label="Trip" value={edit @draft.trip} required/>
      <div><label>"Reason" <textarea rows="2" value={edit @draft.reason}></textarea></label></div>
      if @draft.value.value() is some(value) and @draft.departs_on.value() is some(departs_on) {
        <Preview booking={booking} value={value} departs_on={departs_on} currency={@currency}/>
      }
      <footer>
        <button class="primary">"Send the request"</button>
        <button type="button" on.click={on.close()}>"Close"</button>
      </footer>
    </form>
  </dialog.AlertDialog>
}

view Preview(booking: Shown, value: Price, departs_on: Date, currency: Currency) {
  live latest = Server.requests.preview(booking.id, value, departs_on)
  live kept = calls.keep_previous(@latest)

  if @latest.failure is none and @kept.value is some(some(forecast)) {
    <div class.muted={@kept.is_stale} aria-live="polite">
      <ForecastList forecast={forecast} details={booking.details} currency={currency}/>
    </div>
  }
}
