// The dialogs for handing in a booking, and for changing one.
import editing { Draft }
import icons
import widgets/dialog
import widgets/toasts
import ../../share/booking { Details }
import ../../src/agency { Agency }
import ../../src/booking_steps { Shown }
import ../../src/bookings
import ../../src/review
import ./parts { DateField, Field }

pub view HandInButton(agency: Agency) {
  var is_open = false

  <button class="primary" on.click={@is_open = true}>
    <icons.Icon name={icons.plus}/>"Hand in a booking"
  </button>
  if @is_open {
    <HandInDialog agency={agency} on.close={@is_open = false}/>
  }
}

view HandInDialog(agency: Agency, on.close) {
  var draft = Draft<Details>.blank().preset((edit new) => new.sold_on.set(agency.today))

  <dialog.AlertDialog aria-label="New booking" on.close={on.close()}>
    <form
      edits={edit @draft}
      key="new"
      on.submit={
        _ = await Server.bookings.hand_in(form)
        toasts.show("Handed in. It counts once a manager accepts it.", kind: :success)
        on.close()
      }
    >
      <h2>"New booking"</h2>
      <DetailsFields details={edit @draft} agency={agency}/>
      <footer>
        <button class="primary">"Hand in"</button>
        <button type="button" on.click={on.close()}>"Close"</button>
      </footer>
    </form>
  </dialog.AlertDialog>
}

// An adviser revises a booking until it's accepted, and a manager corrects it after that.
pub view BookingEditor(
  booking: Shown,
  agency: Agency,
  is_correction: Bool,
  has_request: Bool,
  on.close,
) {
  var draft = Draft.of(booking.details)

  <dialog.AlertDialog aria-label="Change the booking" on.close={on.close()}>
    <form
      edits={edit @draft}
      key={booking.id}
      on.submit={
        if is_correction {
          await Server.review.correct(booking.id, form, revision: booking.revision)
        } else {
          await Server.bookings.revise(booking.id, form)
        }

        on.close()
      }
    >
      <h2>"Change {booking.details.reference}"</h2>
      if is_correction {
        <p class="muted">"A new value or sale date reprices the months that it touches."</p>
      }
      if has_request { <EndsRequest doing="Saving a change to"/> }
      <DetailsFields details={edit @draft} agency={agency} saved={[booking.details]}/>
      <footer>
        <button class="primary">
          if booking.status is :returned { "Hand in again" } else { "Save" }
        </button>
        <button type="button" on.click={on.close()}>"Close"</button>
      </footer>
    </form>
  </dialog.AlertDialog>
}

pub view EndsRequest(doing: Str) {
  <p class="alert warning ends-request">
    "{doing} this booking ends its open request, unapproved."
  </p>
}

view DetailsFields(edit details: Draft<Details>, agency: Agency, saved: List<Details> = []) {
  <div class="pair">
    <Field label="Booking reference" value={edit @details.reference} required autocomplete="off"/>
    <Field
      label="Value ({agency.currency.code})"
      value={edit @details.value}
      inputmode="decimal"
      required
    />
  </div>
  <Field label="Traveler" value={edit @details.traveler} required autocomplete="off"/>
  <Field label="Trip" value={edit @details.trip} placeholder="Kyoto, 10 nights" required/>
  <div class="pair">
    <DateField
      label="Sale date"
      date={edit @details.sold_on}
      today={agency.today}
      saved={saved.map(it => it.sold_on)}
    />
    <DateField
      label="Departure date"
      date={edit @details.departs_on}
      today={agency.today}
      saved={saved.map(it => it.departs_on)}
    />
  </div>
}
