// An adviser's bookings.
import ../../src/account
import ../../src/bookings
import ./layout { Field, Layout }

view BookingsScreen() at "/" in Layout {
  live mine = await Server.bookings.mine()

  <header>
    <h1>"Bookings"</h1>
    <button on.click={Server.sign_out("/")}>"Sign out"</button>
  </header>
  <form
    on.submit={
      _ = await Server.bookings.hand_in(form)
      form.reset()
    }
  >
    <Field label="Booking reference" name="reference" required/>
    <Field label="Traveler" name="traveler" required/>
    <Field label="Trip" name="trip" required/>
    <Field label="Value" name="value" inputmode="decimal" required/>
    <Field label="Sale date" name="sold_on" type="date" required/>
    <Field label="Departure date" name="departs_on" type="date" required/>
    <button class="primary">"Hand in"</button>
  </form>
  <ul class="list">
    for details in @mine key details.reference { <li>"{details.reference}: {details.value}"</li> }
  </ul>
}
