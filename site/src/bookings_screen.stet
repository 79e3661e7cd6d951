// An adviser's bookings.
import ../../src/bookings
import ./layout { Field, Shell }

view BookingsScreen() at "/" in Shell {
  live mine = await Server.bookings.mine()

  <header>
    <h1>"Bookings"</h1>
  </header>
  <form
    on.submit={
      _ = await Server.bookings.hand_in(form)
      form.reset()
    }
  >
    <Field label="Booking reference" name="reference" required/>
    <Field label="Traveler" name="traveler" required/>
    <Field label="Trip" name="trip" required/>
    <Field label="Value" name="value" inputmode="decimal" required/>
    <Field label="Sale date" name="sold_on" type="date" required/>
    <Field label="Departure date" name="departs_on" type="date" required/>
    <button class="primary">"Hand in"</button>
  </form>
  <ul class="list">
    for details in @mine key details.reference { <li>"{details.reference}: {details.value}"</li> }
  </ul>
}
