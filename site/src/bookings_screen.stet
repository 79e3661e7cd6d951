// An adviser's bookings.
import ../../src/agency
import ../../src/bookings
import ./booking_forms { HandInButton }
import ./layout { Shell }

view BookingsScreen() at "/" in Shell {
  live agency = await Server.agency.get()
  live mine = await Server.bookings.mine()

  <header>
    <h1>"Bookings"</h1>
    <HandInButton agency={@agency}/>
  </header>
  <ul class="list">
    for details in @mine key details.reference { <li>"{details.reference}: {details.value}"</li> }
  </ul>
}
