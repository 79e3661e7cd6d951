// Tells an adviser, on their first screen, that a request was declined and why.
import ../../src/declines { Declined }
import ../../src/requests

pub view DeclinedAlert(declined: Declined, is_own: Bool) {
  <div class="alert warning declined">
    <div>
      <p>
        "The request to change " <a href="/bookings/{declined.id}">{declined.reference}</a>
        " was declined by {declined.by}"
      </p>
      <p>"Reason: {declined.reason}"</p>
    </div>
    if is_own {
      <button
        class="small"
        aria-label="Dismiss {declined.reference}"
        on.click={await Server.requests.dismiss(declined.id, declined.step)}
      >
        "Dismiss"
      </button>
    }
  </div>
}
