// A manager's buttons for approving or declining a request.
import calls { Seen }
import widgets/dialog
import ../../share/booking { Note }
import ../../src/booking_steps { Shown }
import ../../src/proposals { Proposal }
import ../../src/review

// A new request stops the next press. New effects don't, since deciding one request changes those
// of the adviser's others, but the server refuses any that aren't the ones on the screen.
pub view RequestButtons(booking: Shown, proposal: Proposal) {
  live decision = calls.deciding_on(booking)

  // allow(unchecked-edit): `decision` covers the request, and its effects may change as they watch.
  live shown = Seen.of(proposal)
  live reference = booking.details.reference
  var is_declining = false

  fn decline(note: Note) {
    await Server.review.decline(@decision.seen, @shown, note)
    @is_declining = false
  }

  <div class="row">
    <button aria-label="Decline {@reference}" on.click={@is_declining = true}>"Decline"</button>
    <button
      class="primary"
      aria-label="Approve {@reference}"
      on.click={await Server.review.approve(@decision.seen, @shown)}
    >
      "Approve"
    </button>
  </div>
  if @is_declining {
    <dialog.Dialog aria-label="Decline the request?" on.close={@is_declining = false}>
      <form key={booking.id} on.submit={await decline(form)}>
        <h2>"Decline the request to change {@reference}?"</h2>
        <p>"The booking stays as it is, and its adviser is shown your reason."</p>
        <div><label>"Reason" <textarea name="note" rows="2"></textarea></label></div>
        <footer>
          <button class="primary">"Decline the request"</button>
          <button type="button" on.click={@is_declining = false}>"Go back"</button>
        </footer>
      </form>
    </dialog.Dialog>
  }
}
