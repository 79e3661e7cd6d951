// A manager's buttons for approving or declining a request.
import calls { Seen }
import ../../src/booking_steps { Shown }
import ../../src/proposals { Proposal }
import ../../src/review
import ./decision_dialog { NoteDialog }

// A new request stops the next press. New effects don't, since deciding one request changes those
// of the adviser's others, but the server refuses any that aren't the ones on the screen.
pub view RequestButtons(booking: Shown, proposal: Proposal) {
  live decision = calls.deciding_on(booking)

  // allow(unchecked-edit): `decision` covers the request, and its effects may change as they watch.
  live shown = Seen.of(proposal)
  live reference = booking.details.reference
  var is_declining = false

  <div class="row">
    <button aria-label="Decline {@reference}" on.click={@is_declining = true}>"Decline"</button>
    <button
      class="primary"
      aria-label="Approve {@reference}"
      on.click={await Server.review.approve(@decision.seen, @shown)}
    >
      "Approve"
    </button>
  </div>
  if @is_declining {
    <NoteDialog
      subject={booking.id}
      label="Decline the request?"
      note_label="Reason"
      button="Decline the request"
      on.decide={await Server.review.decline(@decision.seen, @shown, value)}
      on.close={@is_declining = false}
    >
      <h2>"Decline the request to change {@reference}?"</h2>
      <p>"The booking stays as it is, and its adviser is shown your reason."</p>
    </NoteDialog>
  }
}
