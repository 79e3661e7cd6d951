// The dialogs that confirm a decision, and take a note for the booking's history.
import widgets/dialog
import ../../share/booking { Action, Note }

pub table Decision | action: Action | button: Str             | verb: Str   | doing: Str {
  send_back        | :send_back     | "Return"                | "Return"    | "Returning"
  withdraw         | :withdraw      | "Withdraw"              | "Withdraw"  | "Withdrawing"
  cancel           | :cancel        | "Record a cancellation" | "Cancel"    | "Canceling"
  reinstate        | :reinstate     | "Reinstate"             | "Reinstate" | "Reinstating"
}

// For a decision about a booking. `children` says what it will do.
pub view DecisionDialog(
  decision: Decision,
  reference: Str,
  children: view(),
  on.decide: Note,
  on.close,
) {
  <NoteDialog
    subject={reference}
    label="{decision.verb} {reference}?"
    note_label={
      if decision is :send_back { "What should the adviser fix?" } else { "Note (optional)" }
    }
    button="{decision.verb} the booking"
    is_dangerous={decision is :cancel | :withdraw}
    on.decide={await on.decide(value)}
    on.close={on.close()}
  >
    <h2>"{decision.verb} {reference}?"</h2>
    children()
  </NoteDialog>
}

// `children` asks the question. The note starts afresh if its `subject` changes.
pub view NoteDialog(
  subject: Str,
  label: Str,
  note_label: Str,
  button: Str,
  is_dangerous: Bool = false,
  children: view(),
  on.decide: Note,
  on.close,
) {
  fn decide(note: Note) {
    await on.decide(note)
    await on.close()
  }

  <dialog.Dialog aria-label={label} on.close={on.close()}>
    <form key={subject} on.submit={await decide(form)}>
      children()
      <div><label>{note_label} <textarea name="note" rows="2"></textarea></label></div>
      <footer>
        <button class={if is_dangerous { "danger" } else { "primary" }}>
          {button}
        </button>
        <button type="button" on.click={on.close()}>"Go back"</button>
      </footer>
    </form>
  </dialog.Dialog>
}
