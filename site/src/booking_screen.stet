// One booking: its details, its history, and the buttons for what this person may do to it.
import calls
import locale
import ../../share/booking { Action, Details, Note }
import ../../share/money { Currency }
import ../../src/agency { Agency }
import ../../src/bookings { BookingPage }
import ../../src/proposals { Proposal }
import ../../src/requests
import ../../src/review
import ./booking_forms { BookingEditor, EndsRequest }
import ./change { Change }
import ./decision_dialog { Decision, DecisionDialog }
import ./layout { Shell }
import ./pricing { EffectText, LossText }
import ./proposal { ProposalView }
import ./request_buttons { RequestButtons }
import ./request_form { RequestDialog }
import ./show

view BookingScreen(id: Text) at "/bookings/{id}" in Shell {
  live agency = await Server.agency.get()
  live page = await Server.bookings.get(id)
  live details = @page.booking.details

  <title>"{@details.reference}, {@details.traveler}"</title>
  <header>
    <hgroup>
      <h1>{@details.traveler}</h1>
      <p>"{@details.reference} · sold by {@page.adviser} · {@details.trip}"</p>
    </hgroup>
    <Buttons page={@page} agency={@agency}/>
  </header>
  if @page.booking.status is :returned and @page.history.last() is some(step) {
    <p class="alert warning">"Returned by {step.by}: {step.note}"</p>
  }
  <dl class="stats">
    <div><dt>"Value"</dt><dd>{show.money(@details.value, @agency.currency)}</dd></div>
    <div><dt>"Sold"</dt><dd>{locale.date(@details.sold_on)}</dd></div>
    <div><dt>"Departure"</dt><dd>{locale.date(@details.departs_on)}</dd></div>
    <div><dt>"Status"</dt><dd>{@page.stage.label}</dd></div>
  </dl>
  if @page.proposal is some(proposal) {
    <OpenRequest page={@page} proposal={proposal} currency={@agency.currency}/>
  }
  <div class="columns">
    <Commission page={@page} currency={@agency.currency}/>
    <History page={@page} agency={@agency}/>
  </div>
}

view OpenRequest(page: BookingPage, proposal: Proposal, currency: Currency) {
  live decision = calls.deciding_on(page.booking)

  <article class="card stack request">
    <hgroup>
      <h2>"Change requested"</h2>
      <p>"The accepted figures count until a manager approves it."</p>
    </hgroup>
    <ProposalView proposal={proposal} details={page.booking.details} currency={currency}/>
    if page.actions.has(:take_back) {
      <div class="row">
        <button on.click={await Server.requests.take_back(@decision.seen)}>
          "Take back the request"
        </button>
      </div>
    }
    if page.actions.has(:approve) {
      <RequestButtons booking={page.booking} proposal={proposal}/>
    }
  </article>
}

view Commission(page: BookingPage, currency: Currency) {
  live month = page.booking.details.month()

  <section class="commission">
    <h2>"Commission"</h2>
    if page.pricing is some(pricing) {
      <p>
        <strong>{show.money(pricing.commission, currency)}</strong>
        ", at the {show.rate(pricing.if_canceled.rate)} rate of "
        <a href="/months/{page.adviser_id}/{@month}">{show.month(@month)}</a>
        if page.stage is :departed { "." } else { ". It's payable after the trip departs." }
      </p>
    } else if page.effect is some(effect) {
      <p>"This counts once a manager accepts it."</p>
      <EffectText effect={effect} currency={currency}/>
    } else {
      <p>"A booking that's {page.stage.label.lower_ascii()} earns nothing."</p>
    }
    if page.stated != 0 {
      <p>"Statements have paid {show.money(page.stated, currency)} on it so far."</p>
    }
    if page.pricing is some(pricing) {
      <h3>"If this trip were canceled"</h3>
      <LossText loss={pricing.if_canceled} month={@month} currency={currency}/>
    }
  </section>
}

// A form that was opened as a revision stays one, even if its booking is accepted meanwhile.
type OpenDialog = editor(is_correction: Bool) | request | decision(Decision)

view Buttons(page: BookingPage, agency: Agency) {
  live decision = calls.deciding_on(page.booking)
  var open: OpenDialog? = none

  fn decide(chosen: Decision, note: Note) {
    match chosen {
      :send_back => await Server.review.send_back(@decision.seen, note)
      :withdraw => await Server.bookings.withdraw(@decision.seen, note)
      :cancel => await Server.bookings.cancel(@decision.seen, note)
      :reinstate => await Server.review.reinstate(@decision.seen, note)
    }
  }

  <div class="row">
    if page.actions.has(:accept) {
      <button class="primary" on.click={await Server.review.accept(@decision.seen)}>
        "Accept"
      </button>
    }
    if page.actions.has(:revise) or page.actions.has(:correct) {
      <button
        class.primary={page.booking.status is :returned}
        on.click={@open = :editor(page.actions.has(:correct))}
      >
        "Change"
      </button>
    }
    if page.actions.has(:ask) {
      <button on.click={@open = :request}>
        if page.proposal is none { "Ask for a change" } else { "Replace the request" }
      </button>
    }
    for offered in Decision.all if page.actions.has(offered.action) {
      <button on.click={@open = :decision(offered)}>{offered.button}</button>
    }
  </div>
  if @open is some(:editor(is_correction)) {
    <BookingEditor
      booking={page.booking}
      agency={agency}
      is_correction={is_correction}
      has_request={page.proposal is not none}
      on.close={@open = none}
    />
  }
  if @open is some(:request) {
    <RequestDialog
      booking={page.booking}
      request={page.request_draft}
      agency={agency}
      on.close={@open = none}
    />
  }
  if @open is some(:decision(chosen)) {
    // A late reply also sends `close`, and by then another form may be open.
    <DecisionDialog
      decision={chosen}
      reference={page.booking.details.reference}
      on.decide={await decide(chosen, value)}
      on.close={if @open is some(:decision(_)) { @open = none }}
    >
      if page.pricing is some(pricing) {
        <LossText
          loss={pricing.if_canceled}
          month={page.booking.details.month()}
          currency={agency.currency}
        />
      }
      if page.proposal is not none { <EndsRequest doing={chosen.doing}/> }
      if chosen is :withdraw {
        <p>"This can't be undone, and anyone can then claim the reference."</p>
      }
    </DecisionDialog>
  }
}

view History(page: BookingPage, agency: Agency) {
  <section>
    <h2>"History"</h2>
    <ol class="timeline">
      for i, step in reverse page.history key i {
        had_request = i > 0 and page.history[i - 1].asked is not none
        <li>
          <p>
            <strong>{step.by}</strong>
            " {deed(step.action, had_request)}"
          </p>
          if not step.note.is_blank() { <q>{step.note}</q> }
          if step.replaced is not none or step.asked is not none {
            left = details_after(page, i)
            for (name, from, to) in show.differences(
              step.replaced else left,
              step.asked else left,
              agency.currency,
            )
                key name {
              <Change name={name} from={from} to={to}/>
            }
          }
          <small class="muted">{locale.date_time(step.at, zone: agency.zone)}</small>
        </li>
      }
    </ol>
  </section>
}

fn deed(action: Action, had_request: Bool) -> Text {
  match action {
    :hand_in => "handed in this booking"
    :ask => if had_request { "replaced the request" } else { "asked for a change" }
    :take_back => "took the request back"
    :approve | :decline => "{action.done} the request"
    _ if had_request => "{action.done} it, which ended the request unapproved"
    else => "{action.done} it"
  }
}

// A step records only the details that it replaced, so those that it left are in the next such
// step.
fn details_after(page: BookingPage, position: Size) -> Details {
  page.history[position + 1..].filter_map(step => step.replaced).first() else page.booking.details
}
