// One booking: its details, its history, and the buttons for what this person may do to it.
import calls
import locale
import ../../share/booking { Details, Note }
import ../../share/money { Currency }
import ../../src/agency { Agency }
import ../../src/bookings { BookingPage }
import ../../src/review
import ./booking_forms { BookingEditor, Decision, DecisionDialog }
import ./layout { Shell }
import ./pricing { EffectText, LossText }
import ./show

view BookingScreen(id: Text) at "/bookings/{id}" in Shell {
  live agency = await Server.agency.get()
  live page = await Server.bookings.get(id)
  live details = @page.booking.details

  <title>"{@details.reference}, {@details.traveler}"</title>
  <header>
    <hgroup>
      <h1>{@details.traveler}</h1>
      <p>"{@details.reference} · sold by {@page.adviser} · {@details.trip}"</p>
    </hgroup>
    <Buttons page={@page} agency={@agency}/>
  </header>
  if @page.booking.status is :returned and @page.history.last() is some(step) {
    <p class="alert warning">"Returned by {step.by}: {step.note}"</p>
  }
  <dl class="stats">
    <div><dt>"Value"</dt><dd>{show.money(@details.value, @agency.currency)}</dd></div>
    <div><dt>"Sold"</dt><dd>{locale.date(@details.sold_on)}</dd></div>
    <div><dt>"Departure"</dt><dd>{locale.date(@details.departs_on)}</dd></div>
    <div><dt>"Status"</dt><dd>{@page.stage.label}</dd></div>
  </dl>
  <div class="columns">
    <Commission page={@page} currency={@agency.currency}/>
    <History page={@page} agency={@agency}/>
  </div>
}

view Commission(page: BookingPage, currency: Currency) {
  live month = page.booking.details.month()

  <section class="commission">
    <h2>"Commission"</h2>
    if page.pricing is some(pricing) {
      <p>
        <strong>{show.money(pricing.commission, currency)}</strong>
        ", at the {show.rate(pricing.if_canceled.rate)} rate of "
        <a href="/months/{page.adviser_id}/{@month}">{show.month(@month)}</a>
        if page.stage is :departed { "." } else { ". It's payable after the trip departs." }
      </p>
    } else if page.effect is some(effect) {
      <p>"This counts once a manager accepts it."</p>
      <EffectText effect={effect} currency={currency}/>
    } else {
      <p>"A booking that's {page.stage.label.lower_ascii()} earns nothing."</p>
    }
    if page.stated != 0 {
      <p>"Statements have paid {show.money(page.stated, currency)} on it so far."</p>
    }
    if page.pricing is some(pricing) {
      <h3>"If this trip were canceled"</h3>
      <LossText loss={pricing.if_canceled} month={@month} currency={currency}/>
    }
  </section>
}

view Buttons(page: BookingPage, agency: Agency) {
  live decision = calls.deciding_on(page.booking)
  var asking: Decision? = none
  var is_editing = false
  var is_correction = false

  fn decide(chosen: Decision, note: Note) {
    match chosen {
      :send_back => await Server.review.send_back(@decision.seen, note)
      :withdraw => await Server.bookings.withdraw(@decision.seen, note)
      :cancel => await Server.bookings.cancel(@decision.seen, note)
      :reinstate => await Server.review.reinstate(@decision.seen, note)
    }
  }

  <div class="row">
    if page.actions.has(:accept) {
      <button class="primary" on.click={await Server.review.accept(@decision.seen)}>
        "Accept"
      </button>
    }
    if page.actions.has(:revise) or page.actions.has(:correct) {
      <button
        class.primary={page.booking.status is :returned}
        on.click={(@is_editing, @is_correction) = (true, page.actions.has(:correct))}
      >
        "Change"
      </button>
    }
    for offered in Decision.all if page.actions.has(offered.action) {
      <button on.click={@asking = offered}>{offered.button}</button>
    }
  </div>
  if @is_editing {
    <BookingEditor
      booking={page.booking}
      agency={agency}
      is_correction={@is_correction}
      on.close={@is_editing = false}
    />
  }
  if @asking is some(chosen) {
    <DecisionDialog
      decision={chosen}
      reference={page.booking.details.reference}
      on.decide={await decide(chosen, value)}
      on.close={@asking = none}
    >
      if page.pricing is some(pricing) {
        <LossText
          loss={pricing.if_canceled}
          month={page.booking.details.month()}
          currency={agency.currency}
        />
      }
      if chosen is :withdraw {
        <p>"This can't be undone, and anyone can then claim the reference."</p>
      }
    </DecisionDialog>
  }
}

view History(page: BookingPage, agency: Agency) {
  <section>
    <h2>"History"</h2>
    <ol class="timeline">
      for i, step in reverse page.history key i {
        <li>
          <p>
            <strong>{step.by}</strong>
            " {step.action.done} {if step.action is :hand_in { "this booking" } else { "it" }}"
          </p>
          if not step.note.is_blank() { <q>{step.note}</q> }
          if step.replaced is some(was) {
            now = details_after(page, i)
            for change in changes(was, now, agency.currency) { <p class="muted">{change}</p> }
          }
          <small class="muted">{locale.date_time(step.at, zone: agency.zone)}</small>
        </li>
      }
    </ol>
  </section>
}

// A step records only the details that it replaced, so those that it left are in the next such
// step.
fn details_after(page: BookingPage, position: Size) -> Details {
  page.history[position + 1..].filter_map(step => step.replaced).first() else page.booking.details
}

fn changes(was: Details, now: Details, currency: Currency) -> List<Text> {
  compared: List<(Text, Text, Text)> = [
    ("Reference", was.reference, now.reference),
    ("Traveler", was.traveler, now.traveler),
    ("Trip", was.trip, now.trip),
    ("Value", show.money(was.value, currency), show.money(now.value, currency)),
    ("Sale date", locale.date(was.sold_on), locale.date(now.sold_on)),
    ("Departure", locale.date(was.departs_on), locale.date(now.departs_on)),
  ]

  compared.filter(it => it.1 != it.2).map(((name, from, to)) => "{name}: {from} → {to}")
}
