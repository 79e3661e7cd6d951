// What the tests share. A scene starts on 2027-03-01, just after 09:00 UTC.
import calls { Edit, Seen }
import test_tabs { BrowserTab, css }
import time { Date, YearMonth }
import server/scenarios { TestClient }
import ../share/booking { Details, Note, Reference, Request, Status }
import ../share/money { Currency, Money, Price }
import ../share/tiers { Plan, Tier }
import ./account { signed_in }
import ./agency
import ./booking_steps { Shown }
import ./bookings
import ./people { id_of }
import ./plans
import ./proposals { Proposal }
import ./requests
import ./review
import ./state { Booking }
import ./statements { Due }

pub const usual_plan = Plan {
  starts: YearMonth { year: 2027, month: 1 },
  tiers: [
    Tier { from: 0, rate: 5 },
    Tier { from: 10_000, rate: 8 },
    Tier { from: 20_000, rate: 10 },
  ],
}

// It starts a month before the usual one.
pub const two_tier_plan = Plan {
  starts: YearMonth { year: 2026, month: 12 },
  tiers: [Tier { from: 0, rate: 5 }, Tier { from: 10_000, rate: 8 }],
}

pub fn month(text: Str) -> YearMonth { YearMonth.parse(text) else panic("not a month") }

pub fn day(text: Str) -> Date { Date.parse(text) else panic("not a date") }

pub fn details(
  reference: Str,
  value: Price = 1_000,
  sold: Str = "2027-02-10",
  departs: Str = "2027-06-01",
) -> Details {
  Details {
    reference: Reference.of(Text(reference)) else panic("not a reference"),
    traveler: "The Lees",
    trip: "Lisbon",
    value,
    sold_on: day(sold),
    departs_on: day(departs),
  }
}

// An accepted booking, for the tests of sums, which need no server.
pub fn sale(id: Str, value: Price, sold: Str, departs: Str) -> Booking {
  Booking { id, details: details(id, value, sold, departs), status: :accepted, history: [] }
}

// ## Steps in a scene

pub fn manager_with_plan(plan: Plan = usual_plan) -> TestClient {
  mia = signed_in("mia")
  mia.send(Server.plans.add(plan))
  mia
}

pub fn set_zone(manager: TestClient, zone: Str) {
  change_settings(manager, settings => settings.zone = zone)
}

pub fn set_currency(manager: TestClient, currency: Currency) {
  change_settings(manager, settings => settings.currency = currency)
}

fn change_settings(manager: TestClient, change: fn(edit agency.Settings)) {
  agency.Agency { currency, zone, .. } = manager.send(Server.agency.get())
  saved = agency.Settings { currency, zone }
  var typed = copy saved
  change(edit typed)
  _ = manager.send(Server.agency.update(Edit.of(saved, typed)))
}

pub fn seen(person: TestClient, id: Str) -> Seen<Shown> {
  Seen.of(person.send(Server.bookings.get(id)).booking)
}

pub fn status_of(person: TestClient, id: Str) -> Status { seen(person, id).value.status }

// These two return the booking's id.
pub fn handed_in(adviser: TestClient, booking: Details) -> Text {
  adviser.send(Server.bookings.hand_in(booking))
}

pub fn accepted(adviser: TestClient, manager: TestClient, booking: Details) -> Text {
  id = handed_in(adviser, booking)
  manager.send(Server.review.accept(seen(manager, id)))
  id
}

pub fn cancel(person: TestClient, id: Str, note: Note = "") {
  person.send(Server.bookings.cancel(seen(person, id), note))
}

pub fn correct(manager: TestClient, id: Str, changed: Details) {
  _ = manager.send(Server.review.correct(id, Edit.of(seen(manager, id).value.details, changed)))
}

// What the form for a request would send, whether or not one is open.
pub fn request_edit(person: TestClient, id: Str, request: Request) -> Edit<Request> {
  Edit.of(person.send(Server.bookings.get(id)).request_draft, request)
}

pub fn ask(adviser: TestClient, id: Str, value: Price? = none, departs: Str? = none) {
  saved = seen(adviser, id).value.details
  request = Request {
    ..saved.as_request("Their plans changed"),
    value: value else saved.value,
    departs_on: departs.map(day) else saved.departs_on,
  }

  _ = adviser.send(Server.requests.ask(id, request_edit(adviser, id, request)))
}

pub fn seen_proposal(person: TestClient, id: Str) -> Seen<Proposal> {
  Seen.of(person.send(Server.bookings.get(id)).proposal else panic("it has no open request"))
}

pub fn approve(manager: TestClient, id: Str) {
  manager.send(Server.review.approve(seen(manager, id), seen_proposal(manager, id)))
}

pub fn decline(manager: TestClient, id: Str, reason: Note = "No invoice yet") {
  manager.send(Server.review.decline(seen(manager, id), seen_proposal(manager, id), reason))
}

// For calls that should be refused whatever they say.
pub fn made_up_proposal() -> Seen<Proposal> {
  outlook = proposals.Outlook { rate: 5, payable: 0, waiting: 0 }
  forecast = proposals.Forecast { now: outlook, if_approved: outlook }
  Seen.of(Proposal { asked: details("A1"), reason: "Why not?", forecast })
}

pub fn next_due(adviser: TestClient) -> Seen<Due> {
  number = adviser.send(Server.statements.list()).issued.size + 1
  Seen.of(adviser.send(Server.statements.get(id_of(adviser), number)).due)
}

pub fn payable(adviser: TestClient) -> Money { next_due(adviser).value.amount }

// Returns the statement's amount.
pub fn issue_next(manager: TestClient, adviser: TestClient) -> Money {
  due = next_due(adviser)
  manager.send(Server.statements.issue(due))
  adviser.send(Server.statements.get(due.value.adviser_id, due.value.number)).statement.amount
}

// ## On the page

// Fills in the form for a new booking.
pub fn fill_in(tab: BrowserTab, reference: Str, value: Str, sold: Str, departs: Str) {
  tab.type("Booking reference", reference)
  tab.type("Traveler", "The Lees")
  tab.type("Trip", "Lisbon")
  tab.type("Value (USD)", value)
  tab.type("Sale date", sold)
  tab.type("Departure date", departs)
}

pub fn open_statement(person: TestClient, adviser: TestClient, number: Int) -> BrowserTab {
  person.open_tab("/statements/{id_of(adviser)}/{number}")
}

// Gives the booking, reason and amount of each line of the screen's statement.
pub fn brief_lines(tab: BrowserTab) -> List<Text> {
  tab.texts(css(".lines td:is(:first-child, :nth-child(2), :last-child)"))
}

// Gives each row of the screen's table, or of the one inside `within`, with " | " between its
// cells.
pub fn table_rows(tab: BrowserTab, within: Str = "body") -> List<Text> {
  List.filled_by(tab.count(css("{within} tbody tr:has(a)")), i => {
    tab.texts(css("{within} tbody tr:nth-child({i + 1} of :has(a)) :is(td, th)")).join(" | ")
  })
}
