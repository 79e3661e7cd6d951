// Finding bookings. Years of them add up, so the server searches and sorts, and sends one page.
import calls
import fields
import text_search
import time { Date }
import extra/data_table { FilterOption, Query, ServerPage }
import extra/text_order
import server/backend { Now, User }
import ../share/booking { Stage, reference_key }
import ../share/money { Money }
import ./access
import ./account
import ./ledger { Ledger }
import ./state { Booking, State }

// Only an accepted booking has a commission.
pub data ListedBooking {
  id: Text,
  reference: Text,
  traveler: Text,
  trip: Text,
  adviser: Text,
  sold_on: Date,
  departs_on: Date,
  stage: Stage,
  has_request: Bool,
  value: Money,
  commission: Money?,
}

pub ListedBooking is fields.Fields

// `advisers` are the choices for that column's filter.
pub data BookingList { page: ServerPage<ListedBooking>, advisers: List<FilterOption> }

// The work of reading a query grows faster than its length. This has room to search for all of a
// booking's text, and to filter by over 400 advisers.
type ShortQuery = Query
  where it.search.char_count() <= 300 and it.filter.size <= 20_000 and it.sort.size <= 200

export query search(user: User, db: State, now: Now, query: Query) -> BookingList {
  short = ShortQuery.of(query) else fail calls.invalid("That search is too long.")
  find(db, access.viewer(user), now, short)
}

fn find(db: State, viewer: access.Viewer, now: Moment, query: ShortQuery) -> BookingList {
  advisers = access.advisers(db, viewer)
    .map(id => FilterOption { value: id, label: account.name_of(db, id) })
  rows = access.map_books(
    db,
    viewer,
    now,
    (id, books) => rows_for(books.ledger, account.name_of(db, id)),
    chosen: query.filter_values("adviser"),
  )

  BookingList { page: matching_page(rows, query), advisers }
}

fn rows_for(ledger: Ledger, adviser: Str) -> List<ListedBooking> {
  ledger.bookings.map(booking => listed(ledger, booking, adviser))
}

fn matching_page(
  take by_adviser: List<List<ListedBooking>>,
  query: ShortQuery,
) -> ServerPage<ListedBooking> {
  (stages, words) = (query.filter_values("stage"), query.search_words())
  var found = List<ListedBooking>()
  for rows in take by_adviser { found.append(rows) }
  found.retain(row => (stages.is_empty() or stages.has(row.stage.name)) and has_words(row, words))
  sort(edit found, query.order("-sold_on"))
  query.page_of(found)
}

fn listed(ledger: Ledger, booking: Booking, adviser: Str) -> ListedBooking {
  details = booking.details
  ListedBooking {
    id: booking.id,
    reference: details.reference,
    traveler: details.traveler,
    trip: details.trip,
    adviser,
    sold_on: details.sold_on,
    departs_on: details.departs_on,
    stage: booking.status.stage(ledger.has_departed(booking)),
    has_request: booking.has_request(),
    value: details.value,
    commission: if booking.status is :accepted { ledger.commission(booking) } else { none },
  }
}

// A reference is found however it's punctuated, since a manager may be looking for who holds one.
fn has_words(row: ListedBooking, words: [Text]) -> Bool {
  words.all(word => {
    key = reference_key(word)
    text_search.contains("{row.traveler} {row.trip} {row.adviser}", word)
      or (word.is_ascii() and not key.is_empty() and reference_key(row.reference).contains(key))
  })
}

fn sort(edit rows: List<ListedBooking>, order: data_table.Sort) {
  match order.field {
    "traveler" => text_order.sort_by(edit rows, row => row.traveler)
    "reference" => text_order.sort_by(edit rows, row => row.reference)
    "adviser" => text_order.sort_by(edit rows, row => row.adviser)
    "departs_on" => rows.sort_by(row => row.departs_on)
    "stage" => rows.sort_by(row => Int(row.stage))
    "value" => rows.sort_by(row => row.value)
    "commission" => rows.sort_by(row => row.commission else 0)
    else => rows.sort_by(row => row.sold_on)
  }

  if order.is_descending { rows.reverse() }
}
