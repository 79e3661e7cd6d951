// Who may see and do what. Queries and mutations get their rows from these functions, and don't
// test the user themselves.
import server/backend { User }
import server/private_rows
import ./state { Booking, State }

pub fn own_bookings(db: State, user: User) -> List<Booking> {
  reader = private_rows.read_as(user.id)
  db.bookings.all_with_key(it => it.adviser, user.id).values().filter_map(row => row.read(reader))
}
