// The years that a new date may have, so that a slip such as 0026 or 2207 is refused. This isn't a
// `where`, since the last one moves, and dates outside them have been saved.
import time { Date }

const first_year = 2000
const years_ahead = 10

// Returns what to tell someone who has entered this year, or none if it's allowed.
pub fn year_problem(year: Int, today: Date) -> Text? {
  last_year = Int(today.year) + years_ahead
  if first_year <= year <= last_year { return none }
  "Enter a year from {first_year} to {last_year}."
}

// The same for a date, which may stay as it was `saved` whatever its year, so that the rest of its
// booking can still be changed.
pub fn date_problem(date: Date, saved: [Date], today: Date) -> Text? {
  if saved.has(date) { none } else { year_problem(date.year, today) }
}
