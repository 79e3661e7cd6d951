// Lemmas that the claims in books.stet need.
part of books

proof fn last_about_join(earlier: [Line], later: [Line], booking_id: Str) {
  claim identical(
    last_about(earlier + later, booking_id),
    if last_about(later, booking_id) is some(line) {
      some(line)
    } else {
      last_about(earlier, booking_id)
    },
  )

  if later.size > 0 {
    last_about_join(earlier, later[..later.size - 1], booking_id)
  }
}

// With at most one line about a booking, the last such line is all that the lines pay on it.
proof fn only_line(lines: [Line], booking_id: Str) {
  spec count = lines.count(it => it.booking_id == booking_id)
  claim if count == 0 {
    last_about(lines, booking_id) is none and cents_on(lines, booking_id) == 0
  }

  claim if count == 1 {
    last_about(lines, booking_id) is some(line)
      and lines.has(line)
      and line.booking_id == booking_id
      and cents_on(lines, booking_id) == line.earned.units - line.earlier.units
  }

  if lines.size > 0 { only_line(lines[..lines.size - 1], booking_id) }
}
