import ./samples { island_time, port_call }

test "a long call can have any lunch, and a call that starts at two has none" {
  expect outlines(port_call("08:00", "17:00")).size == 1 + 3 * 5
  expect outlines(port_call("14:00", "19:00")).size == 1
}

// The 10:00 hike needs 30 minutes' travel and 10 to check in, and is back at the pier at 12:45.
test "whether a tour fits depends on both clocks and on the margin" {
  expect fits_the_day(port_call("09:20", "13:45"), :falls)
  expect not fits_the_day(port_call("09:21", "13:45"), :falls)
  expect not fits_the_day(port_call("09:20", "13:45", margin: 90), :falls)
  expect not fits_the_day(port_call("09:20", "13:45", hours_ahead: each(-1, 1)), :falls)
  expect fits_the_day(port_call("10:20", "14:45", hours_ahead: -1), :falls)
}

test "the departures nearest to lunch are the ones booked" {
  day = whole_day(port_call("08:00", "19:00"))
  lunch = Meeting { place: :wharf, time: island_time(12, 30) }
  expect Span { ..day, to: lunch }.book(:beach)?.starts == island_time(10)
  expect Span { ..day, from: lunch }.book(:beach)?.starts == island_time(13, 30)
}
