// St. Odile is an imaginary island. Its places have their positions on the map that the page draws.
import ./clock { IslandTime }

const map_units_per_minute = 11

pub table Place | label: Str                 | x: Int | y: Int {
  pier          | "the pier"                 | 132    | 296
  town          | "Old Town"                 | 178    | 262
  marina        | "Pelican Marina"           | 92     | 196
  cove          | "Turtle Cove"              | 318    | 338
  ridge         | "Parrot Ridge"             | 338    | 132
  river         | "Indigo River"             | 424    | 248
  falls         | "Bridal Falls"             | 420    | 160
  gardens       | "Belle Vue Gardens"        | 236    | 186
  bay           | "Sugar Bay"                | 236    | 326
  sanctuary     | "Windward Point"           | 520    | 192
  fort          | "Fort Amélie"              | 138    | 118
  station       | "Mill Halt"                | 262    | 254
  estate        | "Bonne Terre Estate"       | 448    | 86
  distillery    | "Anse Noire"               | 236    | 88
  wharf         | "Mama Lune's on the wharf" | 146    | 214
  terrace       | "the Breadfruit Terrace"   | 330    | 208
  shack         | "the Conch Shack"          | 392    | 306
}

pub const lunch_places: List<Place> = [:wharf, :terrace, :shack]

// Tables can be had every half hour from 11:30 am to 1:30 pm, island time.
pub const lunch_times = List.filled_by(5, sitting => IslandTime { minutes: 690 + sitting * 30 })

// The time to allow for getting from one place to another, rounded up to five minutes.
pub fn travel_minutes(from: Place, to: Place) -> Int {
  claim result >= 0

  (across, down) = (from.x - to.x, from.y - to.y)
  distance = (across * across + down * down).isqrt()
  distance.ceil_div(map_units_per_minute * 5) * 5
}

expect travel_minutes(:pier, :sanctuary) == 40
expect travel_minutes(:pier, :bay) == 10

test "travel takes as long either way, and some time between any two places" {
  (from, to) = (each(Place.all), each(Place.all))
  expect travel_minutes(from, to) == travel_minutes(to, from)
  expect (travel_minutes(from, to) == 0) == (from == to)
}
