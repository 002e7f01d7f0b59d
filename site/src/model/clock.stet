// The ship and the island keep different clocks. Each has a type of its own, so that a time on one
// can't be mistaken for a time on the other.
import json { Json }

const minutes_in_day = 24 * 60

// Both count the minutes since their own midnight.
pub data ShipTime { ship_minutes: Int }
pub data IslandTime { minutes: Int }

// How many hours the island's clocks are ahead of the ship's. It's negative if they're behind.
pub type HoursAhead = Int where -3 <= it <= 3

// How many minutes before all aboard the party wants to be back at the pier.
pub type Margin = Int where 15 <= it <= 120

// The ship's hours in port.
pub data PortCall {
  ashore_from: ShipTime,
  all_aboard: ShipTime,
  hours_ahead: HoursAhead,
  margin: Margin,
} where 0 <= ashore_from.ship_minutes < all_aboard.ship_minutes < minutes_in_day

ShipTime is Json

// The two times are saved under their first names, so that older notes still open.
PortCall is Json {
  ashore_from as "ashore"
  all_aboard as "aboard"
}

pub fn PortCall.on_island(self, time: ShipTime) -> IslandTime {
  claim @on_ship(result) == time

  IslandTime { minutes: time.ship_minutes + @hours_ahead * 60 }
}

pub fn PortCall.on_ship(self, time: IslandTime) -> ShipTime {
  claim time.minutes - result.ship_minutes == @hours_ahead * 60

  ShipTime { ship_minutes: time.minutes - @hours_ahead * 60 }
}

// The latest that anyone may reach the pier.
pub fn PortCall.back_by(self) -> ShipTime {
  ShipTime { ship_minutes: @all_aboard.ship_minutes - @margin }
}

pub fn IslandTime.plus(self, minutes: Int) -> IslandTime {
  IslandTime { minutes: @minutes + minutes }
}

pub fn ShipTime.text(self) -> Text { clock_text(@ship_minutes) }
pub fn IslandTime.text(self) -> Text { clock_text(@minutes) }

fn clock_text(minutes: Int) -> Text {
  of_day = minutes.floor_mod(minutes_in_day)
  hour = (of_day / 60 + 11) % 12 + 1
  half = if of_day < 12 * 60 { "am" } else { "pm" }
  "{hour}:{(of_day % 60).zero_pad(2)} {half}"
}

// Reads the value of a time field, such as "16:30".
pub fn ShipTime.from_field(text: Str) -> ShipTime? {
  (before, some(after)) = text.cut(':') else return none
  hour = try before.to_int()
  minute = try after.to_int()
  if not (0 <= hour < 24 and 0 <= minute < 60) { return none }
  ShipTime { ship_minutes: hour * 60 + minute }
}

pub fn ShipTime.for_field(self) -> Text {
  "{(@ship_minutes / 60).zero_pad(2)}:{(@ship_minutes % 60).zero_pad(2)}"
}

pub fn duration_text(minutes: Int) -> Text {
  match (minutes / 60, minutes % 60) {
    (0, rest) => "{rest} min"
    (hours, 0) => "{hours} h"
    (hours, rest) => "{hours} h {rest} min"
  }
}
