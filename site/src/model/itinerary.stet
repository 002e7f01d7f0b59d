// A day laid out in the order that it happens, for reading.
import ./clock { IslandTime, PortCall, ShipTime, duration_text }
import ./plan { Group, Leg }
import ./rules { Day }
import ./words

// Something that happens, with its time on both clocks.
pub data Stop { key what: Text, on_ship: ShipTime, on_island: IslandTime }

pub data Outing { group: Group, title: Text, stops: List<Stop> }

pub type Part = meeting(List<Stop>) | outings(List<Outing>)

fn stop(call: PortCall, what: Str, time: IslandTime) -> Stop {
  claim result.on_island == time
  claim result.on_ship.ship_minutes + call.hours_ahead * 60 == time.minutes

  Stop { what, on_ship: call.on_ship(time), on_island: time }
}

pub fn parts(day: Day) -> List<Part> {
  (call, legs) = (day.trip.call, day.plan.legs)
  var found: List<Part> = [:meeting([stop(call, "Meet at the pier", legs[0].from.time)])]
  for i, leg in legs {
    found.push(:outings(leg.groups.map(group => outing(call, leg, group))))
    found.push(match legs.get(i + 1) {
      some(next) => :meeting([
        stop(call, "Lunch at {leg.to.place.label}", leg.to.time),
        stop(call, "Lunch ends", next.from.time),
      ])
      none => :meeting([
        stop(call, "Everyone is back at the pier", leg.to.time),
        stop(call, "All aboard", call.on_island(call.aboard)),
      ])
    })
  }

  found
}

fn outing(call: PortCall, leg: Leg, group: Group) -> Outing {
  destination = if leg.to.place == :pier { "the pier" } else { "lunch" }
  booking = group.booking
    else return Outing { group, title: "Straight to {destination}", stops: [] }
  stops: List<Stop> = [
    stop(call, "Set off by", booking.leave_by(leg.from.place)),
    stop(call, "Starts", booking.starts),
    stop(call, "Ends", booking.ends()),
    stop(call, "Reach {destination}", leg.arrival(group)),
  ]
  Outing { group, title: booking.tour.title, stops }
}

// Says who is in charge of each child in the group, as in "Ivy is with Rose".
pub fn escorts(group: Group) -> List<Text> {
  group.members.filter(member => member.is_child()).map(child => {
    "{child.name} is with {words.names(group.members.filter(adult => adult.may_look_after(child)))}"
  })
}

// How long before all aboard the last group gets back.
pub fn time_to_spare(day: Day) -> Text {
  call = day.trip.call
  back = call.on_ship(day.plan.end().time)
  duration_text(call.aboard.ship_minutes - back.ship_minutes)
}

// The whole day as a message, for the family's group chat.
pub fn as_text(day: Day) -> Text {
  heading =
    "Our day in St. Odile\nIsland time is {words.clock_difference(day.trip.call.hours_ahead)}."
  paragraphs = parts(day).map(part => match part {
    :meeting(stops) => stops.map(stop_text).join("\n")
    :outings(outings) => outings.map(outing_text).join("\n\n")
  })

  "{heading}\n\n{paragraphs.join("\n\n")}"
}

fn outing_text(shown: Outing) -> Text {
  details = escorts(shown.group) + shown.stops.map(stop_text)
  "{shown.title}: {words.names(shown.group.members)}{details.map(line => "\n- {line}").join("")}"
}

fn stop_text(shown: Stop) -> Text {
  "{shown.what}: {shown.on_ship.text()} ship, {shown.on_island.text()} island"
}
