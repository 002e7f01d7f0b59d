// A day laid out in the order that it happens, for reading.
import ./clock { IslandTime, PortCall, ShipTime, duration_text }
import ./island { travel_minutes }
import ./party { Person }
import ./plan { Group, Leg, Meeting }
import ./rules { Day }
import ./words

// Something that happens, with its time on both clocks.
pub data Stop { key what: Text, on_ship: ShipTime, on_island: IslandTime }

pub data Outing {
  group: Group,
  title: Text,
  stops: List<Stop>,
  tour_dollars: Int,
  van_dollars: Int,
}

pub type Part = meeting(List<Stop>) | lunch(stops: List<Stop>, dollars: Int) | outings(List<Outing>)

fn stop(call: PortCall, what: Str, time: IslandTime) -> Stop {
  claim result.on_island == time
  claim result.on_ship.ship_minutes + call.hours_ahead * 60 == time.minutes

  Stop { what, on_ship: call.on_ship(time), on_island: time }
}

// `minutes` is by the island's clock.
spec fn says(shown: Stop, call: PortCall, what: [u8], minutes: Int) -> Bool {
  shown.what.bytes == what
    and shown.on_island.minutes == minutes
    and shown.on_ship.ship_minutes == minutes - call.hours_ahead * 60
}

spec fn describes(shown: Outing, call: PortCall, leg: Leg, group: Group) -> Bool {
  opaque

  if shown.tour_dollars != group.tour_dollars() { return false }
  if shown.van_dollars != leg.van_dollars(group) { return false }
  booking = group.booking else return shown.group == group and shown.stops.is_empty()
  (tour, starts) = (booking.tour, booking.starts.minutes)
  arriving = if leg.to.place == :pier { "Reach the pier" } else { "Reach lunch" }
  shown.group == group
    and shown.title == tour.title
    and shown.stops is [leaving, start, end, arrival]
    and says(leaving, call, "Set off by", starts - 10 - travel_minutes(leg.from.place, tour.place))
    and says(start, call, "Starts", starts)
    and says(end, call, "Ends", starts + tour.minutes)
    and says(
      arrival,
      call,
      arriving,
      starts + tour.minutes + travel_minutes(tour.place, leg.to.place),
    )
}

pub spec fn lists_each_group(part: Part, call: PortCall, leg: Leg) -> Bool {
  part is :outings(shown)
    and shown.size == leg.groups.size
    and every i, group in leg.groups { describes(shown[i], call, leg, group) }
}

spec fn is_lunch(part: Part, call: PortCall, lunch: Meeting) -> Bool {
  part is :lunch([start, end], _)
    and says(start, call, "Lunch at {lunch.place.label}", lunch.time.minutes)
    and says(end, call, "Lunch ends", lunch.time.minutes + 60)
}

// The schedule and the copied message are both written from these.
pub fn parts(day: Day) -> List<Part> {
  spec hours = day.trip.call
  spec first = day.plan.legs[0]
  spec last = day.plan.legs[day.plan.legs.size - 1]
  claim result.size == 2 * day.plan.legs.size + 1
  claim result[0] is :meeting([start])
    and says(start, hours, "Meet at the pier", first.from.time.minutes)
  claim lists_each_group(result[1], hours, first)
  claim if day.plan.legs.size == 2 {
    is_lunch(result[2], hours, first.to) and lists_each_group(result[3], hours, last)
  }

  claim if result[2] is :lunch(_, dollars) { dollars == first.lunch_dollars(day.trip.ashore) }

  claim result[result.size - 1] is :meeting([back, all_aboard])
    and says(back, hours, "Everyone is back at the pier", last.to.time.minutes)
    and says(
      all_aboard,
      hours,
      "All aboard",
      hours.all_aboard.ship_minutes + hours.hours_ahead * 60,
    )

  (call, legs) = (day.trip.call, day.plan.legs)
  var found: List<Part> = [:meeting([stop(call, "Meet at the pier", legs[0].from.time)])]
  for i, leg in legs {
    invariant found.size == 2 * i + 1
    invariant if i >= 1 { lists_each_group(found[1], call, first) }
    invariant if i >= 1 and legs.size == 2 { is_lunch(found[2], call, first.to) }
    invariant if i >= 1 and found[2] is :lunch(_, dollars) {
      dollars == first.lunch_dollars(day.trip.ashore)
    }

    // A day has at most two legs, so this covers the rest.
    invariant if i == 2 { lists_each_group(found[3], call, last) }

    found.push(:outings(leg.groups.map(group => outing(call, leg, group))))
    found.push(match legs.get(i + 1) {
      some(next) => :lunch(
        [
          stop(call, "Lunch at {leg.to.place.label}", leg.to.time),
          stop(call, "Lunch ends", next.from.time),
        ],
        leg.lunch_dollars(day.trip.ashore),
      )
      none => :meeting([
        stop(call, "Everyone is back at the pier", leg.to.time),
        stop(call, "All aboard", call.on_island(call.all_aboard)),
      ])
    })
  }

  found
}

fn outing(call: PortCall, leg: Leg, group: Group) -> Outing {
  claim describes(result, call, leg, group)

  destination = if leg.to.place == :pier { "the pier" } else { "lunch" }
  ride = Outing {
    group,
    title: "Straight to {destination}",
    stops: [],
    tour_dollars: group.tour_dollars(),
    van_dollars: leg.van_dollars(group),
  }

  booking = group.booking else return ride
  stops: List<Stop> = [
    stop(call, "Set off by", booking.leave_by(leg.from.place)),
    stop(call, "Starts", booking.starts),
    stop(call, "Ends", booking.ends()),
    stop(call, "Reach {destination}", leg.arrival(group)),
  ]
  Outing { ..ride, title: booking.tour.title, stops }
}

pub fn Outing.cost_text(self) -> Text {
  van = words.dollars(@van_dollars)
  if @group.booking is none {
    "Van {van}"
  } else {
    "Tour {words.dollars(@tour_dollars)}, van {van}"
  }
}

pub fn lunch_cost_text(dollars: Int) -> Text { "Lunch {words.dollars(dollars)}" }

// A child, and those in their group who may be in charge of them.
pub data Escort { child: Person, adults: List<Person> }

pub fn escorts(group: Group) -> List<Escort> {
  claim result.map(escort => escort.child) == group.members.filter(member => member.age < 18)
  claim every escort in result {
    escort.adults == group.members.filter(
      adult => adult.age >= 18 and escort.child.approved_adults.has(adult.name)
    )
  }

  group.members.filter(member => member.is_child()).map(child => {
    Escort { child, adults: group.members.filter(adult => adult.may_look_after(child)) }
  })
}

pub fn Escort.text(self) -> Text { "{@child.name} is with {words.names(@adults)}" }

// How long before all aboard the last group gets back.
pub fn time_to_spare(day: Day) -> Text {
  call = day.trip.call
  back = call.on_ship(day.plan.end().time)
  duration_text(call.all_aboard.ship_minutes - back.ship_minutes)
}

// This goes above the first meeting, if anyone is aboard.
pub fn who_is_aboard(day: Day) -> Text? {
  if day.trip.staying_aboard.is_empty() { return none }
  "Staying aboard: {words.names(day.trip.staying_aboard)}"
}

// The whole day as a message, for the family's group chat.
pub fn as_text(day: Day) -> Text {
  heading =
    "Our day in St. Odile\nIsland time is {words.clock_difference(day.trip.call.hours_ahead)}."
  var paragraphs = parts(day).map(part => match part {
    :meeting(stops) => stops.map(stop_text).join("\n")
    :lunch(stops, dollars) => (stops.map(stop_text) + [lunch_cost_text(dollars)]).join("\n")
    :outings(outings) => outings.map(outing_text).join("\n\n")
  })

  if who_is_aboard(day) is some(line) { paragraphs.insert(0, line) }
  total = "Total {words.dollars(day.bill().total())}: {words.parts_of(day.bill())}"
  "{heading}\n\n{paragraphs.join("\n\n")}\n\n{total}"
}

fn outing_text(shown: Outing) -> Text {
  details = escorts(shown.group).map(escort => escort.text())
    + shown.stops.map(stop_text)
    + [shown.cost_text()]
  "{shown.title}: {words.names(shown.group.members)}{details.map(line => "\n- {line}").join("")}"
}

fn stop_text(shown: Stop) -> Text {
  "{shown.what}: {shown.on_ship.text()} ship, {shown.on_island.text()} island"
}
