import ./clock { IslandTime }
import ./island { Place }
import ./party { Level }
import ./plan { Booking, Meeting }
import ./samples { island_time, port_call }

const gran = Person { name: "Gran", age: 74, will_separate: true }
const dad = Person { name: "Dad", age: 45, swimming: :strong, will_separate: true }

const leo = Person {
  name: "Leo",
  age: 17,
  approved_adults: ["Dad"],
  swimming: :strong,
  will_separate: true,
}

// The morning is split between the reef and the beach. Everyone is at the pier at 1:40 pm.
fn split_day(at_reef: List<Person>, at_beach: List<Person>, ashore: List<Person>) -> Plan {
  morning = Leg {
    from: Meeting { place: :pier, time: island_time(9) },
    groups: [
      Group { members: at_reef, booking: Booking { tour: :reef, starts: island_time(9, 45) } },
      Group { members: at_beach, booking: Booking { tour: :beach, starts: island_time(10) } },
    ],
    to: Meeting { place: :wharf, time: island_time(12, 30) },
  }

  afternoon = Leg {
    from: Meeting { place: :wharf, time: island_time(13, 30) },
    groups: [Group { members: ashore, booking: none }],
    to: Meeting { place: :pier, time: island_time(13, 40) },
  }

  Plan { legs: [morning, afternoon] }
}

const usual_trip = Trip { ashore: [gran, dad, leo], call: port_call("08:00", "17:00") }
const usual_plan = split_day([dad, leo], [gran], usual_trip.ashore)

fn allows(at_reef: List<Person>, at_beach: List<Person>) -> Bool {
  ashore = at_reef + at_beach
  keeps_rules(Trip { ..usual_trip, ashore }, split_day(at_reef, at_beach, ashore))
}

test "a sound plan is approved, and priced with its vans and lunch" {
  expect approve(usual_trip, usual_plan)?.plan == usual_plan
  expect usual_plan.bill(usual_trip.ashore)
    == Bill { tours: 2 * 79 + 20, vans: (10 + 10) + (10 + 15) + 10, lunch: 3 * 18 }
}

test "a day may cost the whole budget, and not a dollar more" {
  expect keeps_rules(Trip { ..usual_trip, budget: 178 + 55 + 54 }, usual_plan)
  expect not keeps_rules(Trip { ..usual_trip, budget: 178 + 55 + 53 }, usual_plan)
}

test "nobody is left out, or in two groups" {
  expect not keeps_rules(usual_trip, split_day([dad], [gran], usual_trip.ashore))
  expect not keeps_rules(usual_trip, split_day([dad, leo], [gran, dad], usual_trip.ashore))
}

test "a child needs someone who is both approved and grown up" {
  expect not allows([dad], [gran, leo])
  expect allows([dad], [gran, Person { ..leo, age: 18 }])
  mia = Person { name: "Mia", age: 12, approved_adults: ["Leo"], will_separate: true }
  expect not allows([dad], [gran, Person { ..leo, approved_adults: ["Gran"] }, mia])
}

test "nobody is both aboard and ashore, and a child aboard has an approved adult there" {
  mum = Person { name: "Mum", age: 44 }
  mia = Person { name: "Mia", age: 17, approved_adults: ["Mum", "Dad"] }
  (staying_aboard, is_allowed): (List<Person>, Bool) = each(
    ([mum], true),
    ([mum, mia], true),
    ([mia], false),
    ([Person { ..mum, name: "Aunt" }, mia], false),
    ([Person { name: "Gran", age: 74 }], false),
  )
  expect keeps_rules(Trip { ..usual_trip, staying_aboard }, usual_plan) == is_allowed
}

test "a limit has to be known to be met" {
  expect not allows([Person { ..dad, swimming: each(none, some(Level.fair)) }, leo], [gran])
}

test "those who won't separate are kept together, and never left alone" {
  (staying_gran, staying_dad) =
    (Person { ..gran, will_separate: false }, Person { ..dad, will_separate: none })
  aunt = Person { name: "Aunt", age: 50, will_separate: true }
  expect not allows([dad, leo], [staying_gran])
  expect allows([dad, leo], [staying_gran, aunt])
  expect not allows([staying_dad, leo], [staying_gran, aunt])
}

test "a child is no company for someone who won't separate, unless the party is whole" {
  (staying_dad, staying_leo) =
    (Person { ..dad, will_separate: false }, Person { ..leo, will_separate: false })
  expect not allows([staying_dad, each(leo, staying_leo)], [gran])
  expect allows([staying_dad, Person { ..leo, age: 18 }], [gran])
  expect allows([dad, staying_leo], [gran])
  expect may_go_together([staying_dad, leo], [staying_dad, leo])
}

fn fits(call: PortCall) -> Bool { keeps_rules(Trip { ..usual_trip, call }, usual_plan) }

test "the margin is measured to the minute, by the ship's clock" {
  expect fits(port_call("08:00", "14:40")) and not fits(port_call("08:00", "14:39"))
  expect fits(port_call("08:00", "15:40", hours_ahead: -1))
  expect not fits(port_call("08:00", "15:39", hours_ahead: -1))
  expect fits(port_call("08:00", "13:10", hours_ahead: 1, margin: 30))
}

test "the day can't start before the gangway opens" {
  expect not fits(port_call("08:01", "17:00", hours_ahead: 1))
}

test "a group has to reach its tour, and then lunch, in time" {
  var plan = usual_plan
  plan.legs[0].groups[1].booking = Booking { tour: :beach, starts: island_time(each(9, 11)) }
  expect not keeps_rules(usual_trip, plan)
}

test "a booking has to be one of its own tour's departures" {
  var plan = usual_plan

  // There would be time for the beach at 9:45, but it's the reef that leaves then.
  plan.legs[0].groups[1].booking = Booking { tour: :beach, starts: island_time(9, 45) }
  expect not keeps_rules(usual_trip, plan)
}

test "a skipped tour can't be booked, but Old Town can't be skipped" {
  expect not keeps_rules(Trip { ..usual_trip, skipped: [:rum, :beach] }, usual_plan)
  var plan = usual_plan
  plan.legs[0].groups[1].booking = Booking { tour: :stroll, starts: island_time(10) }
  expect keeps_rules(Trip { ..usual_trip, skipped: [:beach, :stroll] }, plan)
}

test "there can be three groups, but not four" {
  (size, is_allowed) = each((3, true), (4, false))
  ashore = List.filled_by(size, i => Person { ..dad, name: "P{i}" })
  bookings = [
    Booking { tour: :reef, starts: island_time(9, 45) },
    Booking { tour: :beach, starts: island_time(10) },
    Booking { tour: :dolphins, starts: island_time(10) },
    Booking { tour: :stroll, starts: island_time(10) },
  ]
  var plan = split_day([], [], ashore)
  plan.legs[0].groups =
    List.filled_by(size, i => Group { members: [ashore[i]], booking: bookings[i] })
  expect keeps_rules(Trip { ..usual_trip, ashore }, plan) == is_allowed
}

test "nobody is listed twice in a group, or sent off in a group that has no tour" {
  expect not keeps_rules(usual_trip, split_day([dad, leo, dad], [gran], usual_trip.ashore))
  var plan = usual_plan
  plan.legs[0].groups[1].booking = none
  expect not keeps_rules(usual_trip, plan)
}

// The earliest lunch ends at 12:30 on the wharf, which is 10 minutes from the pier.
test "a split may go without lunch only if none fits, and a day together always may" {
  (all_aboard, has_time) = each(("13:39", false), ("13:40", true))
  trip = Trip { ..usual_trip, call: port_call("08:00", all_aboard) }
  apart = Leg { ..usual_plan.legs[0], to: Meeting { place: :pier, time: island_time(12, 30) } }
  as_one = Leg { ..apart, groups: [Group { ..apart.groups[1], members: trip.ashore }] }
  expect keeps_rules(trip, Plan { legs: [apart] }) == not has_time
  expect keeps_rules(trip, Plan { legs: [as_one] })
}

// The day has nothing but lunch, and hours to spare on each side of it.
fn serves_lunch(place: Place, time: IslandTime) -> Bool {
  var plan = usual_plan
  plan.legs[0].groups = [Group { members: usual_trip.ashore, booking: none }]
  plan.legs[0].to = Meeting { place, time }
  plan.legs[1].from = Meeting { place, time: time.plus(60) }
  plan.legs[1].to.time = island_time(16)
  keeps_rules(usual_trip, plan)
}

test "lunch is at a restaurant, and at one of its sittings" {
  expect serves_lunch(:wharf, island_time(11, 30)) and serves_lunch(:shack, island_time(13, 30))
  expect not serves_lunch(each(Place.pier, :falls), island_time(12))
  expect not serves_lunch(:wharf, each(island_time(11), island_time(12, 15), island_time(14)))
}
