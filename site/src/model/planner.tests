import ./clock { PortCall, ShipTime }
import ./exhaustive
import ./island { Place, travel_minutes }
import ./party { Age, Person, Wish }
import ./plan { max_groups }
import ./prices { Budget }
import ./rules
import ./tours
import ./samples {
  best_plan, checked_merits, port_call, random_budget, random_call, random_family, random_trip,
  summary,
}

const ana = Person { name: "Ana", age: 40, wish: :beach }
const ben = Person { name: "Ben", age: 42, wish: :history }

fn day_for_two(ashore_from: Str, all_aboard: Str) -> Plan? {
  best_plan(Trip { ashore: [ana, ben], call: port_call(ashore_from, all_aboard) }, max_groups)
}

test "two wishes are granted together, one on each side of lunch" {
  day = day_for_two("08:00", "17:00") else panic("no plan")
  expect day.is_together() and day.legs.size == 2

  // The railway is history too, and spares Ana a walk around the fort that she didn't ask for.
  expect day.tours_of(ana).map(tour => tour.name).sorted() == ["beach", "railway"]
}

test "a call that starts after lunch has one tour, and its meetings are drawn in to it" {
  day = day_for_two("15:00", "18:30") else panic("no plan")
  expect summary(day) == ["beach 3:30 pm Ana Ben"]
  expect (day.legs[0].from.time.text(), day.legs[0].to.time.text()) == ("3:10 pm", "5:25 pm")
}

expect day_for_two("08:00", "09:30") is none

test "once everything is answered, the plan keeps the rules" (seed: u32) {
  trip = random_trip(seed, 1 + seed % 7)
  if best_plan(trip, each(1, max_groups)) is some(day) { expect rules.keeps_rules(trip, day) }
}

test "every booking is a real departure of a tour that wasn't skipped" (seed: u32) {
  trip = random_trip(seed, 1 + seed % 7)
  day = best_plan(trip, max_groups) else return
  for booking in day.groups().filter_map(group => group.booking) {
    expect tours.departures(booking.tour).has(booking.starts)
    expect booking.tour == :stroll or not trip.skipped.has(booking.tour)
  }
}

fn expect_the_best_day(trip: Trip, most_groups: Int) {
  merits = best_plan(trip, most_groups).map(day => checked_merits(trip, day))
  expect merits == exhaustive.best_day(trip, most_groups)
}

test "no day has more wishes, or as many with fewer groups, with lunch or with a tour" (seed: u32) {
  set_time_limit(120s)
  expect_the_best_day(random_trip(seed, 1 + seed % 8), each(1, max_groups))
}

test "the best day is found in awkward hours too" (seed: u32) {
  set_time_limit(120s)
  trip = Trip { ..random_trip(seed, 1 + seed % 6), call: random_call(seed) }
  expect_the_best_day(trip, each(1, max_groups))
}

// Generated hours seldom land on the very minute at which a lunch or a departure stops fitting.
test "no lunch or departure is lost at either end of the day" {
  set_time_limit(120s)
  person = Person { ..ana, wish: each(Wish.all), swimming: :strong, walking: :strong }
  all_day = port_call("00:00", "23:59")
  for minutes in (6 * 60)..(22 * 60) by 5 {
    time = ShipTime { ship_minutes: minutes }
    expect_the_best_day(
      Trip { ashore: [person], call: PortCall { ..all_day, ashore_from: time } },
      1,
    )
    expect_the_best_day(
      Trip { ashore: [person], call: PortCall { ..all_day, all_aboard: time } },
      1,
    )
  }
}

// A snorkeler and a taster can only both be pleased apart, until there's time for two tours.
test "a split goes without lunch until the very minute that one fits" {
  set_time_limit(120s)
  people = [Wish.snorkeling, :tasting].map(wish => Person {
    name: wish.name,
    age: 40,
    wish,
    swimming: :strong,
    will_separate: true,
  })

  for minutes in (13 * 60 + 30)..(13 * 60 + 50) {
    call = PortCall {
      ..port_call("08:00", "23:59"),
      all_aboard: ShipTime { ship_minutes: minutes },
    }

    expect_the_best_day(Trip { ashore: people, call }, max_groups)
  }

  for minutes in (13 * 60 + 10)..(13 * 60 + 30) {
    call = PortCall {
      ..port_call("08:00", "18:00"),
      ashore_from: ShipTime { ship_minutes: minutes },
    }

    expect_the_best_day(Trip { ashore: people, call }, max_groups)
  }
}

test "the best day is found for the sample family's ages, whatever they answer" (seed: u32) {
  set_time_limit(120s)
  trip = random_trip(seed, 6)
  ages: List<Age> = [76, 78, 44, 46, 14, 5]
  approvals: List<List<Text>> = [[], [], [], [], ["P2", "P3"], ["P2", "P0"]]
  family =
    List.filled_by(6, i => Person { ..trip.ashore[i], age: ages[i], approved_adults: approvals[i] })
  expect_the_best_day(Trip { ashore: family, call: port_call("08:00", "17:00", 1) }, max_groups)
}

test "the best day is found for parties of nine and ten" (seed: u32) {
  set_time_limit(120s)
  trip = random_trip(seed, 9 + seed % 2)
  expect_the_best_day(Trip { ashore: trip.ashore, call: port_call("08:00", "18:00") }, max_groups)
}

test "a budget buys the best day that it can, and the next one up is found" (seed: u32) {
  set_time_limit(120s)
  (budget, most_groups) = (random_budget(seed), each(1, max_groups))
  trip = Trip { ..random_family(seed, 1 + seed % 7), budget }
  least = exhaustive.least_dollars(trip, most_groups)
  best = exhaustive.best_within(least, budget)
  found = propose(trip, most_groups)
  expect found.best.map(day => checked_merits(trip, day)) == best
  expect found.beyond?.bill(trip.ashore).total()
    == exhaustive.least_for(least, best.map(day => day.wishes + 1) else 0)
}

test "a day stays as it is on any lower budget that pays for it" (seed: u32) {
  set_time_limit(120s)
  (budget, most_groups) = (each(none, some(random_budget(seed))), each(1, max_groups))
  trip = Trip { ..random_family(seed, 1 + seed % 7), budget }
  day = best_plan(trip, most_groups) else return
  (cost, before) = (day.bill(trip.ashore).total(), budget else 9_999)
  for lower in [cost, (cost + before) / 2, before] {
    expect best_plan(Trip { ..trip, budget: Budget(lower) }, most_groups) == day
  }
}

test "every journey takes as long as the map says" {
  (from, to) = (each(Place.all), each(Place.all))
  expect travel_minutes(from, to) == exhaustive.taxi_minutes(from, to)
}
