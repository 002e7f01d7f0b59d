import ./exhaustive
import ./plan { max_groups }
import ./samples { checked_merits, port_call, random_call, random_family }

// Tries each budget at which some kind of day comes within reach, and a dollar less.
fn expect_the_best_buys(trip: Trip, most_groups: Int) {
  catalog = Catalog(trip, most_groups, :hopeful)
  least = exhaustive.least_dollars(trip, most_groups)
  for budget in least.values().flat_map(dollars => [dollars - 1, dollars]) + [9_999] {
    found = catalog.best_within(budget)
    expect found.map(day => checked_merits(trip, day)) == exhaustive.best_within(least, budget)
    if found is some(day) { expect day.bill(trip.ashore).total() <= budget }
  }

  for wishes in 0..=trip.ashore.size + 1 {
    found = catalog.cheapest(wishes)
    expect found?.bill(trip.ashore).total() == exhaustive.least_for(least, wishes)
    if found is some(day) { expect checked_merits(trip, day).wishes >= wishes }
  }

  wanted = (exhaustive.best_within(least, 9_999)?.wishes else 0) - trip.ashore.size % 2
  days = catalog.days_granting(wanted)
  expect days.all(day => checked_merits(trip, day).wishes >= wanted)
  expect trip.ashore.filter(person => days.any(day => day.tour_granting_wish(person) is not none))
    == exhaustive.could_be_pleased(trip, most_groups, wanted)
}

test "each budget buys the best day that it can, and no wishes can be had for less" (seed: u32) {
  set_time_limit(120s)
  expect_the_best_buys(random_family(seed, 1 + seed % 6), each(1, max_groups))
}

test "the best buys are found in awkward hours too" (seed: u32) {
  set_time_limit(120s)
  trip = Trip { ..random_family(seed, 1 + seed % 5), call: random_call(seed) }
  expect_the_best_buys(trip, max_groups)
}

test "the best buys are found for parties of seven to ten" (seed: u32) {
  set_time_limit(120s)
  trip = Trip {
    ashore: random_family(seed, 7 + seed % 4).ashore,
    call: port_call("08:00", "18:00"),
  }

  expect_the_best_buys(trip, max_groups)
}
