// A search of every possible day, written from README.md, for the planner to be compared with. It
// reads the tables of tours and places, and must call none of the program's logic, or a slip there
// would change both sides.
import ./island { Place }
import ./party { Level, Person, Wish }
import ./plan { Trip }
import ./tours { Tour, departures, limits }

// `extra_groups` adds up the groups beyond the first, before lunch and after.
pub data Merits { wishes: Int, extra_groups: Int, has_lunch: Bool, has_tour: Bool }

// The best day has the most wishes, then the fewest groups, then lunch, and then a tour. This is
// none if there's no time for a tour or for lunch.
pub fn best_day(trip: Trip, most_groups: Int) -> Merits? {
  best_of(every_day(trip, most_groups).map(((_, merits)) => merits))
}

// Those whose wish is granted by some day, at any price, that grants at least this many in all.
pub fn could_be_pleased(trip: Trip, most_groups: Int, wishes: Int) -> List<Person> {
  var anyone: Subset = 0
  for (pleased, merits) in every_day(trip, most_groups) {
    if merits.wishes >= wishes { anyone |= pleased }
  }

  trip.ashore.filter(person => anyone & subset(trip.ashore, other => other == person) != 0)
}

// The tours that would grant this person's wish, and that their limits, the hours and skips allow.
pub fn tours_left_for(trip: Trip, person: Person) -> List<Tour> {
  start = trip.call.ashore_from.ship_minutes + 60 * trip.call.hours_ahead
  end = trip.call.all_aboard.ship_minutes + 60 * trip.call.hours_ahead - trip.call.margin
  running(trip, :pier, start, :pier, end)
    .filter(tour => person.wish == tour.wish and meets_limits(person, tour))
}

// Every kind of day that fits the hours, with those whose wishes it grants.
fn every_day(trip: Trip, most_groups: Int) -> List<(Subset, Merits)> {
  call = trip.call
  start = call.ashore_from.ship_minutes + 60 * call.hours_ahead
  end = call.all_aboard.ship_minutes + 60 * call.hours_ahead - call.margin
  ways = divisions(trip.ashore, most_groups)
  var found = Set<(Subset, Merits)>()

  for place in [Place.wharf, :terrace, :shack] {
    for lunch in (11 * 60 + 30)..=(13 * 60 + 30) by 30 {
      ride = taxi_minutes(:pier, place)
      if start + ride > lunch or lunch + 60 + ride > end { continue }
      before = running(trip, :pier, start, place, lunch)
      after = running(trip, place, lunch + 60, :pier, end)
      mornings = outcomes(trip.ashore, ways, before)
      afternoons = outcomes(trip.ashore, ways, after)
      can_all_tour =
        (before + after).any(tour => trip.ashore.all(person => meets_limits(person, tour)))
      for earlier, groups_before in mornings {
        for later, groups_after in afternoons {
          wishes = (earlier | later).count_ones()
          extra_groups = groups_before + groups_after - 2
          has_tour = wishes > 0 or can_all_tour
          found.add((earlier | later, Merits { wishes, extra_groups, has_lunch: true, has_tour }))
        }
      }
    }
  }

  // Only a day together may go without a lunch that would have fitted.
  lunch_fits = found.size > 0
  all_day = running(trip, :pier, start, :pier, end)
  if not all_day.is_empty() {
    for pleased, groups in outcomes(trip.ashore, ways, all_day) {
      if lunch_fits and groups > 1 { continue }
      wishes = pleased.count_ones()
      day = Merits { wishes, extra_groups: groups - 1, has_lunch: false, has_tour: true }
      found.add((pleased, day))
    }
  }

  found.keys()
}

fn best_of(days: [Merits]) -> Merits? {
  days.max_by(day => (day.wishes, -day.extra_groups, day.has_lunch, day.has_tour))
}

// Every kind of day that fits the hours, with the least that it can cost.
pub fn least_dollars(trip: Trip, most_groups: Int) -> Map<Merits, Int> {
  (call, ashore) = (trip.call, trip.ashore)
  start = call.ashore_from.ship_minutes + 60 * call.hours_ahead
  end = call.all_aboard.ship_minutes + 60 * call.hours_ahead - call.margin
  ways = divisions(ashore, most_groups)
  var found = Map<Merits, Int>()

  for place in [Place.wharf, :terrace, :shack] {
    for lunch in (11 * 60 + 30)..=(13 * 60 + 30) by 30 {
      ride = taxi_minutes(:pier, place)
      if start + ride > lunch or lunch + 60 + ride > end { continue }
      before = running(trip, :pier, start, place, lunch)
      after = running(trip, place, lunch + 60, :pier, end)
      var mornings = priced_outcomes(ashore, ways, before, :pier, place)
      var afternoons = priced_outcomes(ashore, ways, after, place, :pier)

      // The whole party may go straight there, or straight back.
      keep_least(edit mornings, Outcome { pleased: 0, groups: 1, has_tour: false }, ride)
      keep_least(edit afternoons, Outcome { pleased: 0, groups: 1, has_tour: false }, ride)
      meal = lunch_bill(ashore, place)
      for earlier, dollars_before in mornings {
        for later, dollars_after in afternoons {
          day = Merits {
            wishes: (earlier.pleased | later.pleased).count_ones(),
            extra_groups: earlier.groups + later.groups - 2,
            has_lunch: true,
            has_tour: earlier.has_tour or later.has_tour,
          }

          keep_least(edit found, day, dollars_before + meal + dollars_after)
        }
      }
    }
  }

  lunch_fits = found.size > 0
  all_day = running(trip, :pier, start, :pier, end)
  for outcome, dollars in priced_outcomes(ashore, ways, all_day, :pier, :pier) {
    if lunch_fits and outcome.groups > 1 { continue }
    wishes = outcome.pleased.count_ones()
    day = Merits { wishes, extra_groups: outcome.groups - 1, has_lunch: false, has_tour: true }
    keep_least(edit found, day, dollars)
  }

  found
}

pub fn best_within(days: Map<Merits, Int>, budget: Int) -> Merits? {
  best_of(days.keys().filter(day => days.get(day) is some(dollars) and dollars <= budget))
}

pub fn least_for(days: Map<Merits, Int>, wishes: Int) -> Int? {
  days.keys().filter(day => day.wishes >= wishes).filter_map(day => days.get(day)).min()
}

fn keep_least<K: Key + Copy + Owned>(edit least: Map<K, Int>, key: K, dollars: Int) {
  least[key] = min(dollars, least.get(key) else dollars)
}

data Outcome { pleased: Subset, groups: Int, has_tour: Bool }

// The least that each outcome can cost, with every group on a tour, wished for or not.
fn priced_outcomes(
  ashore: [Person],
  ways: [List<Subset>],
  on_offer: [Tour],
  from: Place,
  to: Place,
) -> Map<Outcome, Int> {
  // For each group, whom it could please and for how little.
  var choices = Map<Subset, Map<Subset, Int>>()
  for group in Set.of(ways.flat_map(groups => groups)) {
    var least = Map<Subset, Int>()
    for tour in on_offer {
      var dollars = van_bill(from, tour, to), pleased: Subset = 0, is_open = true
      for i, person in ashore {
        if (group >> i) & 1 == 0 { continue }
        is_open = is_open and meets_limits(person, tour)
        dollars += fare(person, tour.dollars)
        if person.wish == tour.wish and tour.wish != Wish.anything { pleased |= 1 << i }
      }

      if is_open { keep_least(edit least, pleased, dollars) }
    }

    choices[group] = least
  }

  var found = Map<Outcome, Int>()
  for groups in ways {
    var so_far: List<(Subset, Int)> = [(0, 0)]
    for group in groups {
      least = choices.get(group) else panic("every group was priced")
      so_far = so_far.flat_map(((pleased, spent)) => {
        least.map((more, dollars) => (pleased | more, spent + dollars))
      })
    }

    for (pleased, dollars) in so_far {
      keep_least(edit found, Outcome { pleased, groups: groups.size, has_tour: true }, dollars)
    }
  }

  found
}

// A taxi covers 55 units of the map in five minutes, and a part of a unit doesn't count.
pub fn taxi_minutes(from: Place, to: Place) -> Int {
  squared = (from.x - to.x).pow(2) + (from.y - to.y).pow(2)
  var minutes = 0
  while (minutes * 11 + 1).pow(2) <= squared { minutes += 5 }
  minutes
}

pub fn fare(person: Person, price: Int) -> Int {
  match person.age {
    0..=2 => 0
    3..=11 => (price + 1) / 2
    else => price
  }
}

pub fn lunch_bill(ashore: [Person], place: Place) -> Int {
  price = match place {
    :shack => 12
    :wharf => 18
    :terrace => 24
    else => panic("not a restaurant")
  }

  ashore.sum(person => fare(person, price))
}

pub fn van_bill(from: Place, tour: Tour?, to: Place) -> Int {
  taken = tour else return taxi_minutes(from, to)
  taxi_minutes(from, taken.place) + taxi_minutes(taken.place, to)
}

// The tours that could be taken between two meetings, whose times are in island minutes.
fn running(trip: Trip, from: Place, start: Int, to: Place, end: Int) -> List<Tour> {
  Tour.all.filter(tour => {
    earliest = start + taxi_minutes(from, tour.place) + 10
    latest = end - taxi_minutes(tour.place, to) - tour.minutes
    (tour == :stroll or not trip.skipped.has(tour))
      and departures(tour).any(time => earliest <= time.minutes <= latest)
  })
}

// Some of the party, with one bit for each position in it.
type Subset = u16

fn subset(ashore: [Person], is_in: fn(Person) -> Bool) -> Subset {
  var found: Subset = 0
  for i, person in ashore {
    if is_in(person) { found |= 1 << i }
  }

  found
}

// Every way to divide the party into groups that are allowed.
fn divisions(ashore: [Person], most_groups: Int) -> List<List<Subset>> {
  var found: List<List<List<Person>>> = [[]]
  for person in ashore {
    var longer = List<List<List<Person>>>()
    for groups in found {
      if groups.size < most_groups { longer.push(groups + [[person]]) }
      for i in 0..groups.size {
        var joined = groups
        joined[i].push(person)
        longer.push(joined)
      }
    }

    found = longer
  }

  found
    .filter(groups => groups.all(group => is_allowed(ashore, group)))
    .map(groups => groups.map(group => subset(ashore, person => group.has(person))))
}

fn is_allowed(ashore: [Person], group: [Person]) -> Bool {
  adults = group.filter(person => person.age >= 18)
  children = group.filter(person => person.age < 18)
  unwilling = group.count(person => person.will_separate != true)
  has_company = group.all(person => {
    person.will_separate == true or adults.any(adult => adult.name != person.name)
  })

  children.all(child => adults.any(adult => child.approved_adults.has(adult.name)))
    and (unwilling == 0 or unwilling == ashore.count(person => person.will_separate != true))
    and (has_company or group.size == ashore.size)
}

// Each set of people whose wishes could be granted at once, with the fewest groups that do it. Any
// group may go without a tour here, to show that a Day loses nothing by ruling that out.
fn outcomes(ashore: [Person], ways: [List<Subset>], on_offer: [Tour]) -> Map<Subset, Int> {
  openings = on_offer.map(
    tour => (
      subset(ashore, person => not meets_limits(person, tour)),
      subset(ashore, person => person.wish == tour.wish and tour.wish != Wish.anything),
    )
  )

  var found = Map<Subset, Int>()
  for groups in ways {
    var so_far: List<Subset> = [0]
    for group in groups {
      without_a_tour = copy so_far
      for (barred, keen) in openings {
        if group & barred != 0 or group & keen == 0 { continue }
        for pleased in without_a_tour { so_far.push(pleased | (group & keen)) }
      }
    }

    for pleased in so_far {
      found[pleased] = min(groups.size, found.get(pleased) else groups.size)
    }
  }

  found
}

pub fn meets_limits(person: Person, tour: Tour) -> Bool {
  limit = limits(tour)
  limit.min_age <= person.age <= (limit.max_age else 120)
    and reaches(person.swimming, limit.swimming)
    and reaches(person.walking, limit.walking)
}

fn reaches(said: Level?, needed: Level) -> Bool {
  needed == :low or said == Level.strong or said == needed
}
