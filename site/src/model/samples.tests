// Values that several files' tests start from.
import random
import ./clock { HoursAhead, IslandTime, Margin, PortCall, ShipTime }
import ./exhaustive { Merits }
import ./notes { Notes }
import ./party { Age, Level, Person, Wish }
import ./plan { Plan, Trip }
import ./planner
import ./prices { Budget }
import ./rules
import ./tours { Tour }

pub fn island_time(hour: Int, minute: Int = 0) -> IslandTime {
  IslandTime { minutes: hour * 60 + minute }
}

pub fn port_call(
  ashore_from: Str,
  all_aboard: Str,
  hours_ahead: HoursAhead = 0,
  margin: Margin = 60,
) -> PortCall {
  PortCall {
    ashore_from: ShipTime.from_field(ashore_from) else panic("not a time"),
    all_aboard: ShipTime.from_field(all_aboard) else panic("not a time"),
    hours_ahead,
    margin,
  }
}

// One line for each leg, such as "reef 9:45 am Ana Leo / beach 10:00 am Gran".
pub fn summary(day: Plan) -> List<Text> {
  day.legs.map(leg => {
    lines = leg.groups.map(group => {
      names = group.members.map(member => member.name).join(" ")
      booking = group.booking else return "nothing {names}"
      "{booking.tour.name} {booking.starts.text()} {names}"
    })

    lines.join(" / ")
  })
}

pub fn best_plan(trip: Trip, most_groups: Int) -> Plan? { planner.propose(trip, most_groups).best }

pub fn checked_merits(trip: Trip, day: Plan) -> Merits {
  expect rules.keeps_rules(trip, day)
  Merits {
    wishes: day.wishes_granted(trip.ashore),
    extra_groups: day.groups().size - day.legs.size,
    has_lunch: day.legs.size == 2,
    has_tour: not day.tours().is_empty(),
  }
}

fn pick<T: Copy>(edit rng: random.Rng, choices: [T]) -> T { choices[rng.below(choices.size)] }

// A party of this size who have answered everything. The ages lie on each side of the tours'
// limits, and every child has at least one approved adult.
pub fn random_trip(seed: u32, size: Int) -> Trip {
  var rng = random.new(seed)
  var people = List.filled_by(size, i => Person {
    name: "P{i}",
    age: if i == 0 { 40 } else { pick(edit rng, [3, 5, 7, 9, 10, 17, 18, 40, 70, 71]) },
    wish: pick(edit rng, Wish.all),
    swimming: pick(edit rng, Level.all),
    walking: pick(edit rng, Level.all),
    will_separate: rng.below(4) > 0,
  })

  adults = people.filter(person => person.age >= 18).map(adult => adult.name)
  for edit person in people {
    if person.age < 18 {
      person.approved_adults = [pick(edit rng, adults), pick(edit rng, adults)]
    }
  }

  ashore_from = pick(edit rng, ["00:00", "07:00", "08:00", "08:00", "09:10", "11:00", "12:30"])
  all_aboard = pick(edit rng, ["13:00", "14:30", "16:30", "17:00", "18:00", "23:59"])
  call = port_call(
    ashore_from,
    all_aboard,
    pick(edit rng, [-3, -1, 0, 1, 2]),
    pick(edit rng, [15, 60, 120]),
  )
  skipping = pick(edit rng, [0, 0, 3, 10])
  Trip { ashore: people, call, skipped: Tour.all.filter(_ => rng.below(10) < skipping) }
}

// The same, but some of the children's ages lie on each side of a change in price.
pub fn random_family(seed: u32, size: Int) -> Trip {
  var rng = random.new(seed), trip = random_trip(seed, size)
  people = trip.ashore.map(person => {
    if person.age >= 18 or rng.below(2) == 0 { return person }
    age: Age = pick(edit rng, [2, 3, 11, 12])
    Person { ..person, age, wish: if age < 3 { none } else { person.wish } }
  })

  Trip { ..trip, ashore: people }
}

// Ticks about a third of the party as staying aboard, unless those ticks are refused.
pub fn with_random_ticks(take told: Notes, seed: u32) -> Notes {
  var rng = random.new(seed +% 1)
  names = told.party.filter(_ => rng.below(3) == 0).map(person => person.name)
  told.record(:staying_aboard(names))
  told
}

// From too little for any day to enough for most.
pub fn random_budget(seed: u32) -> Budget {
  var rng = random.new(seed)
  Budget(rng.below(pick(edit rng, [100, 300, 600, 1_000])))
}

// Hours that often end just as a tour or lunch would, since all of those fall on five minutes.
pub fn random_call(seed: u32) -> PortCall {
  var rng = random.new(seed)
  ashore_from = 6 * 60 + 5 * rng.below(100)
  PortCall {
    ashore_from: ShipTime { ship_minutes: ashore_from + pick(edit rng, [0, 0, 0, 1]) },
    all_aboard: ShipTime {
      ship_minutes: ashore_from + 60 + 5 * rng.below(100) - pick(edit rng, [0, 0, 0, 1]),
    },
    hours_ahead: pick(edit rng, [-3, -2, -1, 0, 1, 2, 3]),
    margin: pick(edit rng, [15, 30, 45, 60, 90, 120]),
  }
}
