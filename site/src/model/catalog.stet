// The days that a trip could have, with their prices, whatever its budget.
import ./lineups { Lineup, Outlook, People }
import ./plan { Plan, Trip }
import ./planner { Candidate }
import ./prices { lunch_price, price_for }
import ./timetable { Span }

// `all_day` has the lineups for a day with no lunch, which takes the whole of `day`.
pub type Catalog { trip: Trip, day: Span, all_day: List<Lineup>, lunches: List<Lunch> }

// One sitting at one restaurant, what it costs the party, and what could go on each side of it.
data Lunch { outline: List<Span>, dollars: Int, mornings: List<Shelf>, afternoons: List<Shelf> }

// The lineups for one span that grant the same wishes, with the most comfortable first.
data Shelf { granted: People, lineups: List<Lineup>, cheapest: Lineup }

pub fn Catalog.new(trip: Trip, most_groups: Int, outlook: Outlook) -> Catalog {
  all = lineups.priced_lineups(trip.party, planner.open_tours(trip), most_groups, outlook)
  outlines = timetable.outlines(trip.call)
  day = outlines[0][0]
  lunches = outlines[1..].map(outline => Lunch {
    outline,
    dollars: price_for(trip.party, lunch_price(outline[0].to.place)),
    mornings: shelves(outline[0], all),
    afternoons: shelves(outline[1], all),
  })

  Catalog { trip, day, all_day: planner.all_day(trip.call, day, all), lunches }
}

fn shelves(span: Span, all: [Lineup]) -> List<Shelf> {
  var by_wishes = Map<People, List<Lineup>>()
  for lineup in take planner.fitting(span, all) {
    by_wishes.get_or_insert(lineup.granted, []).push(lineup)
  }

  by_wishes.map((granted, found) => Shelf {
    granted,
    lineups: found.sorted_by(lineup => lineup.cost),
    cheapest: found.min_by(lineup => lineup.dollars) else panic("a shelf is never empty"),
  })
}

// The day within the budget that grants the most wishes, and among those the most comfortable. The
// budget has no say in the order of the days, so lowering it changes nothing until this one is out.
pub fn Catalog.best_within(self, budget: Int) -> Plan? {
  var best = planner.best_without_lunch(@day, @all_day.filter(lineup => lineup.dollars <= budget))
  for lunch in @lunches {
    left = budget - lunch.dollars
    for earlier in lunch.mornings {
      for later in lunch.afternoons {
        if earlier.cheapest.dollars + later.cheapest.dollars <= left {
          improve(edit best, lunch.outline, earlier, later, left)
        }
      }
    }
  }

  planner.to_plan(@trip, try best)
}

// Replaces `best` if a lineup from each shelf makes a better day, for no more than `dollars`.
fn improve(edit best: Candidate?, outline: [Span], earlier: Shelf, later: Shelf, dollars: Int) {
  wishes = (earlier.granted | later.granted).count_ones()
  for first in earlier.lineups {
    if not would_beat(best, wishes, first.cost + later.lineups[0].cost) { return }
    for second in later.lineups {
      if not would_beat(best, wishes, first.cost + second.cost) { break }
      if first.dollars + second.dollars > dollars { continue }
      cost = first.cost + second.cost + planner.cost_of_pairing(first, second)
      if would_beat(best, wishes, cost) {
        best = Candidate { outline, lineups: [first, second], wishes, cost }
      }
    }
  }
}

fn would_beat(best: Candidate?, wishes: Int, cost: Int) -> Bool {
  known = best else return true
  wishes > known.wishes or (wishes == known.wishes and cost < known.cost)
}

// The cheapest day that grants at least this many wishes. Here a candidate's cost is in dollars.
pub fn Catalog.cheapest(self, wishes: Int) -> Plan? {
  var best: Candidate? = none
  for lineup in @all_day {
    if would_beat(best, wishes, lineup.dollars) and lineup.granted.count_ones() >= wishes {
      best = Candidate { outline: [@day], lineups: [lineup], wishes, cost: lineup.dollars }
    }
  }

  for lunch in @lunches {
    for earlier in lunch.mornings {
      for later in lunch.afternoons {
        (first, second) = (earlier.cheapest, later.cheapest)
        cost = lunch.dollars + first.dollars + second.dollars
        if would_beat(best, wishes, cost)
            and (first.granted | second.granted).count_ones() >= wishes {
          best = Candidate { outline: lunch.outline, lineups: [first, second], wishes, cost }
        }
      }
    }
  }

  planner.to_plan(@trip, try best)
}

// Some days, at any price, that each grant at least this many wishes. Between them they grant every
// wish that any such day does.
pub fn Catalog.days_granting(self, wishes: Int) -> List<Plan> {
  var found = List<Candidate>(), covered: People = 0
  for lineup in @all_day {
    if lineup.granted & ~covered == 0 or lineup.granted.count_ones() < wishes { continue }
    covered |= lineup.granted
    found.push(Candidate { outline: [@day], lineups: [lineup], wishes, cost: 0 })
  }

  for lunch in @lunches {
    for earlier in lunch.mornings {
      for later in lunch.afternoons {
        (first, second) = (earlier.cheapest, later.cheapest)
        granted = first.granted | second.granted
        if granted & ~covered == 0 or granted.count_ones() < wishes { continue }
        covered |= granted
        found.push(Candidate { outline: lunch.outline, lineups: [first, second], wishes, cost: 0 })
      }
    }
  }

  found.map(candidate => planner.to_plan(@trip, candidate))
}

// Whether a day with lunch grants at least this many wishes, at any price.
pub fn Catalog.has_lunch_with(self, wishes: Int) -> Bool {
  @lunches.any(lunch => lunch.mornings.any(earlier => {
    lunch.afternoons.any(later => (earlier.granted | later.granted).count_ones() >= wishes)
  }))
}
