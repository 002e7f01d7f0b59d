// The days that a trip could have, with their prices, whatever its budget.
import ./candidates { Candidate, Contest, Waste }
import ./lineups { Lineup, Outlook, People }
import ./plan { Plan, Trip }
import ./price_search { PricedLineup }
import ./prices { lunch_price, price_for, van_fare }
import ./timetable { Span }
import ./tours { Tour }

// `all_day` has the lineups for a day with no lunch, which takes the whole of `day`.
pub type Catalog { trip: Trip, day: Span, all_day: List<PricedLineup>, lunches: List<Lunch> }

// One sitting at one restaurant, what it costs the party, and what could go on each side of it.
data Lunch { outline: List<Span>, dollars: Int, mornings: List<Shelf>, afternoons: List<Shelf> }

// The lineups for one span that grant the same wishes, with the most comfortable first.
data Shelf { granted: People, lineups: List<PricedLineup>, cheapest: PricedLineup }

pub fn Catalog.new(trip: Trip, most_groups: Int, outlook: Outlook) -> Catalog {
  all = price_search.find(trip.ashore, timetable.open_tours(trip), most_groups, outlook)
  outlines = timetable.outlines(trip.call)
  day = outlines[0][0]
  lunches = outlines[1..].map(outline => Lunch {
    outline,
    dollars: price_for(trip.ashore, lunch_price(outline[0].to.place)),
    mornings: shelves(outline[0], all),
    afternoons: shelves(outline[1], all),
  })

  lunch_fits = timetable.lunch_fits(trip.call)
  all_day = fitting(day, all).filter(it => candidates.can_go_without_lunch(it.lineup, lunch_fits))
  Catalog { trip, day, all_day, lunches }
}

// The lineups whose tours all fit this span, with their wasted time and their vans counted in.
fn fitting(span: Span, all: [PricedLineup]) -> List<PricedLineup> {
  (waste, from, to) = (Waste(span), span.from.place, span.to.place)
  (fares, direct_fare) = (Tour.all.map(tour => van_fare(from, tour, to)), van_fare(from, none, to))
  all.filter_map(priced => {
    lineup = try waste.added_to(priced.lineup)
    vans =
      lineup.seatings.sum(it => if it.tour is some(tour) { fares[Int(tour)] } else { direct_fare })
    some(PricedLineup { lineup, dollars: priced.dollars + vans })
  })
}

fn shelves(span: Span, all: [PricedLineup]) -> List<Shelf> {
  var by_wishes = Map<People, List<PricedLineup>>()
  for priced in take fitting(span, all) {
    by_wishes.get_or_insert(priced.lineup.granted, []).push(priced)
  }

  by_wishes.map((granted, found) => Shelf {
    granted,
    lineups: found.sorted_by(priced => priced.lineup.discomfort),
    cheapest: found.min_by(priced => priced.dollars) else panic("a shelf is never empty"),
  })
}

// A morning's shelf and an afternoon's, for the same lunch.
data Pairing { lunch: read Lunch, earlier: read Shelf, later: read Shelf }

// There can be a million of these, so they're visited and not listed.
fn Catalog.each_pairing(self, visit: fn(Pairing)) {
  for lunch in @lunches {
    for earlier in lunch.mornings {
      for later in lunch.afternoons { visit(Pairing { lunch, earlier, later }) }
    }
  }
}

fn Pairing.granted(self) -> People { @earlier.granted | @later.granted }

fn Pairing.least_dollars(self) -> Int {
  @lunch.dollars + @earlier.cheapest.dollars + @later.cheapest.dollars
}

fn Pairing.cheapest(self) -> Candidate {
  Candidate { outline: @lunch.outline, lineups: [@earlier.cheapest.lineup, @later.cheapest.lineup] }
}

// Enters each of this pairing's days that's within the budget, and has a chance.
fn Pairing.enter(self, edit contest: Contest, budget: Int) {
  (wishes, least_later) = (@granted().count_ones(), @later.lineups[0].lineup.discomfort)
  for first in @earlier.lineups {
    if not contest.would_lead(wishes, first.lineup.discomfort + least_later) { return }
    for second in @later.lineups {
      if not contest.would_lead(wishes, first.lineup.discomfort + second.lineup.discomfort) {
        break
      }

      if @lunch.dollars + first.dollars + second.dollars <= budget {
        contest.enter_around_lunch(@lunch.outline, first.lineup, second.lineup)
      }
    }
  }
}

fn Catalog.without_lunch(self, lineup: Lineup) -> Candidate {
  Candidate { outline: [@day], lineups: [lineup] }
}

// The day within the budget that grants the most wishes, and among those the most comfortable. The
// budget has no say in the order of the days, so lowering it changes nothing until this one is out.
pub fn Catalog.best_within(self, budget: Int) -> Plan? {
  var contest = Contest()
  for priced in @all_day {
    if priced.dollars <= budget { contest.enter_without_lunch(@day, priced.lineup) }
  }

  @each_pairing(pairing => if pairing.least_dollars() <= budget {
    pairing.enter(edit contest, budget)
  })

  contest.winner(@trip)
}

// The cheapest day that grants at least this many wishes.
pub fn Catalog.cheapest(self, wishes: Int) -> Plan? {
  var found: Candidate? = none, least_dollars = Int.max_value()
  for priced in @all_day {
    if priced.dollars < least_dollars and priced.lineup.granted.count_ones() >= wishes {
      found = @without_lunch(priced.lineup)
      least_dollars = priced.dollars
    }
  }

  @each_pairing(pairing => {
    if pairing.least_dollars() < least_dollars and pairing.granted().count_ones() >= wishes {
      found = pairing.cheapest()
      least_dollars = pairing.least_dollars()
    }
  })

  found?.to_plan(@trip)
}

// Some days, at any price, that each grant at least this many wishes. Between them they grant every
// wish that any such day does.
pub fn Catalog.days_granting(self, wishes: Int) -> List<Plan> {
  var found = List<Candidate>(), covered: People = 0
  for priced in @all_day {
    if priced.lineup.granted & ~covered == 0 or priced.lineup.granted.count_ones() < wishes {
      continue
    }

    covered |= priced.lineup.granted
    found.push(@without_lunch(priced.lineup))
  }

  @each_pairing(pairing => {
    granted = pairing.granted()
    if granted & ~covered == 0 or granted.count_ones() < wishes { return }
    covered |= granted
    found.push(pairing.cheapest())
  })

  found.map(candidate => candidate.to_plan(@trip))
}

// Whether a day with lunch grants at least this many wishes, at any price.
pub fn Catalog.has_lunch_with(self, wishes: Int) -> Bool {
  var is_found = false
  @each_pairing(pairing => if pairing.granted().count_ones() >= wishes { is_found = true })
  is_found
}
