// Finds the plan within the budget that grants the most wishes, and among those the most
// comfortable. It's hopeful about anything that hasn't been asked, so its plan may still depend on
// an answer.
import ./catalog { Catalog }
import ./clock { PortCall }
import ./island { travel_minutes }
import ./lineups { Lineup }
import ./plan { Group, Leg, Plan, Trip }
import ./prices { van_fare }
import ./rules
import ./timetable { Span, runs_in_time }
import ./tours { Tour }

// These are in the same points as a lineup's cost.
const cost_of_no_lunch = 3_000
const cost_of_more_of_the_same = 700
const cost_of_returning_apart = 300

pub fn open_tours(trip: Trip) -> List<Tour> {
  claim every tour: Tour {
    result.has(tour)
      == (runs_in_time(trip.call, tour) and (tour == :stroll or not trip.skipped.has(tour)))
  }

  Tour.all.filter(tour => timetable.fits_the_day(trip.call, tour) and not trip.skips(tour))
}

// A lineup for each span of an outline.
pub data Candidate { outline: List<Span>, lineups: List<Lineup>, wishes: Int, cost: Int }

pub data Proposal {
  // This is none if nothing fits the hours and the budget.
  best: Plan? = none,
  // The cheapest plan that would do better on a larger budget, by granting more wishes or by being
  // a day at all.
  beyond: Plan? = none,
  // Plans that grant more wishes than the best, and between them every wish that such a plan could.
  dearer: List<Plan> = [],
  // The cheapest plan that grants as many as the best, if finding the best meant pricing them all.
  bargain: Plan? = none,
}

pub fn propose(trip: Trip, most_groups: Int) -> Proposal {
  favorite = best_at_any_price(trip, most_groups) else return Proposal {}
  budget = trip.budget else return Proposal { best: favorite }

  // The catalog can rank a day above this one, which mustn't change while it can be paid for.
  if rules.is_affordable(trip, favorite) { return Proposal { best: favorite } }
  days = Catalog(trip, most_groups, :hopeful)
  best = days.best_within(budget) else return Proposal { beyond: days.cheapest(0) }
  wishes = best.wishes_granted(trip.party)
  beyond = days.cheapest(wishes + 1)
  dearer = if beyond is none { [] } else { days.days_granting(wishes + 1) }
  Proposal { best, beyond, dearer, bargain: days.cheapest(wishes) }
}

pub fn best_plan(trip: Trip, most_groups: Int) -> Plan? { propose(trip, most_groups).best }

// This is none if there's no time for any tour or for lunch.
fn best_at_any_price(trip: Trip, most_groups: Int) -> Plan? {
  all = lineups.lineups(trip.party, open_tours(trip), most_groups)
  candidates = timetable.outlines(trip.call).filter_map(outline => match outline {
    [morning, afternoon] => best_around_lunch(morning, afternoon, all)
    else => best_without_lunch(outline[0], all_day(trip.call, outline[0], all))
  })

  to_plan(trip, try candidates.min_by(candidate => (-candidate.wishes, candidate.cost)))
}

// The lineups that could make a day with no lunch.
pub fn all_day(call: PortCall, day: Span, all: [Lineup]) -> List<Lineup> {
  may_split = not timetable.lunch_fits(call)
  fitting(day, all).filter(lineup => {
    lineup.seatings[0].tour is not none and (may_split or lineup.seatings.size == 1)
  })
}

pub fn best_without_lunch(day: Span, touring: [Lineup]) -> Candidate? {
  best = try touring.min_by(lineup => (-lineup.granted.count_ones(), lineup.cost))
  wishes = best.granted.count_ones()
  Candidate { outline: [day], lineups: [best], wishes, cost: best.cost + cost_of_no_lunch }
}

fn best_around_lunch(morning: Span, afternoon: Span, all: [Lineup]) -> Candidate? {
  afternoons = fitting(afternoon, all)
  var best: Candidate? = none
  for first in fitting(morning, all) {
    for second in afternoons {
      wishes = (first.granted | second.granted).count_ones()
      if wishes < (best?.wishes else 0) { continue }
      cost = first.cost + second.cost + cost_of_pairing(first, second)
      if best is some(known) and wishes == known.wishes and cost >= known.cost { continue }
      best = Candidate { outline: [morning, afternoon], lineups: [first, second], wishes, cost }
    }
  }

  best
}

// A day is better if its halves differ, and if any time apart comes before lunch.
pub fn cost_of_pairing(first: Lineup, second: Lineup) -> Int {
  repeats = first.seatings.count(earlier => {
    earlier.tour is some(tour) and second.seatings.any(later => later.tour?.wish == tour.wish)
  })

  repeats * cost_of_more_of_the_same + (second.seatings.size - 1) * cost_of_returning_apart
}

// The lineups whose tours all fit this span, with the time that each wastes added to its cost, and
// its vans to its dollars.
pub fn fitting(span: Span, all: [Lineup]) -> List<Lineup> {
  wasted = Tour.all.map(tour => wasted_minutes(span, tour))
  (from, to) = (span.from.place, span.to.place)
  vans = Tour.all.map(tour => van_fare(from, tour, to))
  all.filter_map(lineup => {
    var cost = lineup.cost, dollars = lineup.dollars
    for seating in lineup.seatings {
      if seating.tour is some(tour) {
        cost += try wasted[Int(tour)]
        dollars += vans[Int(tour)]
      } else {
        cost += travel_minutes(from, to)
        dollars += van_fare(from, none, to)
      }
    }

    some(Lineup { ..lineup, cost, dollars })
  })
}

// The time spent traveling or waiting, or none if the tour doesn't fit. Time aboard isn't counted.
fn wasted_minutes(span: Span, tour: Tour) -> Int? {
  booking = try span.book(tour)
  from = if span.from.place == :pier { booking.leave_by(:pier) } else { span.from.time }
  to = if span.to.place == :pier { booking.reaches(:pier) } else { span.to.time }
  to.minutes - from.minutes - tour.minutes
}

pub fn to_plan(trip: Trip, candidate: Candidate) -> Plan {
  var legs = List<Leg>()
  for i, span in candidate.outline {
    groups = candidate.lineups[i].seatings.map(seating => Group {
      members: lineups.members(trip.party, seating.people),
      booking: if seating.tour is some(tour) { span.book(tour) } else { none },
    })

    legs.push(Leg { from: span.from, groups, to: span.to })
  }

  var planned = Plan { legs }
  timetable.trim(edit planned)
  planned
}
