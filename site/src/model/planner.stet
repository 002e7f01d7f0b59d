// Finds the plan within the budget that grants the most wishes, and among those the most
// comfortable. It's hopeful about anything that hasn't been asked, so its plan may still depend on
// an answer.
import ./candidates { Contest, Waste }
import ./catalog { Catalog }
import ./comfort_search
import ./lineups { Lineup }
import ./plan { Plan, Trip }
import ./rules
import ./timetable { Span }

pub data Proposal {
  // This is none if nothing fits the hours and the budget.
  best: Plan? = none,
  // The cheapest plan that would do better on a larger budget, by granting more wishes or by being
  // a day at all.
  beyond: Plan? = none,
  // Plans that grant more wishes than the best, and between them every wish that such a plan could.
  dearer: List<Plan> = [],
  // The cheapest plan that grants as many as the best, if finding the best meant pricing them all.
  bargain: Plan? = none,
}

pub fn propose(trip: Trip, most_groups: Int) -> Proposal {
  favorite = best_at_any_price(trip, most_groups) else return Proposal {}
  budget = trip.budget else return Proposal { best: favorite }

  // The catalog can rank a day above this one, which mustn't change while it can be paid for.
  if rules.is_affordable(trip, favorite) { return Proposal { best: favorite } }
  days = Catalog(trip, most_groups, :hopeful)
  best = days.best_within(budget) else return Proposal { beyond: days.cheapest(0) }
  wishes = best.wishes_granted(trip.ashore)
  beyond = days.cheapest(wishes + 1)
  dearer = if beyond is none { [] } else { days.days_granting(wishes + 1) }
  Proposal { best, beyond, dearer, bargain: days.cheapest(wishes) }
}

// This is none if there's no time for any tour or for lunch.
fn best_at_any_price(trip: Trip, most_groups: Int) -> Plan? {
  all = comfort_search.find(trip.ashore, timetable.open_tours(trip), most_groups)
  outlines = timetable.outlines(trip.call)
  (day, lunch_fits) = (outlines[0][0], timetable.lunch_fits(trip.call))
  var contest = Contest()
  for lineup in fitting(day, all) {
    if candidates.can_go_without_lunch(lineup, lunch_fits) {
      contest.enter_without_lunch(day, lineup)
    }
  }

  for outline in outlines[1..] {
    enter_days_with_lunch(edit contest, outline, all, trip.wishes_made())
  }

  contest.winner(trip)
}

fn enter_days_with_lunch(edit contest: Contest, outline: [Span], all: [Lineup], wishes_made: Int) {
  afternoons = fitting(outline[1], all)
  most_later = afternoons.map(second => second.granted.count_ones()).max() else return
  least_later = afternoons.map(second => second.discomfort).min() else return
  for first in fitting(outline[0], all) {
    // Most mornings couldn't lead, even with the best that any afternoon has to add.
    most_wishes = min(first.granted.count_ones() + most_later, wishes_made)
    if not contest.would_lead(most_wishes, first.discomfort + least_later) { continue }
    for second in afternoons { contest.enter_around_lunch(outline, first, second) }
  }
}

fn fitting(span: Span, all: [Lineup]) -> List<Lineup> {
  waste = Waste(span)
  all.filter_map(lineup => waste.added_to(lineup))
}
