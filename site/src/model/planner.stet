// Finds the plan within the budget that grants the most wishes, and among those the most
// comfortable. It's hopeful about anything that hasn't been asked, so its plan may still depend on
// an answer.
import ./candidates { Contest }
import ./catalog { Catalog }
import ./lineups
import ./plan { Plan, Trip }
import ./rules
import ./timetable

pub data Proposal {
  // This is none if nothing fits the hours and the budget.
  best: Plan? = none,
  // The cheapest plan that would do better on a larger budget, by granting more wishes or by being
  // a day at all.
  beyond: Plan? = none,
  // Plans that grant more wishes than the best, and between them every wish that such a plan could.
  dearer: List<Plan> = [],
  // The cheapest plan that grants as many as the best, if finding the best meant pricing them all.
  bargain: Plan? = none,
}

pub fn propose(trip: Trip, most_groups: Int) -> Proposal {
  favorite = best_at_any_price(trip, most_groups) else return Proposal {}
  budget = trip.budget else return Proposal { best: favorite }

  // The catalog can rank a day above this one, which mustn't change while it can be paid for.
  if rules.is_affordable(trip, favorite) { return Proposal { best: favorite } }
  days = Catalog(trip, most_groups, :hopeful)
  best = days.best_within(budget) else return Proposal { beyond: days.cheapest(0) }
  wishes = best.wishes_granted(trip.party)
  beyond = days.cheapest(wishes + 1)
  dearer = if beyond is none { [] } else { days.days_granting(wishes + 1) }
  Proposal { best, beyond, dearer, bargain: days.cheapest(wishes) }
}

// This is none if there's no time for any tour or for lunch.
fn best_at_any_price(trip: Trip, most_groups: Int) -> Plan? {
  all = lineups.lineups(trip.party, timetable.open_tours(trip), most_groups)
  outlines = timetable.outlines(trip.call)
  day = outlines[0][0]
  var contest = Contest()
  for lineup in candidates.all_day(trip.call, day, all) { contest.enter_without_lunch(day, lineup) }
  for outline in outlines[1..] {
    afternoons = candidates.fitting(outline[1], all)
    for first in candidates.fitting(outline[0], all) {
      for second in afternoons { contest.enter_around_lunch(outline, first, second) }
    }
  }

  contest.winner(trip)
}
