// Why a tour is or isn't in the day, and what became of each wish and of lunch.
import ./catalog { Catalog }
import ./interview { Advice }
import ./party { Person, Skill }
import ./plan { Trip }
import ./planner
import ./rules { Day }
import ./timetable
import ./tours { Tour, limits }
import ./words

pub fn limits_text(tour: Tour) -> Text {
  limit = limits(tour)
  ages: Text = match (limit.min_age, limit.max_age) {
    (youngest, some(oldest)) => "Ages {youngest} to {oldest}"
    (0, none) => "All ages"
    (youngest, none) => "Ages {youngest} and up"
  }

  demands = Skill.all.filter_map(skill => ", {try words.demand(skill, tour.needs(skill))}")
  ages + demands.join("")
}

// What's known so far about whether this party can take the tour.
pub fn prospect(trip: Trip, tour: Tour) -> Text {
  if not timetable.fits_the_day(trip.call, tour) { return "Doesn't fit your hours" }
  if not planner.open_tours(trip).has(tour) { return "Skipped" }
  barred = trip.party.filter(person => not tour.might_take(person))
  if not barred.is_empty() { return "Not for {words.names(barred)}" }
  unknown = Skill.all.filter(skill => trip.party.any(person => tour.must_ask(person, skill)))
  if unknown.is_empty() { return "Open to all of you" }
  "Depends on {words.in_prose(unknown.map(skill => "{skill.name}"))}"
}

// `day` is the one of the advice's days that's showing.
pub fn why_not_granted(advice: Advice, day: Day, person: Person) -> Text {
  wanted = Tour.all.filter(tour => tour.grants_wish_of(person))
  suitable = wanted.filter(tour => tour.might_take(person))
  if suitable.is_empty() {
    return "Every tour of this kind has a limit that {person.name} doesn't meet."
  }

  timely = suitable.filter(tour => timetable.fits_the_day(day.trip.call, tour))
  if timely.is_empty() { return "No tour that would suit fits the ship's hours." }
  if timely.all(tour => day.trip.skipped.has(tour)) { return "You skipped what would have suited." }
  if advice.for_more is not none { return "I couldn't fit it into your budget." }
  if day.plan.is_together() { return "It doesn't fit in this day together." }
  "I couldn't fit it in with everyone else's day."
}

// Whether only the budget keeps lunch out of this day together, and not the hours or a wish.
pub fn cannot_afford_lunch(together: Day) -> Bool {
  together.plan.legs.size == 1
    and together.trip.budget is not none
    and Catalog(together.trip, 1, :hopeful).has_lunch_with(together.wishes_granted())
}
