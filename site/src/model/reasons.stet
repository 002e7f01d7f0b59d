// Why a day misses a wish, or has no lunch.
import ./catalog { Catalog }
import ./interview { Suggestion }
import ./party { Person }
import ./plan { Trip, gets_their_wish }
import ./rules { Day }
import ./timetable
import ./tours { Tour, limits }

type Reason = limits | hours | skips | no_escort | budget | rest_of_day

pub fn why_not_granted(shown: Suggestion, person: Person) -> Text {
  match reason_for(shown.day, shown.dearer, person) {
    :limits => "Every tour of this kind has a limit that {person.name} doesn't meet."
    :hours => "No tour that would suit fits the ship's hours."
    :skips => "You skipped what would have suited."
    :no_escort => "No adult who may look after {person.name} can go on a tour that would suit."
    :budget => "I couldn't fit it into your budget."
    :rest_of_day if shown.day.plan.is_together() => "It doesn't fit in this day together."
    :rest_of_day => "I couldn't fit it in with everyone else's day."
  }
}

fn reason_for(day: Day, dearer: [Day], person: Person) -> Reason {
  spec has_a_tour = any tour: Tour { is_left_for(day.trip, person, tour) }
  claim (result is :limits | :hours | :skips) == not has_a_tour
  claim (result == :no_escort)
    == (has_a_tour and person.age < 18 and every tour: Tour {
      if is_left_for(day.trip, person, tour) {
        every adult in day.trip.ashore {
          adult.age < 18 or not person.approved_adults.has(adult.name) or fails_a_limit(adult, tour)
        }
      }
    })

  // The budget is never blamed without a day to show for it. `next_step` says what those days are.
  claim if result == :budget {
    any other in dearer { pleases(other, person.name) }
  }

  wanted = Tour.all.filter(tour => tour.grants_wish_of(person))
  suitable = wanted.filter(tour => tour.might_take(person))
  if suitable.is_empty() { return :limits }
  timely = suitable.filter(tour => timetable.fits_the_day(day.trip.call, tour))
  if timely.is_empty() { return :hours }
  left = timely.filter(tour => not day.trip.skipped.has(tour))
  prove every tour: Tour { left.has(tour) == is_left_for(day.trip, person, tour) }
  if left.is_empty() { return :skips }
  has_an_escort = day.trip.ashore.any(adult => {
    adult.may_look_after(person) and left.any(tour => tour.might_take(adult))
  })

  if person.is_child() and not has_an_escort { return :no_escort }

  if dearer.any(other => grants_wish_to(other, person.name)) { :budget } else { :rest_of_day }
}

// A hoped-for day has more answers for a person than the notes do, so this goes by the name.
fn grants_wish_to(day: Day, name: Str) -> Bool {
  day.trip.ashore.any(
    person => person.name == name and day.plan.tour_granting_wish(person) is not none
  )
}

spec fn pleases(day: Day, name: Text) -> Bool {
  any person in day.trip.ashore { person.name == name and gets_their_wish(day.plan, person) }
}

spec fn is_left_for(trip: Trip, person: Person, tour: Tour) -> Bool {
  tour.wish != :anything
    and person.wish == tour.wish
    and not fails_a_limit(person, tour)
    and timetable.runs_in_time(trip.call, tour)
    and not trip.skipped.has(tour)
}

// A question that hasn't been asked fails no limit.
spec fn fails_a_limit(person: Person, tour: Tour) -> Bool {
  not (limits(tour).min_age <= person.age <= (limits(tour).max_age else 120))
    or (person.swimming else :strong).rank < limits(tour).swimming.rank
    or (person.walking else :strong).rank < limits(tour).walking.rank
}

// Whether only the budget keeps lunch out of this day together, and not the hours or a wish.
pub fn cannot_afford_lunch(together: Day) -> Bool {
  together.plan.legs.size == 1
    and together.trip.budget is not none
    and Catalog(together.trip, 1, :hopeful).has_lunch_with(together.wishes_granted())
}
