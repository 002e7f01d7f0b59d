// Decides what the desk says next. It plans hopefully, asks only for what that plan depends on, and
// plans again with the answer, so a question that couldn't matter is never reached.
import ./notes { Notes }
import ./party { Party, Person, Skill, Wish, youngest_with_a_wish }
import ./plan { Plan, Trip, max_groups }
import ./planner
import ./rules { Day }
import ./tours { Tour }

// A tour that the desk would like to book for some people, if they're up to it.
pub data SkillCheck { tour: Tour, skill: Skill, people: List<Person> }

// The best day together, and a day apart if that grants more wishes.
pub data Advice { together: Day, split: Day? }

pub type Step =
  | ask_party
  | ask_approved_adults
  | ask_hours
  | ask_wishes(Trip)
  | ask_skill(SkillCheck)
  | ask_who_would_separate(together: Day, wishes_if_split: Int)
  | recommend(Advice)
  | no_time

pub fn next_step(told: Notes) -> Step {
  // The first three questions come in order, and each just when its answer is missing.
  spec is_introduced = told.party.size > 0 and has_an_adult_for_each_child(told.party)
  claim (result is :ask_party) == told.party.is_empty()
  claim (result is :ask_approved_adults) == not has_an_adult_for_each_child(told.party)
  claim (result is :ask_hours) == (is_introduced and told.call is none)
  claim if result is :ask_wishes(asked) {
    is_as_noted(asked, told)
      and any person in told.party { person.age >= 3 and person.wish is none }
  }

  claim if result is :ask_skill(check) { is_needed(check) }
  claim if result is :ask_who_would_separate(day, hoped_for) {
    is_as_noted(day.trip, told) and day.plan.is_together() and day.wishes_granted() < hoped_for
  }

  claim if result is :recommend(advice) {
    is_as_noted(advice.together.trip, told) and advice.together.plan.is_together()
  }

  claim if result is :recommend(advice) and advice.split is some(day) {
    is_as_noted(day.trip, told)
      and day.wishes_granted() > advice.together.wishes_granted()
      and every person in told.party { person.will_separate is not none }
  }

  if told.party.is_empty() { return :ask_party }
  if not told.party.all(person => person.is_safe_with(told.party)) { return :ask_approved_adults }
  trip = told.trip() else return :ask_hours
  if wishers(trip).any(person => person.wish is none) { return :ask_wishes(trip) }
  plan_the_day(trip)
}

spec fn is_as_noted(trip: Trip, told: Notes) -> Bool {
  trip.party == told.party and told.call == trip.call and trip.skipped == told.skipped
}

spec fn has_an_adult_for_each_child(people: [Person]) -> Bool {
  every person in people {
    person.age >= 18
      or any adult in people { adult.age >= 18 and person.approved_adults.has(adult.name) }
  }
}

// The wishes that some tour could grant to a person of this age, in the ship's hours.
pub fn wishes_on_offer(trip: Trip, person: Person) -> List<Wish> {
  if person.age < youngest_with_a_wish { return [] }
  open = planner.open_tours(trip).filter(tour => tour.takes_age(person.age))
  Wish.all.filter(wish => wish != :anything and open.any(tour => tour.wish == wish))
}

pub fn wishers(trip: Trip) -> List<Person> {
  trip.party.filter(person => not wishes_on_offer(trip, person).is_empty())
}

fn plan_the_day(trip: Trip) -> Step {
  as_one = planner.best_plan(trip, 1) else return :no_time
  if skill_to_check(as_one) is some(check) { return :ask_skill(check) }
  if not as_one.is_together() { panic("the planner was allowed only one group") }
  together = approved(trip, as_one)

  hopeful = assume_willing(trip)
  apart = planner.best_plan(hopeful, max_groups) else panic("a day together is still a day")
  wishes_if_split = apart.wishes_granted(hopeful.party)
  if wishes_if_split <= together.wishes_granted() {
    return :recommend(Advice { together, split: none })
  }

  if hopeful != trip { return :ask_who_would_separate(together, wishes_if_split) }
  if skill_to_check(apart) is some(check) { return :ask_skill(check) }
  :recommend(Advice { together, split: approved(trip, apart) })
}

fn approved(trip: Trip, proposal: Plan) -> Day {
  rules.approve(trip, proposal) else panic("the planner proposed a day that breaks a rule")
}

// Supposes that everyone who hasn't been asked would be willing to separate.
fn assume_willing(trip: Trip) -> Trip {
  people =
    trip.party.map(person => Person { ..person, will_separate: person.will_separate else true })
  Trip { ..trip, party: Party.of(people) else panic("the names haven't changed") }
}

spec fn is_needed(check: SkillCheck) -> Bool {
  check.tour.needs(check.skill) != :low
    and check.people.size > 0
    and every person in check.people { person.level(check.skill) is none }
}

// The first unanswered question that one of the plan's bookings depends on.
fn skill_to_check(proposal: Plan) -> SkillCheck? {
  claim if result is some(check) { is_needed(check) }

  for group in proposal.groups() {
    tour = group.booking?.tour else continue
    for skill in Skill.all {
      people = group.members.filter(member => tour.must_ask(member, skill))
      if not people.is_empty() { return SkillCheck { tour, skill, people } }
    }
  }

  none
}
