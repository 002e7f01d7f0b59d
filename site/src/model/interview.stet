// Decides what the desk says next. It plans hopefully, asks only for what that plan depends on, and
// plans again with the answer, so a question that couldn't matter is never reached.
import ./catalog { Catalog }
import ./hopes { only_fills_in_blanks }
import ./notes { Notes }
import ./party { Party, Person, Skill, Wish, youngest_with_a_wish }
import ./plan { Plan, Trip, max_groups, wish_count }
import ./planner { Proposal }
import ./prices { Budget }
import ./rules { Day }
import ./timetable { runs_in_time }
import ./tours { Tour, limits }

// A tour that the desk would like to book for some people, if they're up to it. `hope` is the day
// that it would be part of.
pub data SkillCheck { tour: Tour, skill: Skill, people: List<Person>, hope: Day }

// A budget that the desk suggests, and a day that it would pay for to the dollar.
pub data Offer { dollars: Budget, day: Day }

// A day that can be shown. While there's an offer to spend more, `dearer` has days that more money
// might buy in its place, which tell whose wishes the budget holds back.
pub data Suggestion { day: Day, dearer: List<Day> = [] }

// The best day together, and a day apart if that grants more wishes.
pub data Advice {
  together: Suggestion,
  split: Suggestion?,
  // The least that's sure to grant as many wishes as the recommended day, if that's a saving.
  for_less: Offer?,
  // The least that might grant more wishes than the recommended day.
  for_more: Offer?,
}

pub fn Advice.recommended(self) -> read Suggestion { @split else @together }

pub type Step =
  | ask_party
  | ask_approved_adults
  | ask_hours
  | ask_wishes(Trip)
  | ask_skill(SkillCheck)
  | ask_who_would_separate(together: Day, hope: Day)
  | recommend(Advice)
  | no_money(Offer)
  | no_time

pub fn next_step(told: Notes) -> Step {
  spec ashore = those_ashore(told)

  // The first three questions come in order, and each just when its answer is missing.
  spec has_chosen_adults = has_an_adult_for_each_child(ashore)
    and has_an_adult_for_each_child(those_aboard(told))
    and not (told.must_review_adults and any person in ashore { person.age < 18 })
  spec is_introduced = ashore.size > 0 and has_chosen_adults
  claim (result is :ask_party) == ashore.is_empty()
  claim (result is :ask_approved_adults) == (ashore.size > 0 and not has_chosen_adults)
  claim (result is :ask_hours) == (is_introduced and told.call is none)
  claim if result is :ask_wishes(asked) {
    is_as_noted(asked, told) and any person in ashore { person.age >= 3 and person.wish is none }
  }

  // Nothing is planned until everyone who could be granted a wish has been asked for one.
  claim if is_introduced and told.trip() is some(noted) {
    (result is :ask_wishes(_)) == any person in ashore {
      person.wish is none and any wish: Wish { could_be_granted(noted, person, wish) }
    }
  }

  claim if result is :ask_skill(check) {
    could_come_true(check.hope, told)
      and is_needed(check, ashore)
      and (check.hope.plan.is_together()
        or every person in ashore { person.will_separate is not none })
  }

  claim if result is :ask_who_would_separate(day, hope) {
    is_as_noted(day.trip, told)
      and day.plan.is_together()
      and could_come_true(hope, told)
      and grants_more(hope, day)
      and any person in ashore { person.will_separate is none }
  }

  claim if result is :recommend(advice) {
    is_as_noted(advice.together.day.trip, told) and advice.together.day.plan.is_together()
  }

  claim if result is :recommend(advice) and advice.split is some(split) {
    is_as_noted(split.day.trip, told)
      and grants_more(split.day, advice.together.day)
      and every person in ashore { person.will_separate is not none }
  }

  claim if result is :recommend(advice) and advice.for_less is some(offer) {
    is_real(offer, told)
      and offer.dollars < advice.recommended().day.bill().total()
      and not grants_more(advice.recommended().day, offer.day)
      and advice.recommended().day.wishes_granted() > 0
  }

  claim if result is :recommend(advice) and advice.for_more is some(offer) {
    is_a_step_up(offer.day, advice.recommended().day, told)
      and offer.day.bill().total() == offer.dollars
  }

  // Without an offer to spend more, there's nothing to blame the budget with.
  claim if result is :recommend(advice) and advice.for_more is none {
    advice.together.dearer.is_empty() and advice.recommended().dearer.is_empty()
  }

  claim if result is :recommend(advice) {
    every dearer in advice.recommended().dearer {
      is_a_step_up(dearer, advice.recommended().day, told)
    }
  }

  // Beside a split, the day together is only compared with other days together.
  claim if result is :recommend(advice) and advice.split is not none {
    every dearer in advice.together.dearer {
      is_a_step_up(dearer, advice.together.day, told) and dearer.plan.is_together()
    }
  }

  claim if result is :no_money(offer) { is_real(offer, told) }

  if told.ashore().is_empty() { return :ask_party }
  if is_review_due(told) { return :ask_approved_adults }
  if not told.party.all(person => told.is_looked_after(person)) { return :ask_approved_adults }
  trip = told.trip() else return :ask_hours
  if wishers(trip).any(person => person.wish is none) { return :ask_wishes(trip) }
  plan_the_day(trip)
}

// While every child is aboard, the question about a new adult waits for one of them to go ashore.
pub fn is_review_due(told: Notes) -> Bool {
  told.must_review_adults and told.ashore().any(person => person.is_child())
}

spec fn those_ashore(told: Notes) -> [Person] {
  told.party.filter(person => not told.staying_aboard.has(person.name))
}

spec fn those_aboard(told: Notes) -> [Person] {
  told.party.filter(person => told.staying_aboard.has(person.name))
}

spec fn is_as_noted(trip: Trip, told: Notes) -> Bool {
  trip.ashore == those_ashore(told)
    and trip.staying_aboard == those_aboard(told)
    and told.call == trip.call
    and trip.skipped == told.skipped
    and trip.budget == told.budget
}

// A day's lunch and wishes are counted for `trip.ashore`, and its tours for the groups' members.
pub proof fn whoever_is_ticked_is_on_no_tour_and_no_bill(told: Notes, day: Day, name: Text) {
  require is_as_noted(day.trip, told) and told.staying_aboard.has(name)
  claim every person in day.trip.ashore { person.name != name }
  claim every leg in day.plan.legs {
    every group in leg.groups {
      every member in group.members { member.name != name }
    }
  }
}

// The day keeps every rule on the answers already given, and costs just what's offered.
spec fn is_real(offer: Offer, told: Notes) -> Bool {
  is_as_noted(offer.day.trip, Notes { ..told, budget: offer.dollars })
    and offer.day.bill().total() == offer.dollars
}

// `dearer` is a hoped-for day that's over the budget, and grants more wishes than `day`.
spec fn is_a_step_up(dearer: Day, day: Day, told: Notes) -> Bool {
  dearer.trip.budget is some(dollars)
    and could_come_true(dearer, Notes { ..told, budget: dollars })
    and dearer.bill().total() == dollars
    and grants_more(dearer, day)
    and told.budget is some(budget)
    and dollars > budget
}

spec fn grants_more(day: Day, other: Day) -> Bool {
  wish_count(day.plan, day.trip.ashore) > wish_count(other.plan, other.trip.ashore)
}

spec fn could_come_true(hope: Day, told: Notes) -> Bool {
  noted = told.trip() else return false
  is_as_noted(noted, told) and only_fills_in_blanks(hope.trip, noted)
}

// The question goes to just those who'd be on the tour, and haven't said if they meet its limit.
spec fn is_needed(check: SkillCheck, ashore: [Person]) -> Bool {
  check.people.size > 0 and any leg in check.hope.plan.legs {
    any group in leg.groups {
      group.booking?.tour == check.tour
        and check.people == ashore.filter(person => {
          group.members.any(member => member.name == person.name)
            and is_unsettled(check.tour, check.skill, person)
        })
    }
  }
}

spec fn is_unsettled(tour: Tour, skill: Skill, person: Person) -> Bool {
  match skill {
    :swimming => limits(tour).swimming != :low and person.swimming is none
    :walking => limits(tour).walking != :low and person.walking is none
  }
}

spec fn has_an_adult_for_each_child(people: [Person]) -> Bool {
  every person in people {
    person.age >= 18
      or any adult in people { adult.age >= 18 and person.approved_adults.has(adult.name) }
  }
}

spec fn could_be_granted(trip: Trip, person: Person, wish: Wish) -> Bool {
  person.age >= 3 and wish != :anything and any tour: Tour {
    tour.wish == wish
      and limits(tour).min_age <= person.age <= (limits(tour).max_age else 120)
      and runs_in_time(trip.call, tour)
      and not trip.skipped.has(tour)
  }
}

// The wishes that some tour could grant to a person of this age, in the ship's hours.
pub fn wishes_on_offer(trip: Trip, person: Person) -> List<Wish> {
  claim every wish: Wish { result.has(wish) == could_be_granted(trip, person, wish) }
  claim (result.size > 0) == any wish: Wish { could_be_granted(trip, person, wish) }

  if person.age < youngest_with_a_wish { return [] }
  open = timetable.open_tours(trip).filter(tour => tour.takes_age(person.age))
  Wish.all.filter(wish => wish != :anything and open.any(tour => tour.wish == wish))
}

// A wish that has been made can be kept or taken back, even once it's no longer on offer.
pub fn wishes_to_choose_from(trip: Trip, person: Person) -> List<Wish> {
  offered = wishes_on_offer(trip, person)
  Wish.all.filter(wish => offered.has(wish) or person.wish == wish or wish == :anything)
}

pub fn wishers(trip: Trip) -> List<Person> {
  trip.ashore.filter(person => person.has_wish() or not wishes_on_offer(trip, person).is_empty())
}

fn plan_the_day(trip: Trip) -> Step {
  for_one_group = propose_together(trip)
  as_one = for_one_group.best else {
    // No split is cheaper, and this has no limits, since Old Town fits whenever any tour does.
    cheapest = for_one_group.beyond else return :no_time
    return :no_money(sure_offer(trip, cheapest))
  }

  hope_as_one = hoped_for(trip, as_one)
  if skill_to_check(trip.ashore, hope_as_one) is some(check) { return :ask_skill(check) }
  together = approved(trip, as_one)

  for_any_groups = planner.propose(assume_willing(trip), max_groups)
  apart = for_any_groups.best else panic("a day together is still a day")
  hope = hoped_for(trip, apart)
  var split: Day? = none
  if hope.wishes_granted() > together.wishes_granted() {
    if trip.ashore.any(person => person.will_separate is none) {
      return :ask_who_would_separate(together, hope)
    }

    if skill_to_check(trip.ashore, hope) is some(check) { return :ask_skill(check) }
    split = approved(trip, apart)
  }

  :recommend(advise(together, split, for_one_group, for_any_groups))
}

fn propose_together(trip: Trip) -> Proposal {
  claim if result.best is some(plan) { plan.is_together() }
  claim every plan in result.dearer { plan.is_together() }

  proposal = planner.propose(trip, 1)
  is_split =
    proposal.best?.is_together() == false or proposal.dearer.any(plan => not plan.is_together())
  if is_split { panic("the planner was allowed only one group") }
  proposal
}

fn advise(together: Day, split: Day?, for_one_group: Proposal, for_any_groups: Proposal) -> Advice {
  day = split else together
  for_less = offer_of_less(day, for_any_groups.bargain)
  for_more = for_any_groups.beyond.map(plan => offer_of_more(day, plan))
  recommended = suggest(day, for_any_groups.dearer, for_more)
  if split is none {
    return Advice { together: recommended, split: none, for_less, for_more }
  }

  to_compare = suggest(together, for_one_group.dearer, for_more)
  Advice { together: to_compare, split: recommended, for_less, for_more }
}

fn suggest(day: Day, dearer: [Plan], for_more: Offer?) -> Suggestion {
  if for_more is none { return Suggestion { day } }
  Suggestion { day, dearer: dearer.map(plan => step_up(day, plan)) }
}

// This is a promise, so it hopes for nothing. Someone who hasn't been asked stays with the party.
fn offer_of_less(day: Day, bargain: Plan?) -> Offer? {
  wishes = day.wishes_granted()
  if wishes == 0 { return none }

  // The planner's hopeful bargain saves a second search, unless it depends on an answer.
  found = if bargain is some(hoped) and rules.keeps_rules(day.trip, hoped) {
    bargain
  } else {
    Catalog(day.trip, max_groups, :cautious).cheapest(wishes)
  }

  cheapest = found else panic("this day grants that many")
  offer = sure_offer(day.trip, cheapest)
  if offer.day.wishes_granted() < wishes { panic("the cheaper day has lost a wish") }
  if offer.dollars < day.bill().total() { offer } else { none }
}

fn offer_of_more(day: Day, plan: Plan) -> Offer {
  dearer = step_up(day, plan)
  Offer { dollars: dearer.trip.budget else panic("a step up has its own budget"), day: dearer }
}

// The hoped-for day of this plan, on a budget that pays for it to the dollar.
fn step_up(day: Day, plan: Plan) -> Day {
  claim result.trip.budget is some(dollars)
    and only_fills_in_blanks(result.trip, Trip { ..day.trip, budget: dollars })
    and result.bill().total() == dollars
    and day.trip.budget is some(budget)
    and dollars > budget
  claim grants_more(result, day)
  claim if plan.is_together() { result.plan.is_together() }

  dollars = budget_for(day.trip, plan)
  hope = hoped_for(Trip { ..day.trip, budget: dollars }, plan)
  is_dearer =
    day.trip.budget is some(budget) and budget < dollars and hope.bill().total() == dollars
  if not is_dearer or hope.wishes_granted() <= day.wishes_granted() {
    panic("the planner's next step up isn't one")
  }

  hope
}

fn sure_offer(trip: Trip, plan: Plan) -> Offer {
  dollars = budget_for(trip, plan)
  Offer { dollars, day: approved(Trip { ..trip, budget: dollars }, plan) }
}

fn budget_for(trip: Trip, plan: Plan) -> Budget {
  Budget.of(plan.bill(trip.ashore).total()) else panic("the dearest day is under $3,000")
}

fn hoped_for(trip: Trip, plan: Plan) -> Day {
  hopes.at_best(trip, plan) else panic("the planner proposed a day that no answers could allow")
}

fn approved(trip: Trip, plan: Plan) -> Day {
  rules.approve(trip, plan) else panic("the planner proposed a day that breaks a rule")
}

// Supposes that everyone who hasn't been asked would be willing to separate.
fn assume_willing(trip: Trip) -> Trip {
  people =
    trip.ashore.map(person => Person { ..person, will_separate: person.will_separate else true })
  Trip { ..trip, ashore: Party.of(people) else panic("the names haven't changed") }
}

// The first unanswered question that one of the day's bookings depends on.
fn skill_to_check(ashore: [Person], hope: Day) -> SkillCheck? {
  claim if result is some(check) { check.hope == hope and is_needed(check, ashore) }

  for leg in hope.plan.legs {
    for group in leg.groups {
      tour = group.booking?.tour else continue
      for skill in Skill.all {
        people = ashore.filter(person => {
          group.members.any(member => member.name == person.name) and tour.must_ask(person, skill)
        })

        if not people.is_empty() { return SkillCheck { tour, skill, people, hope } }
      }
    }
  }

  none
}
