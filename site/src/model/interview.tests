import json
import random
import ./exhaustive
import ./notes { Fact, Guest }
import ./party { Age, Level }
import ./plan { Group, Leg }
import ./prices { Bill }
import ./reasons
import ./samples {
  best_plan, port_call, random_budget, random_call, random_family, random_trip, summary,
  with_random_ticks,
}

// Plays a party who know all their own answers, but give only those that they're asked for.
// Returns the questions in order, and the advice.
fn play(truth: Trip) -> (List<Text>, Advice?) {
  var told = Notes { skipped: truth.skipped, budget: truth.budget }
  play_on(edit told, truth)
}

fn play_on(edit told: Notes, truth: Trip) -> (List<Text>, Advice?) {
  var asked = List<Text>()
  for _ in 0..40 {
    match next_step(told) {
      :ask_party => told.change_party(truth.ashore.map(it => Guest { name: it.name, age: it.age }))
      :ask_hours => told.record(:hours(truth.call))
      :ask_approved_adults =>
        tell(edit told, truth.ashore, it => :approved_adults(it.approved_adults))
      :ask_wishes(trip) => {
        people = named(truth, wishers(trip))
        asked.push("wishes {names(people)}")
        tell(edit told, people, it => :wish(it.wish else :anything))
      }
      :ask_skill(check) => {
        people = named(truth, check.people)
        asked.push("{check.skill.name} for {check.tour.name} {names(people)}")
        tell(edit told, people, it => :level(check.skill, it.level(check.skill) else :strong))
      }
      :ask_who_would_separate(_, _) => {
        asked.push("separate")
        tell(edit told, truth.ashore, it => :will_separate(it.will_separate else true))
      }
      :recommend(advice) => return (asked, advice)
      :no_money(_) | :no_time => return (asked, none)
    }
  }

  panic("the interview didn't end")
}

fn tell(edit told: Notes, people: [Person], fact: fn(Person) -> Fact) {
  told.record(:facts(Map.of(people, person => (person.name, fact(person)))))
}

fn named(truth: Trip, people: [Person]) -> List<Person> {
  truth.ashore.filter(person => people.any(other => other.name == person.name))
}

fn names(people: [Person]) -> Text { people.map(person => person.name).join(" ") }

fn full_day(people: Party) -> Trip { Trip { ashore: people, call: port_call("08:00", "18:00") } }

const ana = Person { name: "Ana", age: 40, wish: :snorkeling }
const ben = Person { name: "Ben", age: 41, wish: :beach }
const tot = Person { name: "Tot", age: 2, approved_adults: ["Ben"] }

test "beach lovers are asked nothing about swimming, walking or separating" {
  (asked, advice) = play(full_day([ben, tot]))
  expect asked == ["wishes Ben"]
  expect advice is some(Advice { split: none, .. })
}

test "a weak swimmer moves everyone to the gentler snorkel, with no talk of splitting" {
  (asked, some(advice)) =
    play(full_day([ana, Person { ..ben, swimming: :fair }])) else panic("no day")
  expect asked == ["wishes Ana Ben", "swimming for reef Ana Ben"]
  expect advice.together.day.plan.groups().any(group => group.booking?.tour == Tour.cove)
  expect advice.split is none
}

test "with a toddler along, only the one who goes off to snorkel is asked about swimming" {
  (asked, advice) = play(full_day([ana, ben, tot]))
  expect asked == ["wishes Ana Ben", "separate", "swimming for reef Ana"]
  expect advice?.together.day.wishes_granted() == 1 and advice?.split?.day.wishes_granted() == 2
}

test "if nobody will separate, the party stays together and the swimming never comes up" {
  (asked, advice) = play(full_day([ana, ben, tot].map(it => Person { ..it, will_separate: false })))
  expect asked == ["wishes Ana Ben", "separate"]
  expect advice is some(Advice { split: none, .. })
}

test "nobody is asked to separate when the snorkeler is the child's only approved adult" {
  (asked, _) = play(full_day([ana, ben, Person { ..tot, approved_adults: ["Ana"] }]))
  expect asked == ["wishes Ana Ben"]
}

test "wishes aren't asked for when no tour could grant one" {
  (asked, some(advice)) =
    play(Trip { ashore: [ana, ben], call: port_call("07:00", "10:00") }) else panic("no day")
  expect asked.is_empty() and summary(advice.together.day.plan) == ["stroll 7:30 am Ana Ben"]
}

test "a child is offered only the wishes that their age allows" {
  offered = wishes_on_offer(full_day([ben]), Person { ..tot, age: 4 })
  expect offered == [:rainforest, :beach, :animals, :history]
}

test "asking less loses no wishes, and ends in a day that suits the whole truth" (seed: u32) {
  set_time_limit(120s)
  truth = Trip { ..random_trip(seed, 1 + seed % 6), budget: each(none, some(random_budget(seed))) }
  (_, found) = play(truth)
  best = best_plan(truth, max_groups)
  expect (found is none) == (best is none)
  advice = found else return
  day = advice.recommended().day
  expect day.wishes_granted() == best?.wishes_granted(truth.ashore)
  expect advice.together.day.wishes_granted() == best_plan(truth, 1)?.wishes_granted(truth.ashore)
  for group in day.plan.groups() {
    tour = group.booking?.tour else continue
    expect named(truth, group.members).all(person => tour.takes(person))
  }
}

// Adding people and changing answers can leave any mix of blanks in the notes.
fn with_blanks(trip: Trip, seed: u32) -> Notes {
  var rng = random.new(seed)
  people = trip.ashore.map(person => Person {
    ..person,
    swimming: if rng.below(2) == 0 { none } else { person.swimming },
    walking: if rng.below(2) == 0 { none } else { person.walking },
    will_separate: if rng.below(4) == 0 { none } else { person.will_separate },
  })

  Notes { party: people, call: trip.call, skipped: trip.skipped, budget: trip.budget }
}

test "whatever is still blank, the hoped-for answers bring the hoped-for wishes" (seed: u32) {
  set_time_limit(120s)
  trip = Trip { ..random_trip(seed, 1 + seed % 7), budget: each(none, some(random_budget(seed))) }
  hope = match next_step(with_blanks(trip, seed)) {
    :ask_skill(check) => check.hope
    :ask_who_would_separate(_, hoped) => hoped
    else => return
  }

  (_, some(advice)) = play(hope.trip) else panic("no day")
  expect advice.recommended().day.wishes_granted() >= hope.wishes_granted()
}

test "when no day fits the budget, she names the least that any costs, split or not" (seed: u32) {
  set_time_limit(120s)
  trip = Trip { ..random_family(seed, 1 + seed % 5), call: random_call(seed), budget: 0 }
  least = exhaustive.least_for(exhaustive.least_dollars(trip, max_groups), 0)
  match next_step(with_blanks(trip, seed)) {
    :no_money(offer) => {
      expect offer.dollars == least
      (_, advice) = play(Trip { ..trip, budget: offer.dollars })
      expect advice?.together.day.bill().total() == least
    }
    :no_time => expect least is none
    else => panic("there's no day for nothing")
  }
}

// The trip as it would be if all who haven't been asked were able and willing, or were neither.
fn supposing(told: Notes, is_at_best: Bool) -> Trip {
  level = if is_at_best { Level.strong } else { Level.low }
  people = told.party.map(person => Person {
    ..person,
    swimming: person.swimming else level,
    walking: person.walking else level,
    will_separate: person.will_separate else is_at_best,
  })

  Trip { ..told.trip() else panic("no hours"), ashore: people }
}

// Answers just the questions that she asks, from the truth, until she recommends a day.
fn hear_out(edit told: Notes, truth: Trip) -> Advice? { play_on(edit told, truth).1 }

test "she offers the least that might grant more, and it does if all goes well" (seed: u32) {
  set_time_limit(120s)
  truth = Trip { ..random_family(seed, 1 + seed % 6), budget: random_budget(seed) }
  var told = with_blanks(truth, seed)
  advice = hear_out(edit told, truth) else return
  (wishes, at_best) = (advice.recommended().day.wishes_granted(), supposing(told, true))
  least = exhaustive.least_for(exhaustive.least_dollars(at_best, max_groups), wishes + 1)
  expect advice.for_more.map(offer => Int(offer.dollars)) == least

  told.record(:budget(advice.for_more?.dollars else return))
  after = hear_out(edit told, at_best) else panic("no day")
  expect after.recommended().day.wishes_granted() > wishes
}

test "she offers the least that's sure to grant as many, and keeps that promise" (seed: u32) {
  set_time_limit(120s)
  budget = each(none, some(random_budget(seed)))
  truth = Trip { ..random_family(seed, 1 + seed % 6), budget }
  var told = with_blanks(truth, seed)
  advice = hear_out(edit told, truth) else return
  day = advice.recommended().day
  (wishes, at_worst) = (day.wishes_granted(), supposing(told, false))
  least = exhaustive.least_for(exhaustive.least_dollars(at_worst, max_groups), wishes)
    else panic("the recommended day depends on an answer")
  is_a_saving = wishes > 0 and least < day.bill().total()
  expect advice.for_less.map(offer => Int(offer.dollars))
    == if is_a_saving { some(least) } else { none }

  // However the questions that follow are answered.
  told.record(:budget(advice.for_less?.dollars else return))
  after = hear_out(edit told, each(truth, at_worst, supposing(told, true))) else panic("no day")
  expect after.recommended().day.wishes_granted() >= wishes
  expect after.recommended().day.bill().total() <= least
    and after.together.day.bill().total() <= least
}

// The reason that's due, or none if it's the person's own limits, the hours or skips.
fn reason_due(advice: Advice, day: Day, most_groups: Int, at_best: Trip, person: Person) -> Text? {
  left = exhaustive.tours_left_for(at_best, person)
  if left.is_empty() { return none }
  escorts = at_best.ashore.filter(adult => person.approved_adults.has(adult.name))
  can_be_taken = escorts.any(adult => left.any(tour => exhaustive.meets_limits(adult, tour)))
  if person.age < 18 and not can_be_taken {
    return "No adult who may look after {person.name} can go on a tour that would suit."
  }

  can_be_bought =
    exhaustive.could_be_pleased(at_best, most_groups, day.wishes_granted() + 1).has(person)
  if advice.for_more is not none and can_be_bought { return "I couldn't fit it into your budget." }
  if day.plan.is_together() { return "It doesn't fit in this day together." }
  "I couldn't fit it in with everyone else's day."
}

test "every missed wish gets the reason that a search of every day bears out" (seed: u32) {
  set_time_limit(120s)
  budget = each(none, some(random_budget(seed)))
  family = random_family(seed, 1 + seed % 7)
  truth = if seed % 2 == 0 { family } else { full_day(family.ashore) }
  var told = with_blanks(Trip { ..truth, budget }, seed)
  advice = hear_out(edit told, truth) else return
  at_best = supposing(told, true)
  var days: List<(Suggestion, Int)> = [(advice.recommended(), max_groups)]
  if advice.split is not none { days.push((advice.together, 1)) }
  for (shown, most_groups) in days {
    day = shown.day
    for i, person in day.trip.ashore {
      if not person.has_wish() or day.plan.tour_granting_wish(person) is not none { continue }
      given = reasons.why_not_granted(shown, person)
      if reason_due(advice, day, most_groups, at_best, at_best.ashore[i]) is some(due) {
        expect given == due
      } else {
        expect ["a limit", "ship's hours", "You skipped"].any(cause => given.contains(cause))
      }
    }
  }
}

test "the recommended day stays as it is when its cost is made the budget" (seed: u32) {
  set_time_limit(120s)
  budget = each(none, some(random_budget(seed)))
  truth = Trip { ..random_family(seed, 1 + seed % 7), budget }
  (_, found) = play(truth)
  day = (found else return).recommended().day
  var told = Notes { party: day.trip.ashore, call: truth.call, skipped: truth.skipped }
  told.record(:budget(Budget(day.bill().total())))
  after = hear_out(edit told, truth) else panic("no day")
  expect summary(after.recommended().day.plan) == summary(day.plan)
  expect after.recommended().day.bill() == day.bill()
}

test "lunch alone is never her advice when lunch and a tour would fit" (seed: u32) {
  set_time_limit(120s)
  family = random_family(seed, each(1, 2 + seed % 4))
  trip = Trip { ..family, call: each(family.call, random_call(seed)) }
  days = exhaustive.least_dollars(trip, max_groups)
  fuller = days.keys().filter(day => day.has_lunch and day.has_tour)
  least = fuller.filter_map(day => days.get(day)).min() else return
  for budget in [some(Budget(least)), some(Budget(least + seed % 100)), none] {
    truth = Trip { ..trip, budget }
    var told = with_blanks(truth, seed)
    advice = hear_out(edit told, truth) else panic("no day")
    expect not advice.together.day.plan.tours().is_empty()
    expect not advice.recommended().day.plan.tours().is_empty()
  }
}

// A day's meetings and bookings, without who's on them.
fn timings(day: Day) -> List<Leg> {
  day.plan.legs.map(leg => Leg {
    ..leg,
    groups: leg.groups.map(group => Group { ..group, members: [] }),
  })
}

test "with no budget, someone alone gets the day of two such people, and pays for one" (seed: u32) {
  set_time_limit(120s)
  drawn = random_trip(seed, 1)
  trip = Trip { ..drawn, call: each(drawn.call, random_call(seed)) }
  ages: List<Age> = [18, 40, 70, 71, 120]
  person = Person { ..trip.ashore[0], age: ages[seed % 5] }
  (_, alone) = play(Trip { ..trip, ashore: [person] })
  (_, as_two) = play(Trip { ..trip, ashore: [person, Person { ..person, name: "Twin" }] })
  expect (alone is none) == (as_two is none)
  (day, their_day) = ((alone else return).recommended().day, (as_two else return).recommended().day)
  expect timings(day) == timings(their_day)
  bill = day.bill()
  expect their_day.bill() == Bill { tours: 2 * bill.tours, vans: bill.vans, lunch: 2 * bill.lunch }
}

// All that a step says to the party, with the days behind it.
fn gist(step: Step) -> List<Text> {
  match step {
    :ask_party => ["party"]
    :ask_approved_adults => ["escorts"]
    :ask_hours => ["hours"]
    :ask_wishes(trip) => ["wishes {names(wishers(trip))}"]
    :ask_skill(check) => ["{check.skill.name} for {check.tour.name} {names(check.people)}"]
    :ask_who_would_separate(together, hope) => ["separate", day_text(together), day_text(hope)]
    :recommend(advice) => [
      day_text(advice.together.day),
      advice.split.map(split => day_text(split.day)) else "no split",
      advice.for_less.map(offer => day_text(offer.day)) else "no less",
      advice.for_more.map(offer => day_text(offer.day)) else "no more",
    ]
    :no_money(offer) => ["no money", day_text(offer.day)]
    :no_time => ["no time"]
  }
}

fn day_text(day: Day) -> Text {
  wishes = "{day.wishes_granted()} of {day.trip.wishes_made()}"
  "{summary(day.plan).join(", ")}: {wishes} for {day.bill().total()}"
}

test "those who go ashore hear just what they would if the others were removed" (seed: u32) {
  set_time_limit(120s)
  budget = each(none, some(random_budget(seed)))
  truth = Trip { ..random_family(seed, 2 + seed % 7), budget }
  var told = with_random_ticks(with_blanks(truth, seed), seed)
  for edit person in told.party {
    if told.staying_aboard.has(person.name) and seed % 2 == 0 { person.wish = none }
  }

  aboard = told.party.filter(person => told.staying_aboard.has(person.name))
  var alone = Notes { ..told, staying_aboard: [] }
  others = told.party.filter(person => not aboard.has(person))
  alone.change_party(others.map(it => Guest { name: it.name, age: it.age, is_known: true }))

  is_a_child_left = aboard.any(child => {
    child.age < 18 and not aboard.any(adult => child.approved_adults.has(adult.name))
  })

  expect gist(next_step(told)) == if is_a_child_left { ["escorts"] } else { gist(next_step(alone)) }
  if next_step(told) is :ask_approved_adults { return }

  // They go on to the same day, by way of the same questions.
  ashore = Trip { ..truth, ashore: named(truth, alone.party) }
  expect play_on(edit told, ashore).0 == play_on(edit alone, ashore).0
  expect gist(next_step(told)) == gist(next_step(alone))
  expect told.aboard() == aboard
}

test "a new adult is offered as an escort once a child goes ashore" {
  var told = Notes { party: [ana, ben, tot], call: port_call("08:00", "18:00") }
  told.record(:staying_aboard(["Ben", "Tot"]))
  told.change_party(edited(told.party, :add(:cy, 30)))
  expect gist(next_step(told)) == ["wishes Ana cy"]
  told.record(:staying_aboard([]))
  expect next_step(told) is :ask_approved_adults
}

test "saved notes that have everyone aboard begin again from the party" {
  var told = Notes { party: [ben], call: port_call("08:00", "18:00"), staying_aboard: ["Ben"] }
  expect next_step(told) is :ask_party
  told.change_party([Guest { name: "Ben", age: 41, is_known: true }])
  expect next_step(told) is :recommend(_)
}

type Name = ana | ben | cy

type Event =
  | add(Name, Age)
  | remove(Name)
  | change_age(Name, Age)
  | send_approvals
  | send_wishes
  | reload

fn edited(people: [Person], event: Event) -> List<Guest> {
  rows = people.map(person => Guest { name: person.name, age: person.age, is_known: true })
  match event {
    :add(who, age) => rows.filter(row => row.name != who.name) + [Guest { name: who.name, age }]
    :remove(who) => rows.filter(row => row.name != who.name)
    :change_age(who, age) =>
      rows.map(row => if row.name == who.name { Guest { ..row, age } } else { row })
    else => rows
  }
}

// Mum is approved for every child, and never leaves. `considered` has those who were on the last
// form that was sent, and `has_joined` says whether a new adult has come since.
test "escorts are asked for from when a child or an adult joins until the form is sent" (
  events: List<Event>,
) {
  var told = Notes {}, considered = List<Text>()
  told.change_party([Guest { name: "Mum", age: 40 }])
  var has_joined = false
  for event in events {
    before = copy told.party
    match event {
      :send_approvals => {
        tell(edit told, before.filter(it => it.age < 18), _ => :approved_adults(["Mum"]))
        considered = before.map(person => person.name)
        has_joined = false
      }
      :send_wishes => tell(edit told, before, _ => :wish(:beach))
      :reload => told = json.decode<Notes>(json.encode(told))
      else => {
        guests = edited(before, event)
        told.change_party(guests)
        newcomers = guests.filter(guest => {
          not guest.is_known
            or before.any(was => was.name == guest.name and (was.age < 18) != (guest.age < 18))
        })

        considered.retain(name => not newcomers.any(guest => guest.name == name))
        has_joined = has_joined or newcomers.any(guest => guest.age >= 18)
      }
    }

    expect (next_step(told) is :ask_approved_adults)
      == told.party.any(it => it.age < 18 and (has_joined or not considered.has(it.name)))
  }
}
