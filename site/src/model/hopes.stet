// The desk asks a question only for the sake of a day that it could book, given the right answers.
// Such a day is checked by the same rules as one that's recommended.
import ./party { Party, Person }
import ./plan { Group, Leg, Plan, Trip, gets_their_wish, wish_count }
import ./rules { Day, has_no_strangers }

// The plan as it would be if every open question got the best answer. This is none if it would
// break a rule even then.
pub fn at_best(trip: Trip, plan: Plan) -> Day? {
  claim if result is some(day) { only_fills_in_blanks(day.trip, trip) }
  claim if result is some(day) and plan.is_together() { day.plan.is_together() }
  claim if result is some(day) and has_no_strangers(plan, trip.ashore) {
    wish_count(day.plan, day.trip.ashore) == wish_count(plan, trip.ashore)
  }

  people = Party.of(trip.ashore.map(with_best_answers)) else panic("the names haven't changed")
  hoped = Plan { legs: plan.legs.map(leg_at_best) }
  prove if has_no_strangers(plan, trip.ashore) {
    wish_count(hoped, people) == wish_count(plan, trip.ashore)
  } by {
    prove every i, leg in plan.legs {
      every j, group in leg.groups { seats_the_same(trip.ashore, group, hoped.legs[i].groups[j]) }
    } by {
      answers_change_no_seat(trip.ashore, group, hoped.legs[i].groups[j])
    }

    answers_change_no_wish(trip.ashore, plan, people, hoped)
  }

  rules.approve(Trip { ..trip, ashore: people }, hoped)
}

fn leg_at_best(leg: Leg) -> Leg { Leg { ..leg, groups: leg.groups.map(group_at_best) } }

fn group_at_best(group: Group) -> Group {
  Group { ..group, members: group.members.map(with_best_answers) }
}

fn with_best_answers(person: Person) -> Person {
  Person {
    ..person,
    swimming: person.swimming else :strong,
    walking: person.walking else :strong,
    will_separate: person.will_separate else true,
  }
}

// Whether `hoped` adds only answers about swimming, walking and separating, and overrules none.
pub spec fn only_fills_in_blanks(hoped: Trip, known: Trip) -> Bool {
  hoped.call == known.call
    and hoped.skipped == known.skipped
    and hoped.budget == known.budget
    and hoped.staying_aboard == known.staying_aboard
    and hoped.ashore.size == known.ashore.size
    and every i, person in known.ashore {
      supposed = hoped.ashore[i]
      person == Person {
        ..supposed,
        swimming: if person.swimming is none { none } else { supposed.swimming },
        walking: if person.walking is none { none } else { supposed.walking },
        will_separate: if person.will_separate is none { none } else { supposed.will_separate },
      }
    }
}

proof fn answers_change_no_wish(known: Party, plan: Plan, people: Party, hoped: Plan) {
  require people == known.map(with_best_answers) and hoped.legs.size == plan.legs.size
  require every i, leg in plan.legs {
    hoped.legs[i].groups.size == leg.groups.size
      and every j, group in leg.groups { seats_the_same(known, group, hoped.legs[i].groups[j]) }
  }

  claim wish_count(hoped, people) == wish_count(plan, known)

  prove every i, person in known {
    gets_their_wish(plan, person) == gets_their_wish(hoped, people[i])
  }
}

spec fn seats_the_same(known: Party, group: Group, hoped: Group) -> Bool {
  hoped.booking == group.booking and every person in known {
    hoped.members.has(with_best_answers(person)) == group.members.has(person)
  }
}

// Names differ, so filling in answers never makes two people alike.
proof fn answers_change_no_seat(known: Party, group: Group, hoped: Group) {
  require every member in group.members { known.has(member) }
  require hoped.booking == group.booking and hoped.members == group.members.map(with_best_answers)
  claim seats_the_same(known, group, hoped)
}
