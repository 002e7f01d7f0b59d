// What a party can count on in any Day. These are worded from the plain facts, and not with the
// helpers that rules.stet uses, so a slip in one of those can't make both sides agree.
import ./clock { PortCall }
import ./island { Place, travel_minutes }
import ./itinerary { Part }
import ./party { Level, Person }
import ./plan { Group, Leg }
import ./prices { price_for }
import ./rules { Day }
import ./tours { departures, limits }

pub proof fn everyone_is_in_exactly_one_group(day: Day, leg: Leg, person: Person) {
  require day.plan.legs.has(leg) and day.trip.ashore.has(person)
  claim leg.groups.count(group => group.members.has(person)) == 1
}

pub proof fn a_group_lists_only_the_party_and_nobody_twice(day: Day, leg: Leg, group: Group) {
  require day.plan.legs.has(leg) and leg.groups.has(group)
  claim group.members.size > 0
  claim every member in group.members {
    day.trip.ashore.has(member) and group.members.count(other => other.name == member.name) == 1
  }
}

pub proof fn a_day_together_has_everyone_in_each_group(day: Day, leg: Leg, person: Person) {
  require day.plan.is_together() and day.plan.legs.has(leg) and day.trip.ashore.has(person)
  claim leg.groups is [group] and group.members.has(person)
}

pub proof fn a_split_is_into_two_or_three_tours(day: Day, leg: Leg) {
  require day.plan.legs.has(leg)
  claim leg.groups.size <= 3
  claim if leg.groups.size > 1 {
    every group in leg.groups { group.booking is not none }
  }
}

pub proof fn every_tour_runs_then_and_was_not_skipped(day: Day, leg: Leg, group: Group) {
  require day.plan.legs.has(leg) and leg.groups.has(group)
  claim if group.booking is some(booking) {
    departures(booking.tour).has(booking.starts)
      and (booking.tour == :stroll or not day.trip.skipped.has(booking.tour))
  }
}

pub proof fn lunch_is_at_a_restaurant_that_is_serving(day: Day) {
  claim 1 <= day.plan.legs.size <= 2
  claim if day.plan.legs is [morning, _] {
    minutes = morning.to.time.minutes
    morning.to.place is :wharf | :terrace | :shack
      and 11 * 60 + 30 <= minutes <= 13 * 60 + 30
      and minutes % 30 == 0
  }
}

// `minutes` is any sitting that the party could have got to and back from, by the island's clock.
pub proof fn those_who_split_up_have_lunch_if_there_is_time(
  day: Day,
  leg: Leg,
  restaurant: Place,
  minutes: Int,
) {
  spec call = day.trip.call
  spec on_ship = minutes - call.hours_ahead * 60

  require day.plan.legs.has(leg) and leg.groups.size > 1
  require restaurant is :wharf | :terrace | :shack
  require 11 * 60 + 30 <= minutes <= 13 * 60 + 30 and minutes % 30 == 0
  require call.ashore_from.ship_minutes + travel_minutes(:pier, restaurant) <= on_ship
  require on_ship + 60 + travel_minutes(restaurant, :pier) + call.margin
    <= call.all_aboard.ship_minutes

  claim day.plan.legs is [morning, _] and morning.to.place is :wharf | :terrace | :shack
}

// No tour runs into lunch from either side, so nobody is wanted by two groups at once.
pub proof fn groups_never_overlap(day: Day, leg: Leg, group: Group) {
  require day.plan.legs.has(leg) and leg.groups.has(group)

  spec legs = day.plan.legs
  claim every i in 1..legs.size {
    legs[i - 1].to.place == legs[i].from.place
      and legs[i - 1].to.time.minutes + 60 == legs[i].from.time.minutes
  }

  claim if group.booking is some(booking) {
    leg.from.time.minutes + travel_minutes(leg.from.place, booking.tour.place) + 10
        <= booking.starts.minutes
      and booking.starts.minutes
          + booking.tour.minutes
          + travel_minutes(booking.tour.place, leg.to.place)
        <= leg.to.time.minutes
  }
}

pub proof fn a_party_with_no_tour_has_time_for_its_ride(day: Day, leg: Leg, group: Group) {
  require day.plan.legs.has(leg) and leg.groups.has(group) and group.booking is none
  claim leg.from.time.minutes + travel_minutes(leg.from.place, leg.to.place) <= leg.to.time.minutes
}

pub proof fn every_child_is_with_an_approved_adult(
  day: Day,
  leg: Leg,
  group: Group,
  child: Person,
) {
  require day.plan.legs.has(leg) and leg.groups.has(group)
  require group.members.has(child) and child.age < 18
  claim any adult in group.members {
    adult.age >= 18 and child.approved_adults.has(adult.name) and day.trip.ashore.has(adult)
  }
}

pub proof fn a_child_who_stays_aboard_has_an_approved_adult_there(day: Day, child: Person) {
  require day.trip.staying_aboard.has(child) and child.age < 18
  claim any adult in day.trip.staying_aboard {
    adult.age >= 18 and child.approved_adults.has(adult.name)
  }
}

pub proof fn nobody_is_both_aboard_and_ashore(day: Day, person: Person) {
  require day.trip.staying_aboard.has(person)
  claim every other in day.trip.ashore { other.name != person.name }
}

spec fn said_enough(answer: Level?, needed: Level) -> Bool {
  needed == :low or answer == Level.strong or answer == needed
}

pub proof fn nobody_fails_a_limit(day: Day, leg: Leg, group: Group, person: Person) {
  require day.plan.legs.has(leg) and leg.groups.has(group) and group.members.has(person)
  claim if group.booking is some(booking) {
    limit = limits(booking.tour)
    person.age >= limit.min_age
      and (if limit.max_age is some(oldest) { person.age <= oldest })
      and said_enough(person.swimming, limit.swimming)
      and said_enough(person.walking, limit.walking)
  }
}

// This doesn't look at the table of limits, so it would notice a slip there too.
pub proof fn no_child_drinks_and_no_non_swimmer_is_in_the_water(
  day: Day,
  leg: Leg,
  group: Group,
  person: Person,
) {
  require day.plan.legs.has(leg) and leg.groups.has(group) and group.members.has(person)
  claim if group.booking is some(booking) and booking.tour == :rum { person.age >= 18 }
  claim if group.booking is some(booking)
      and (booking.tour.wish == :snorkeling or booking.tour == :tubing) {
    person.swimming == Level.fair or person.swimming == Level.strong
  }
}

// Nor does this.
pub proof fn nobody_is_sent_on_a_walk_that_is_beyond_them(
  day: Day,
  leg: Leg,
  group: Group,
  person: Person,
) {
  require day.plan.legs.has(leg) and leg.groups.has(group) and group.members.has(person)
  claim if group.booking is some(booking) and booking.tour is :falls | :zip_line {
    person.walking == Level.strong
  }

  claim if group.booking is some(booking) and booking.tour is :gardens | :fort | :tubing {
    person.walking == Level.fair or person.walking == Level.strong
  }
}

spec fn island_minutes_at_pier(leg: Leg, group: Group) -> Int {
  booking = group.booking else return leg.from.time.minutes + travel_minutes(leg.from.place, :pier)
  booking.starts.minutes + booking.tour.minutes + travel_minutes(booking.tour.place, :pier)
}

pub proof fn nobody_is_due_ashore_before_the_ship_is_in(day: Day) {
  spec call = day.trip.call
  claim day.plan.legs.first() is some(leg)
    and leg.from.place == :pier
    and leg.from.time.minutes - call.hours_ahead * 60 >= call.ashore_from.ship_minutes
}

pub proof fn nobody_misses_the_ship(day: Day) {
  spec call = day.trip.call
  claim day.plan.legs.last() is some(leg) and every group in leg.groups {
    island_minutes_at_pier(leg, group) - call.hours_ahead * 60 + call.margin
      <= call.all_aboard.ship_minutes
  }
}

// Those who are back early wait for this meeting, so it has to keep the margin too.
pub proof fn the_last_meeting_is_at_the_pier_in_time(day: Day) {
  spec call = day.trip.call
  claim day.plan.legs.last() is some(leg)
    and leg.to.place == :pier
    and leg.to.time.minutes - call.hours_ahead * 60 + call.margin <= call.all_aboard.ship_minutes
}

pub proof fn nobody_is_separated_unwillingly(day: Day, leg: Leg, group: Group, person: Person) {
  require day.plan.legs.has(leg) and leg.groups.has(group)
  require group.members.has(person) and person.will_separate != true
  claim every other in day.trip.ashore { other.will_separate == true or group.members.has(other) }
  claim day.trip.ashore.size == 1 or any other in group.members { other != person }
}

pub proof fn whoever_would_rather_not_separate_has_another_adult(
  day: Day,
  leg: Leg,
  group: Group,
  person: Person,
) {
  require day.plan.legs.has(leg) and leg.groups.size > 1 and leg.groups.has(group)
  require group.members.has(person) and person.will_separate != true
  claim any other in group.members {
    other.age >= 18 and other.name != person.name and day.trip.ashore.has(other)
  }

  // Whoever is in another group isn't in this one, so this one isn't the whole party.
  spec elsewhere = if leg.groups[0] == group { leg.groups[1] } else { leg.groups[0] }
  spec absent = elsewhere.members[0]
  proof a_group_lists_only_the_party_and_nobody_twice(day, leg, elsewhere)
  proof everyone_is_in_exactly_one_group(day, leg, absent)
  prove day.trip.ashore.has(absent) and not group.members.has(absent)
  prove rules.may_go_together(day.trip.ashore, group.members)
  prove any other in group.members { other.age >= 18 and other.name != person.name }
}

// Someone who goes only by the ship times on the schedule is back with the margin.
pub proof fn the_schedule_gets_each_tour_back_in_time(day: Day) {
  claim if itinerary.parts(day) returns parts {
    parts[parts.size - 2] is :outings(outings) and every outing in outings {
      if outing.group.booking is not none {
        outing.stops.last() is some(stop)
          and stop.what == "Reach the pier"
          and stop.on_ship.ship_minutes + day.trip.call.margin
            <= day.trip.call.all_aboard.ship_minutes
      }
    }
  }
}

spec fn paid_by(people: [Person], price: Int) -> Int {
  people.sum(person => if person.age >= 12 {
    price
  } else if person.age >= 3 {
    (price + 1) / 2
  } else {
    0
  })
}

spec fn cost_of_tours(leg: Leg) -> Int {
  leg.groups.sum(group => if group.booking is some(booking) {
    paid_by(group.members, booking.tour.dollars)
  } else {
    0
  })
}

spec fn minutes_in_van(leg: Leg, group: Group) -> Int {
  place = group.booking?.tour.place else return travel_minutes(leg.from.place, leg.to.place)
  travel_minutes(leg.from.place, place) + travel_minutes(place, leg.to.place)
}

spec fn cost_of_lunch(day: Day) -> Int {
  [morning, _] = day.plan.legs else return 0
  price = match morning.to.place {
    :shack => 12
    :wharf => 18
    else => 24
  }

  paid_by(day.trip.ashore, price)
}

spec fn cost_of_vans(leg: Leg) -> Int { leg.groups.sum(group => minutes_in_van(leg, group)) }

proof fn children_pay_less(people: [Person], price: Int) {
  require price >= 0
  claim price_for(people, price) == paid_by(people, price)
}

proof fn a_leg_is_billed_in_full(leg: Leg) {
  claim leg.all_tours_dollars() == cost_of_tours(leg)
  claim leg.all_vans_dollars() == cost_of_vans(leg)

  prove every group in leg.groups {
    group.tour_dollars()
      == if group.booking is some(booking) {
        paid_by(group.members, booking.tour.dollars)
      } else {
        0
      }
  } by {
    children_pay_less(group.members, group.booking?.tour.dollars else 0)
  }

  prove every group in leg.groups { leg.van_dollars(group) == minutes_in_van(leg, group) }
}

pub proof fn the_bill_counts_every_tour_van_and_lunch(day: Day) {
  spec legs = day.plan.legs
  claim day.bill().tours == legs.sum(cost_of_tours)
  claim day.bill().vans == legs.sum(cost_of_vans)
  claim day.bill().lunch == cost_of_lunch(day)

  lunch_is_at_a_restaurant_that_is_serving(day)
  the_last_meeting_is_at_the_pier_in_time(day)
  prove every leg in legs {
    leg.all_tours_dollars() == cost_of_tours(leg) and leg.all_vans_dollars() == cost_of_vans(leg)
  } by {
    a_leg_is_billed_in_full(leg)
  }

  children_pay_less(day.trip.ashore, prices.lunch_price(legs[0].to.place))
  prove legs[legs.size - 1].lunch_dollars(day.trip.ashore) == 0
}

pub proof fn no_day_costs_more_than_the_budget(day: Day) {
  spec legs = day.plan.legs
  claim if day.trip.budget is some(budget) {
    legs.sum(cost_of_tours) + legs.sum(cost_of_vans) + cost_of_lunch(day) <= budget
  }

  the_bill_counts_every_tour_van_and_lunch(day)
}

spec fn prices_in(part: Part) -> Int {
  match part {
    :meeting(_) => 0
    :lunch(_, dollars) => dollars
    :outings(outings) => outings.sum(it => it.tour_dollars) + outings.sum(it => it.van_dollars)
  }
}

proof fn a_leg_adds_up(part: Part, call: PortCall, leg: Leg) {
  require itinerary.lists_each_group(part, call, leg)
  claim prices_in(part) == leg.all_tours_dollars() + leg.all_vans_dollars()

  if part is :outings(outings) {
    prove outings.map(it => it.tour_dollars) == leg.groups.map(group => group.tour_dollars())
    prove outings.map(it => it.van_dollars) == leg.groups.map(group => leg.van_dollars(group))
  }
}

// Someone who adds up every price on the schedule gets the total.
pub proof fn the_schedule_adds_up(day: Day) {
  spec legs = day.plan.legs
  claim if itinerary.parts(day) returns parts { parts.sum(prices_in) == day.bill().total() }

  lunch_is_at_a_restaurant_that_is_serving(day)
  the_last_meeting_is_at_the_pier_in_time(day)
  prove legs[legs.size - 1].lunch_dollars(day.trip.ashore) == 0
  if itinerary.parts(day) returns parts {
    a_leg_adds_up(parts[1], day.trip.call, legs[0])
    if legs.size == 2 {
      a_leg_adds_up(parts[3], day.trip.call, legs[1])
      prove parts == [parts[0], parts[1], parts[2], parts[3], parts[4]]
      prove legs == [legs[0], legs[1]]
    } else {
      prove parts == [parts[0], parts[1], parts[2]]
      prove legs == [legs[0]]
    }
  }
}
