// The rules that every recommended day keeps. The page only draws a Day, and `approve` is the only
// way to make one, so a mistake in the planner can't reach the party.
import ./clock { PortCall }
import ./island { lunch_places, lunch_times }
import ./party { Person, have_distinct_names }
import ./plan { Group, Leg, Plan, Trip, lunch_minutes, max_groups }
import ./prices { Bill }
import ./timetable { lunch_fits }
import ./tours { departures }

pub type Day { pub readonly trip: Trip, pub readonly plan: Plan }
  claim keeps_rules(@trip, @plan)

pub fn Day.wishes_granted(self) -> Int { @plan.wishes_granted(@trip.ashore) }

pub fn Day.bill(self) -> Bill { @plan.bill(@trip.ashore) }

pub fn approve(trip: Trip, plan: Plan) -> Day? {
  claim (result is not none) == keeps_rules(trip, plan)
  claim if result is some(day) { day.trip == trip and day.plan == plan }
  claim if result is not none { has_no_strangers(plan, trip.ashore) }

  if not keeps_rules(trip, plan) { return none }
  Day { trip, plan }
}

pub spec fn has_no_strangers(plan: Plan, ashore: [Person]) -> Bool {
  every leg in plan.legs {
    every group in leg.groups {
      every member in group.members { ashore.has(member) }
    }
  }
}

pub fn keeps_rules(trip: Trip, plan: Plan) -> Bool {
  keeps_ship_hours(trip.call, plan)
    and meets_for_lunch(trip.call, plan)
    and plan.legs.all(leg => is_sound_leg(trip, leg))
    and is_affordable(trip, plan)
    and trip.staying_aboard.all(person => may_stay_aboard(trip, person))
}

fn may_stay_aboard(trip: Trip, person: Person) -> Bool {
  person.is_safe_with(trip.staying_aboard) and trip.ashore.all(other => other.name != person.name)
}

pub fn is_affordable(trip: Trip, plan: Plan) -> Bool {
  budget = trip.budget else return true
  plan.bill(trip.ashore).total() <= budget
}

fn keeps_ship_hours(call: PortCall, plan: Plan) -> Bool {
  start = plan.legs.first()?.from else return false
  end = plan.legs.last()?.to else return false
  start.place == :pier
    and call.on_ship(start.time).ship_minutes >= call.ashore_from.ship_minutes
    and end.place == :pier
    and call.on_ship(end.time).ship_minutes <= call.back_by().ship_minutes
}

// A day together may go without lunch, but a split may only if no lunch fits.
fn meets_for_lunch(call: PortCall, plan: Plan) -> Bool {
  match plan.legs {
    [all_day] => all_day.groups.size == 1 or not lunch_fits(call)
    [before, after] => lunch_places.has(before.to.place)
      and lunch_times.has(before.to.time)
      and before.to.place == after.from.place
      and before.to.time.plus(lunch_minutes) == after.from.time
    else => false
  }
}

fn is_sound_leg(trip: Trip, leg: Leg) -> Bool {
  leg.groups.size <= max_groups
    and trip.ashore.all(person => leg.groups.count(group => group.members.has(person)) == 1)
    and leg.groups.all(group => {
      have_distinct_names(group.members)
        and may_go_together(trip.ashore, group.members)
        and is_on_offer(trip, leg, group)
        and meets_limits(group)
        and is_on_time(leg, group)
    })
}

// Whether these people can be a group, whatever it does.
pub fn may_go_together(ashore: [Person], members: [Person]) -> Bool {
  not members.is_empty()
    and members.all(member => ashore.has(member) and member.is_safe_with(members))
    and respects_stayers(ashore, members)
}

// Those who won't separate are all in one group, and each has another adult if anyone has left it.
fn respects_stayers(ashore: [Person], members: [Person]) -> Bool {
  if not members.any(member => member.stays_with_party()) { return true }
  ashore.all(person => not person.stays_with_party() or members.has(person))
    and (ashore.all(person => members.has(person))
      or members.all(member => not member.stays_with_party() or has_adult_company(member, members)))
}

fn has_adult_company(person: Person, members: [Person]) -> Bool {
  members.any(other => not other.is_child() and other.name != person.name)
}

// Only the whole party goes without a tour, since the schedule names people only under their tour.
fn is_on_offer(trip: Trip, leg: Leg, group: Group) -> Bool {
  booking = group.booking else return leg.groups.size == 1
  departures(booking.tour).has(booking.starts) and not trip.skips(booking.tour)
}

fn meets_limits(group: Group) -> Bool {
  booking = group.booking else return true
  group.members.all(member => booking.tour.takes(member))
}

fn is_on_time(leg: Leg, group: Group) -> Bool {
  booking = group.booking else return leg.arrival(group).minutes <= leg.to.time.minutes
  booking.fits_between(leg.from, leg.to)
}
