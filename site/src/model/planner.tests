import ./party { Person }
import ./plan { max_groups }
import ./rules
import ./samples { port_call, random_trip, summary }

const ana = Person { name: "Ana", age: 40, wish: :beach }
const ben = Person { name: "Ben", age: 42, wish: :history }

fn day_for_two(ashore: Str, aboard: Str) -> Plan? {
  best_plan(Trip { party: [ana, ben], call: port_call(ashore, aboard) }, max_groups)
}

test "two wishes are granted together, one on each side of lunch" {
  day = day_for_two("08:00", "17:00") else panic("no plan")
  expect day.is_together() and day.legs.size == 2

  // The railway is history too, and spares Ana a walk around the fort that she didn't ask for.
  expect day.tours_of(ana).map(tour => tour.name).sorted() == ["beach", "railway"]
}

test "a call that starts after lunch has one tour, and its meetings are drawn in to it" {
  day = day_for_two("15:00", "18:30") else panic("no plan")
  expect summary(day) == ["beach 3:30 pm Ana Ben"]
  expect (day.legs[0].from.time.text(), day.legs[0].to.time.text()) == ("3:10 pm", "5:25 pm")
}

expect day_for_two("08:00", "09:30") is none

test "once everything is answered, the plan keeps the rules" (seed: u32) {
  trip = random_trip(seed, 1 + seed % 7)
  if best_plan(trip, each(1, max_groups)) is some(day) { expect rules.keeps_rules(trip, day) }
}

test "every booking is a real departure of a tour that wasn't skipped" (seed: u32) {
  trip = random_trip(seed, 1 + seed % 7)
  day = best_plan(trip, max_groups) else return
  for booking in day.groups().filter_map(group => group.booking) {
    expect tours.departures(booking.tour).has(booking.starts)
    expect booking.tour == :stroll or not trip.skipped.has(booking.tour)
  }
}

// Tries every tour for every person, and returns each set of wishes that one span can grant.
fn grantable(trip: Trip, span: Span, most_groups: Int) -> Set<List<Bool>> {
  running = open_tours(trip).filter(tour => span.book(tour) is not none)
  var choices: List<List<Tour>> = [[]]
  for person in trip.party {
    allowed = running.filter(tour => tour.takes(person))
    choices = choices.flat_map(chosen => allowed.map(tour => chosen + [tour]))
  }

  positions = List.filled_by(trip.party.size, i => i)
  var found = Set.of([positions.map(_ => false)])
  for chosen in choices {
    groups = positions.group_by(i => chosen[i]).values().map(group => group.map(i => trip.party[i]))
    if groups.size <= most_groups
        and groups.all(group => rules.may_go_together(trip.party, group)) {
      _ = found.add(positions.map(i => chosen[i].grants_wish_of(trip.party[i])))
    }
  }

  found
}

fn most_wishes(trip: Trip, most_groups: Int) -> Int {
  var most = 0
  for outline in timetable.outlines(trip.call) {
    later = grantable(trip, outline[outline.size - 1], most_groups)
    for first in grantable(trip, outline[0], most_groups) {
      for second in later {
        both = List.filled_by(first.size, i => first[i] or (outline.size == 2 and second[i]))
        most = max(most, both.count(is_granted => is_granted))
      }
    }
  }

  most
}

test "no plan grants more wishes than the one that's found" (seed: u32) {
  set_time_limit(120s)
  (trip, most_groups) = (random_trip(seed, 2 + seed % 3), each(1, max_groups))
  found = best_plan(trip, most_groups)?.wishes_granted(trip.party) else 0
  expect found == most_wishes(trip, most_groups)
}
