// Fits lineups into the spans of a day, and judges the days that they make. The planner and the
// catalog share this, so that they agree on which of two days is better.
import ./clock { PortCall }
import ./island { travel_minutes }
import ./lineups { Lineup }
import ./plan { Group, Leg, Plan, Trip }
import ./prices { van_fare }
import ./timetable { Span }
import ./tours { Tour }

// These are in the same points as a lineup's discomfort.
const discomfort_of_no_lunch = 3_000
const discomfort_of_more_of_the_same = 700
const discomfort_of_returning_apart = 300

// A lineup for each span of an outline.
pub data Candidate { outline: List<Span>, lineups: List<Lineup> }

pub fn Candidate.to_plan(self, trip: Trip) -> Plan {
  var legs = List<Leg>()
  for i, span in @outline {
    groups = @lineups[i].seatings.map(seating => Group {
      members: lineups.members(trip.party, seating.people),
      booking: if seating.tour is some(tour) { span.book(tour) } else { none },
    })

    legs.push(Leg { from: span.from, groups, to: span.to })
  }

  var planned = Plan { legs }
  timetable.trim(edit planned)
  planned
}

// Keeps the candidate that grants the most wishes, and among those the most comfortable. A tie goes
// to the one that was entered first.
pub type Contest { leader: Leader? = none }

data Leader { candidate: Candidate, wishes: Int, discomfort: Int }

pub fn Contest.new() -> Contest { Contest {} }

pub fn Contest.would_lead(self, wishes: Int, discomfort: Int) -> Bool {
  leader = @leader else return true
  wishes > leader.wishes or (wishes == leader.wishes and discomfort < leader.discomfort)
}

pub fn Contest.enter_without_lunch(edit self, day: Span, lineup: Lineup) {
  (wishes, discomfort) = (lineup.granted.count_ones(), lineup.discomfort + discomfort_of_no_lunch)
  if @would_lead(wishes, discomfort) {
    @leader = Leader {
      candidate: Candidate { outline: [day], lineups: [lineup] },
      wishes,
      discomfort,
    }
  }
}

pub fn Contest.enter_around_lunch(edit self, outline: [Span], first: Lineup, second: Lineup) {
  wishes = (first.granted | second.granted).count_ones()

  // Pairing only adds discomfort, so most days are ruled out before that's worked out.
  apart = first.discomfort + second.discomfort
  if not @would_lead(wishes, apart) { return }
  discomfort = apart + discomfort_of_pairing(first, second)
  if @would_lead(wishes, discomfort) {
    @leader = Leader {
      candidate: Candidate { outline, lineups: [first, second] },
      wishes,
      discomfort,
    }
  }
}

pub fn Contest.winner(self, trip: Trip) -> Plan? { @leader?.candidate.to_plan(trip) }

// A day is better if its halves differ, and if any time apart comes before lunch.
fn discomfort_of_pairing(first: Lineup, second: Lineup) -> Int {
  repeats = first.seatings.count(earlier => {
    earlier.tour is some(tour) and second.seatings.any(later => later.tour?.wish == tour.wish)
  })

  repeats * discomfort_of_more_of_the_same
    + (second.seatings.size - 1) * discomfort_of_returning_apart
}

// The lineups that could make a day with no lunch.
pub fn all_day(call: PortCall, day: Span, all: [Lineup]) -> List<Lineup> {
  may_split = not timetable.lunch_fits(call)
  fitting(day, all).filter(lineup => {
    lineup.seatings[0].tour is not none and (may_split or lineup.seatings.size == 1)
  })
}

// The lineups whose tours all fit this span, with the time that each wastes added to its
// discomfort, and its vans to its dollars.
pub fn fitting(span: Span, all: [Lineup]) -> List<Lineup> {
  wasted = Tour.all.map(tour => wasted_minutes(span, tour))
  (from, to) = (span.from.place, span.to.place)
  vans = Tour.all.map(tour => van_fare(from, tour, to))
  all.filter_map(lineup => {
    var discomfort = lineup.discomfort, dollars = lineup.dollars
    for seating in lineup.seatings {
      if seating.tour is some(tour) {
        discomfort += try wasted[Int(tour)]
        dollars += vans[Int(tour)]
      } else {
        discomfort += travel_minutes(from, to)
        dollars += van_fare(from, none, to)
      }
    }

    some(Lineup { ..lineup, discomfort, dollars })
  })
}

// The time spent traveling or waiting, or none if the tour doesn't fit. Time aboard isn't counted.
fn wasted_minutes(span: Span, tour: Tour) -> Int? {
  booking = try span.book(tour)
  from = if span.from.place == :pier { booking.leave_by(:pier) } else { span.from.time }
  to = if span.to.place == :pier { booking.reaches(:pier) } else { span.to.time }
  to.minutes - from.minutes - tour.minutes
}
