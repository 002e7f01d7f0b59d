// Fits lineups into the spans of a day, and judges the days that they make. The planner and the
// catalog share this, so that they agree on which of two days is better.
import ./island { travel_minutes }
import ./lineups { Lineup }
import ./plan { Group, Leg, Plan, Trip }
import ./timetable { Span }
import ./tours { Tour }

// These are in the same points as a lineup's discomfort.
const discomfort_of_no_lunch = 3_000
const discomfort_of_more_of_the_same = 700
const discomfort_of_returning_apart = 300

// A lineup for each span of an outline.
pub data Candidate { outline: List<Span>, lineups: List<Lineup> }

pub fn Candidate.to_plan(self, trip: Trip) -> Plan {
  var legs = List<Leg>()
  for i, span in @outline {
    groups = @lineups[i].seatings.map(seating => Group {
      members: lineups.members(trip.ashore, seating.people),
      booking: if seating.tour is some(tour) { span.book(tour) } else { none },
    })

    legs.push(Leg { from: span.from, groups, to: span.to })
  }

  var planned = Plan { legs }
  timetable.trim(edit planned)
  planned
}

// Keeps the candidate that grants the most wishes, and among those the most comfortable. A tie goes
// to the one that was entered first. Until there's a leader, `wishes` is less than any day grants.
pub type Contest { leader: Candidate? = none, wishes: Int = -1, discomfort: Int = 0 }

pub fn Contest.new() -> Contest { Contest {} }

pub fn Contest.would_lead(self, wishes: Int, discomfort: Int) -> Bool {
  wishes > @wishes or (wishes == @wishes and discomfort < @discomfort)
}

pub fn Contest.enter_without_lunch(edit self, day: Span, lineup: Lineup) {
  (wishes, discomfort) = (lineup.granted.count_ones(), lineup.discomfort + discomfort_of_no_lunch)
  if @would_lead(wishes, discomfort) {
    self = Contest { leader: Candidate { outline: [day], lineups: [lineup] }, wishes, discomfort }
  }
}

pub fn Contest.enter_around_lunch(edit self, outline: [Span], first: Lineup, second: Lineup) {
  wishes = (first.granted | second.granted).count_ones()

  // Pairing only adds discomfort, so most days are ruled out before that's worked out.
  apart = first.discomfort + second.discomfort
  if not @would_lead(wishes, apart) { return }
  discomfort = apart + discomfort_of_pairing(first, second)
  if @would_lead(wishes, discomfort) {
    self = Contest { leader: Candidate { outline, lineups: [first, second] }, wishes, discomfort }
  }
}

pub fn Contest.winner(self, trip: Trip) -> Plan? { @leader?.to_plan(trip) }

// A day is better if its halves differ, and if any time apart comes before lunch.
fn discomfort_of_pairing(first: Lineup, second: Lineup) -> Int {
  repeats = first.seatings.count(earlier => {
    earlier.tour is some(tour) and second.seatings.any(later => later.tour?.wish == tour.wish)
  })

  repeats * discomfort_of_more_of_the_same
    + (second.seatings.size - 1) * discomfort_of_returning_apart
}

// A day with no lunch needs a tour, and may only be a split if no lunch fits.
pub fn can_go_without_lunch(lineup: Lineup, lunch_fits: Bool) -> Bool {
  lineup.seatings[0].tour is not none and (not lunch_fits or lineup.seatings.size == 1)
}

// The minutes that a group would waste in one span, on each tour and on none.
pub type Waste { on_tours: List<Int?>, with_no_tour: Int }

pub fn Waste.new(span: Span) -> Waste {
  Waste {
    on_tours: Tour.all.map(tour => wasted_minutes(span, tour)),
    with_no_tour: travel_minutes(span.from.place, span.to.place),
  }
}

// The lineup with its wasted time added to its discomfort, or none if one of its tours doesn't fit.
pub fn Waste.added_to(self, lineup: Lineup) -> Lineup? {
  var discomfort = lineup.discomfort
  for seating in lineup.seatings {
    discomfort += if seating.tour is some(tour) { try @on_tours[Int(tour)] } else { @with_no_tour }
  }

  Lineup { ..lineup, discomfort }
}

// The time spent traveling or waiting, or none if the tour doesn't fit. Time aboard isn't counted.
fn wasted_minutes(span: Span, tour: Tour) -> Int? {
  booking = try span.book(tour)
  from = if span.from.place == :pier { booking.leave_by(:pier) } else { span.from.time }
  to = if span.to.place == :pier { booking.reaches(:pier) } else { span.to.time }
  to.minutes - from.minutes - tour.minutes
}
