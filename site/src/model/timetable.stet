// When things can happen: the ways to cut the day at lunch, and the departures that fit each part.
import ./clock { PortCall }
import ./island { lunch_places, lunch_times, travel_minutes }
import ./plan { Booking, Meeting, Plan, Trip, lunch_minutes }
import ./tours { Tour, departures }

// The time that a leg has to fit in.
pub data Span { from: Meeting, to: Meeting }

fn whole_day(call: PortCall) -> Span {
  Span {
    from: Meeting { place: :pier, time: call.on_island(call.ashore_from) },
    to: Meeting { place: :pier, time: call.on_island(call.back_by()) },
  }
}

// Each outline has a span for each leg. The first is the whole day, and the others stop for lunch.
pub fn outlines(call: PortCall) -> List<List<Span>> {
  day = whole_day(call)
  var found: List<List<Span>> = [[day]]
  for place in lunch_places {
    for time in lunch_times {
      if day.around_lunch(Meeting { place, time }) is some((morning, afternoon)) {
        found.push([morning, afternoon])
      }
    }
  }

  found
}

// Whether the party could have any lunch at all, if it took no tour.
pub fn lunch_fits(call: PortCall) -> Bool {
  claim result == any place in lunch_places {
    any time in lunch_times {
      on_ship = time.minutes - call.hours_ahead * 60
      call.ashore_from.ship_minutes + travel_minutes(:pier, place) <= on_ship
        and on_ship + 60 + travel_minutes(place, :pier) + call.margin
          <= call.all_aboard.ship_minutes
    }
  }

  day = whole_day(call)
  lunch_places.any(place => {
    lunch_times.any(time => day.around_lunch(Meeting { place, time }) is not none)
  })
}

// The spans before and after this lunch, or none if there's no time for the rides.
fn Span.around_lunch(self, lunch: Meeting) -> (Span, Span)? {
  morning = Span { from: @from, to: lunch }
  afternoon = Span { from: Meeting { ..lunch, time: lunch.time.plus(lunch_minutes) }, to: @to }
  if morning.can_be_crossed() and afternoon.can_be_crossed() { (morning, afternoon) } else { none }
}

fn Span.can_be_crossed(self) -> Bool {
  @from.time.minutes + travel_minutes(@from.place, @to.place) <= @to.time.minutes
}

// Of the departures that fit, this takes the one that leaves the least waiting: the last before
// lunch, and otherwise the first.
pub fn Span.book(self, tour: Tour) -> Booking? {
  bookings = departures(tour).map(starts => Booking { tour, starts })
  fitting = bookings.filter(booking => booking.fits_between(@from, @to))
  if @to.place == :pier { fitting.first() } else { fitting.last() }
}

// Whether some departure can be reached from the ship, and gets back with the margin.
pub spec fn runs_in_time(call: PortCall, tour: Tour) -> Bool {
  any starts in departures(tour) {
    on_ship = starts.minutes - call.hours_ahead * 60
    call.ashore_from.ship_minutes + travel_minutes(:pier, tour.place) + 10 <= on_ship
      and on_ship + tour.minutes + travel_minutes(tour.place, :pier) + call.margin
        <= call.all_aboard.ship_minutes
  }
}

pub fn fits_the_day(call: PortCall, tour: Tour) -> Bool {
  claim result == runs_in_time(call, tour)

  whole_day(call).book(tour) is not none
}

// The tours that fit the ship's hours, and haven't been skipped.
pub fn open_tours(trip: Trip) -> List<Tour> {
  claim every tour: Tour {
    result.has(tour)
      == (runs_in_time(trip.call, tour) and (tour == :stroll or not trip.skipped.has(tour)))
  }

  Tour.all.filter(tour => fits_the_day(trip.call, tour) and not trip.skips(tour))
}

// Moves the two meetings at the pier to when the first group must leave and the last gets back.
pub fn trim(edit plan: Plan) {
  if edit plan.legs.first() is some(leg) {
    straight_there = leg.to.time.plus(-travel_minutes(:pier, leg.to.place))
    leaving = leg.groups.map(group => group.booking?.leave_by(:pier) else straight_there)
    leg.from.time = leaving.min_by(time => time.minutes) else leg.from.time
  }

  if edit plan.legs.last() is some(leg) {
    arrivals = leg.groups.map(group => leg.arrival(group))
    leg.to.time = arrivals.max_by(time => time.minutes) else leg.to.time
  }
}
