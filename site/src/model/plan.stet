// The shape of a day ashore. A Plan is only a proposal until rules.stet has approved it.
import ./clock { IslandTime, PortCall }
import ./island { Place, travel_minutes }
import ./party { Party, Person, Wish }
import ./prices { Bill, Budget, lunch_price, price_for, van_fare }
import ./tours { Tour, check_in_minutes }

pub const lunch_minutes = 60
pub const max_groups = 3

// All that a day is planned from. `skipped` has the tours that those ashore have turned down.
pub data Trip {
  ashore: Party,
  call: PortCall,
  skipped: List<Tour> = [],
  budget: Budget? = none,
  staying_aboard: List<Person> = [],
}

// A time and place at which the whole party is together.
pub data Meeting { place: Place, time: IslandTime }

pub data Booking { tour: Tour, starts: IslandTime }

// A group that has no booking goes straight to the next meeting.
pub data Group { members: List<Person>, booking: Booking? }

// The part of the day between two meetings, during which nobody changes group.
pub data Leg { from: Meeting, groups: List<Group>, to: Meeting }

// The party has lunch together between one leg and the next, so a day with no lunch has one leg.
pub data Plan { legs: List<Leg> }

pub fn Trip.wishes_made(self) -> Int { @ashore.count(person => person.has_wish()) }

pub fn Trip.skips(self, tour: Tour) -> Bool { tour.can_be_skipped() and @skipped.has(tour) }

pub fn Booking.ends(self) -> IslandTime { @starts.plus(@tour.minutes) }

// The latest that a group can set out from `place` and still check in.
pub fn Booking.leave_by(self, place: Place) -> IslandTime {
  @starts.plus(-check_in_minutes - travel_minutes(place, @tour.place))
}

pub fn Booking.reaches(self, place: Place) -> IslandTime {
  @ends().plus(travel_minutes(@tour.place, place))
}

pub fn Booking.fits_between(self, from: Meeting, to: Meeting) -> Bool {
  from.time.minutes <= @leave_by(from.place).minutes
    and @reaches(to.place).minutes <= to.time.minutes
}

// When the group gets to the meeting at the end of this leg.
pub fn Leg.arrival(self, group: Group) -> IslandTime {
  booking = group.booking else return @from.time.plus(travel_minutes(@from.place, @to.place))
  booking.reaches(@to.place)
}

// The meeting at which everyone is back.
pub fn Plan.end(self) -> Meeting { @legs[@legs.size - 1].to }

pub fn Plan.groups(self) -> List<Group> { @legs.flat_map(leg => leg.groups) }

pub fn Plan.tours(self) -> List<Tour> { @groups().filter_map(group => group.booking?.tour) }

pub fn Plan.is_together(self) -> Bool { @legs.all(leg => leg.groups.size == 1) }

pub fn Plan.tours_of(self, person: Person) -> List<Tour> {
  @groups().filter(group => group.members.has(person)).filter_map(group => group.booking?.tour)
}

pub spec fn gets_their_wish(plan: Plan, person: Person) -> Bool {
  person.wish != Wish.anything and any leg in plan.legs {
    any group in leg.groups {
      group.members.has(person)
        and group.booking is some(booking)
        and person.wish == booking.tour.wish
    }
  }
}

pub spec fn wish_count(plan: Plan, ashore: [Person]) -> Int {
  ashore.count(person => gets_their_wish(plan, person))
}

pub fn Plan.tour_granting_wish(self, person: Person) -> Tour? {
  claim (result is not none) == gets_their_wish(self, person)

  @tours_of(person).first_where(tour => tour.grants_wish_of(person))
}

pub fn Plan.wishes_granted(self, ashore: [Person]) -> Int {
  claim result == wish_count(self, ashore)

  ashore.count(person => @tour_granting_wish(person) is not none)
}

pub fn Group.tour_dollars(self) -> Int { price_for(@members, @booking?.tour.dollars else 0) }

pub fn Leg.van_dollars(self, group: Group) -> Int {
  van_fare(@from.place, group.booking?.tour, @to.place)
}

pub fn Leg.all_tours_dollars(self) -> Int { @groups.sum(group => group.tour_dollars()) }

pub fn Leg.all_vans_dollars(self) -> Int { @groups.sum(group => @van_dollars(group)) }

// For the lunch at the end of this leg, if there is one.
pub fn Leg.lunch_dollars(self, ashore: [Person]) -> Int {
  price_for(ashore, lunch_price(@to.place))
}

pub fn Plan.bill(self, ashore: [Person]) -> Bill {
  Bill {
    tours: @legs.sum(leg => leg.all_tours_dollars()),
    vans: @legs.sum(leg => leg.all_vans_dollars()),
    lunch: @legs.sum(leg => leg.lunch_dollars(ashore)),
  }
}
