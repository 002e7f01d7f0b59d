// The geometry of the timeline. Each person is a strand that runs from left to right, beside the
// others in their group, so the party visibly parts and joins again.
import ./clock { IslandTime }
import ./party { Person }
import ./plan { Leg }
import ./rules { Day }

pub const width = 640
pub const strand_gap = 16
const left_edge = 56
const right_edge = 620
const axis_height = 44
const gap_between_groups = 34

// If all aboard is longer than this after the party is back, drawing it would squeeze the day.
const longest_wait_drawn = 180

pub data Layout { from: IslandTime, to: IslandTime, height: Int, order: List<Person> }

pub fn Layout.new(day: Day) -> Layout {
  (call, legs) = (day.trip.call, day.plan.legs)
  (back, all_aboard) = (day.plan.end().time, call.on_island(call.all_aboard))
  last = if all_aboard.minutes - back.minutes <= longest_wait_drawn { all_aboard } else { back }
  most_groups = legs.map(leg => leg.groups.size).max() else 1
  Layout {
    from: legs[0].from.time.plus(-20),
    to: last.plus(15),
    height: 2 * axis_height + day.trip.ashore.size * strand_gap + most_groups * gap_between_groups,
    // With each group's members side by side, fewer strands have to cross.
    order: day.trip.ashore.sorted_by(person => legs.map(leg => group_number(leg, person))),
  }
}

fn group_number(leg: Leg, person: Person) -> Int {
  leg.groups.find_where(group => group.members.has(person)) else panic("a Day leaves nobody out")
}

pub fn Layout.x(self, time: IslandTime) -> Int {
  left_edge
    + (time.minutes - @from.minutes) * (right_edge - left_edge) / (@to.minutes - @from.minutes)
}

pub fn Layout.hours(self) -> List<IslandTime> {
  first = @from.minutes.ceil_div(60)
  List.filled_by(@to.minutes / 60 - first + 1, i => IslandTime { minutes: (first + i) * 60 })
}

// Where a strand runs while the whole party is together.
pub fn Layout.y_together(self, person: Person) -> Int { @y_among(@order, person) }

// Where it runs if the party is together, but still sorted into this leg's groups.
pub fn Layout.y_by_group(self, leg: Leg, person: Person) -> Int {
  @y_among(@order.sorted_by(other => group_number(leg, other)), person)
}

// Where it runs during this leg's tours.
pub fn Layout.y_on_tour(self, leg: Leg, person: Person) -> Int {
  spread = (2 * group_number(leg, person) + 1 - leg.groups.size) * gap_between_groups / 2
  @y_by_group(leg, person) + spread
}

fn Layout.y_among(self, people: [Person], person: Person) -> Int {
  position = people.find(person) else panic("a Day's groups have no strangers")
  @height / 2 + (2 * position + 1 - people.size) * strand_gap / 2
}

// The strand as an SVG path.
pub fn Layout.path(self, legs: [Leg], person: Person) -> Text {
  together = @y_together(person)
  var drawn = "M{left_edge} {together}"
  for leg in legs {
    (from, to) = (@x(leg.from.time), @x(leg.to.time))
    if leg.groups[group_number(leg, person)].booking is some(booking) {
      apart = @y_on_tour(leg, person)
      rejoined = if leg.to.place == :pier { @y_by_group(leg, person) } else { together }
      drawn.add(bend(from, together, @x(booking.starts), apart))
      drawn.add(bend(@x(booking.ends()), apart, to, rejoined))
    } else {
      drawn.add(" H{to}")
    }
  }

  drawn
}

// Runs level to the first point, and eases from there to the second.
fn bend(from_x: Int, from_y: Int, to_x: Int, to_y: Int) -> Text {
  middle = (from_x + to_x) / 2
  " H{from_x} C{middle} {from_y} {middle} {to_y} {to_x} {to_y}"
}
