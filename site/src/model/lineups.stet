// Who could go on which tours during one leg, whatever the time of day, and how comfortable
// that would be. comfort_search.stet and price_search.stet both build their lineups from these.
import ./party { Person, Skill }
import ./rules { may_go_together }
import ./tours { Tour }

// A set of people, with one bit for each position in `Trip.ashore`.
pub type People = u16

// Discomfort chooses between lineups that grant as many wishes. One point is about as unwelcome as
// a minute in a taxi.
const discomfort_of_an_extra_group = 10_000
const discomfort_of_going_alone = 1_000
const discomfort_of_no_tour = 400
const discomfort_of_an_unwanted_effort = 40
const discomfort_of_parting_child_and_adult = 15
const worth_of_a_star = 60

// Whether someone who hasn't been asked about a skill is taken to have it, or to lack it.
pub type Outlook = hopeful | cautious

pub data Seating { tour: Tour?, people: People }

// `granted` has those whose wishes it grants.
pub data Lineup { seatings: List<Seating>, granted: People, discomfort: Int }

fn people_where(ashore: [Person], is_in: fn(Person) -> Bool) -> People {
  var people: People = 0
  for position, person in ashore {
    if is_in(person) { people |= 1 << position }
  }

  people
}

pub fn all_of(ashore: [Person]) -> People { people_where(ashore, _ => true) }

pub fn members(ashore: [Person], people: People) -> List<Person> {
  var found = List<Person>()
  for position, person in ashore {
    if (people >> position) & 1 == 1 { found.push(person) }
  }

  found
}

pub fn with_no_tour(all_ashore: People) -> Lineup {
  Lineup {
    seatings: [Seating { tour: none, people: all_ashore }],
    granted: 0,
    discomfort: discomfort_of_no_tour,
  }
}

// A tour, with those who might go on it, those who wish to, and how much swimming and walking it
// takes. Any group that goes on it adds at least `least_discomfort` to a lineup.
pub data Opening { tour: Tour, able: People, wishing: People, effort: Int, least_discomfort: Int }

// A tour that has limits is only worth its questions if someone who could go wishes for it.
pub fn useful_openings(ashore: [Person], tours: [Tour], outlook: Outlook) -> List<Opening> {
  openings = tours.map(tour => {
    able = people_where(ashore, person => match outlook {
      :hopeful => tour.might_take(person)
      :cautious => tour.takes(person)
    })

    Opening {
      tour,
      able,
      wishing: able & people_where(ashore, person => tour.grants_wish_of(person)),
      effort: Skill.all.sum(skill => tour.needs(skill).rank),
      least_discomfort: discomfort_of_an_extra_group - worth_of_a_star * tour.stars,
    }
  })

  openings.filter(opening => opening.wishing != 0 or opening.tour.has_no_limits())
}

// Each group counts as an extra one, so a lineup starts with credit for its first.
pub const discomfort_before_seating = -discomfort_of_an_extra_group

// All that a group adds to a lineup by going on this tour. `company` is its entry in `companies`.
pub fn Opening.discomfort_for(self, group: People, company: Int) -> Int {
  unwanted_effort = (group & ~@wishing).count_ones() * @effort
  @least_discomfort + company + unwanted_effort * discomfort_of_an_unwanted_effort
}

// For each set of people, the discomfort of being a group, or none if the rules don't let them be.
pub fn companies(ashore: [Person]) -> List<Int?> {
  List.filled_by(
    Int(all_of(ashore)) + 1,
    people => discomfort_of_company(ashore, members(ashore, People(people))),
  )
}

fn discomfort_of_company(ashore: [Person], group: [Person]) -> Int? {
  if not may_go_together(ashore, group) { return none }

  // Someone who's the whole party hasn't been sent off alone.
  if group.size == 1 and ashore.size > 1 { return discomfort_of_going_alone }
  absent = ashore.filter(person => not group.has(person))
  partings = group.sum(member => absent.count(adult => adult.may_look_after(member)))
  partings * discomfort_of_parting_child_and_adult
}
