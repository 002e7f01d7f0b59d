// Who could go on which tours during one leg, whatever the time of day.
import ./party { Person, Skill }
import ./rules { may_go_together }
import ./tours { Tour }

// A set of people, with one bit for each position in the party.
pub type People = u16

// Costs choose between lineups that grant as many wishes. One point is about as unwelcome as a
// minute in a taxi.
const cost_of_an_extra_group = 10_000
const cost_of_going_alone = 1_000
const cost_of_no_tour = 400
const cost_of_an_unwanted_effort = 40
const cost_of_parting_child_and_adult = 15
const worth_of_a_star = 60

pub data Seating { tour: Tour?, people: People }
pub data Lineup { seatings: List<Seating>, granted: People, cost: Int }

// A tour, with those who might go on it, those who wish to, and how much swimming and walking it
// takes.
data Offer { tour: Tour, able: People, wishing: People, effort: Int }

fn people_where(party: [Person], is_in: fn(Person) -> Bool) -> People {
  var people: People = 0
  for position, person in party {
    if is_in(person) { people |= 1 << position }
  }

  people
}

pub fn members(party: [Person], people: People) -> List<Person> {
  var found = List<Person>()
  for position, person in party {
    if (people >> position) & 1 == 1 { found.push(person) }
  }

  found
}

// The lineups of up to `max_groups` tours that are worth considering, and the one with no tour.
// Anyone who hasn't been asked about a skill is taken to have it.
pub fn lineups(party: [Person], tours: [Tour], max_groups: Int) -> List<Lineup> {
  everyone = people_where(party, _ => true)
  group_costs = List.filled_by(Int(everyone) + 1, people => group_cost(party, People(people)))
  no_tour = Seating { tour: none, people: everyone }
  var found: List<Lineup> = [Lineup { seatings: [no_tour], granted: 0, cost: cost_of_no_tour }]
  for offers in selections(useful_offers(party, tours), max_groups) {
    var search = Search { offers, group_costs, chosen: List.filled(offers.size, People(0)) }
    appeal = worth_of_a_star * offers.sum(offer => offer.tour.stars)
    search.seat(0, everyone, 0, cost_of_an_extra_group * (offers.size - 1) - appeal)
    found.extend(search.kept)
  }

  found
}

// A tour that has limits is only worth its questions if someone who could go wishes for it.
fn useful_offers(party: [Person], tours: [Tour]) -> List<Offer> {
  offers = tours.map(tour => {
    able = people_where(party, person => tour.might_take(person))
    wishing = able & people_where(party, person => tour.grants_wish_of(person))
    Offer { tour, able, wishing, effort: Skill.all.sum(skill => tour.needs(skill).rank) }
  })

  offers.filter(offer => offer.wishing != 0 or offer.tour.has_no_limits())
}

// Every choice of one to `most` offers. Two tours that nobody wishes for might as well be one.
fn selections(offers: [Offer], most: Int) -> List<List<Offer>> {
  var found: List<List<Offer>> = [[]]
  for offer in offers {
    found.append(found.filter(chosen => chosen.size < most).map(chosen => chosen + [offer]))
  }

  found.filter(chosen => chosen.size > 0 and chosen.count(offer => offer.wishing == 0) <= 1)
}

// This is none if the rules don't let these people be a group.
fn group_cost(party: [Person], people: People) -> Int? {
  group = members(party, people)
  if not may_go_together(party, group) { return none }
  if group.size == 1 { return cost_of_going_alone }
  absent = party.filter(person => not group.has(person))
  partings = group.sum(member => absent.count(adult => adult.may_look_after(member)))
  partings * cost_of_parting_child_and_adult
}

// Tries the ways to divide the party among some offers, and keeps those that no other outdoes.
data Search { offers: [Offer], group_costs: [Int?], chosen: List<People>, kept: List<Lineup> = [] }

// Whether this grants those wishes and more, or just those at no greater cost.
fn Lineup.outdoes(self, granted: People, cost: Int) -> Bool {
  if @granted == granted { @cost <= cost } else { (granted & ~@granted) == 0 }
}

// Seats the people who are `waiting` on the offers from `at` onward.
fn Search.seat(edit self, at: Int, waiting: People, granted: People, cost: Int) {
  // The cost only rises from here, so give up if even the best outcome is already outdone.
  var at_best = granted
  for later in @offers[at..] { at_best |= waiting & later.wishing }
  if @kept.any(lineup => lineup.outdoes(at_best, cost)) { return }

  offer = @offers.get(at) else return @keep(granted, cost)
  is_last = at == @offers.size - 1
  candidates = waiting & offer.able
  var group = candidates
  while group != 0 and (not is_last or group == waiting) {
    if @group_costs[group] is some(company) {
      unwanted = (group & ~offer.wishing).count_ones() * offer.effort
      total = cost + company + unwanted * cost_of_an_unwanted_effort
      @chosen[at] = group
      @seat(at + 1, waiting & ~group, granted | (group & offer.wishing), total)
    }

    // This steps down to the next subset of the candidates.
    group = (group - 1) & candidates
  }
}

fn Search.keep(edit self, granted: People, cost: Int) {
  seatings =
    List.filled_by(@offers.size, i => Seating { tour: @offers[i].tour, people: @chosen[i] })
  found = Lineup { seatings, granted, cost }
  @kept.retain(lineup => not found.outdoes(lineup.granted, lineup.cost))
  @kept.push(found)
}
