// Who could go on which tours during one leg, whatever the time of day.
import ./party { Person, Skill }
import ./prices { price_for }
import ./rules { may_go_together }
import ./tours { Tour }

// A set of people, with one bit for each position in the party.
pub type People = u16

// Discomfort chooses between lineups that grant as many wishes. One point is about as unwelcome as
// a minute in a taxi.
const discomfort_of_an_extra_group = 10_000
const discomfort_of_going_alone = 1_000
const discomfort_of_no_tour = 400
const discomfort_of_an_unwanted_effort = 40
const discomfort_of_parting_child_and_adult = 15
const worth_of_a_star = 60

// Whether someone who hasn't been asked about a skill is taken to have it, or to lack it.
pub type Outlook = hopeful | cautious

pub data Seating { tour: Tour?, people: People }

// `dollars` only means anything in a lineup that came from `priced_lineups`.
pub data Lineup { seatings: List<Seating>, granted: People, discomfort: Int, dollars: Int = 0 }

// A tour, with those who might go on it, those who wish to, and how much swimming and walking it
// takes.
data Offer { tour: Tour, able: People, wishing: People, effort: Int }

fn people_where(party: [Person], is_in: fn(Person) -> Bool) -> People {
  var people: People = 0
  for position, person in party {
    if is_in(person) { people |= 1 << position }
  }

  people
}

pub fn members(party: [Person], people: People) -> List<Person> {
  var found = List<Person>()
  for position, person in party {
    if (people >> position) & 1 == 1 { found.push(person) }
  }

  found
}

// The lineups of up to `max_groups` tours that are worth considering, and the one with no tour.
// Anyone who hasn't been asked about a skill is taken to have it.
pub fn lineups(party: [Person], tours: [Tour], max_groups: Int) -> List<Lineup> {
  everyone = people_where(party, _ => true)
  group_discomforts =
    List.filled_by(Int(everyone) + 1, people => group_discomfort(party, People(people)))
  var found: List<Lineup> = [with_no_tour(everyone)]
  for offers in selections(useful_offers(party, tours, :hopeful), max_groups) {
    var search = Search { offers, group_discomforts, chosen: List.filled(offers.size, People(0)) }
    appeal = worth_of_a_star * offers.sum(offer => offer.tour.stars)
    search.seat(0, everyone, 0, discomfort_of_an_extra_group * (offers.size - 1) - appeal)
    found.extend(search.kept)
  }

  found
}

fn with_no_tour(everyone: People) -> Lineup {
  Lineup {
    seatings: [Seating { tour: none, people: everyone }],
    granted: 0,
    discomfort: discomfort_of_no_tour,
  }
}

// A tour that has limits is only worth its questions if someone who could go wishes for it.
fn useful_offers(party: [Person], tours: [Tour], outlook: Outlook) -> List<Offer> {
  offers = tours.map(tour => {
    able = people_where(party, person => match outlook {
      :hopeful => tour.might_take(person)
      :cautious => tour.takes(person)
    })

    wishing = able & people_where(party, person => tour.grants_wish_of(person))
    Offer { tour, able, wishing, effort: Skill.all.sum(skill => tour.needs(skill).rank) }
  })

  offers.filter(offer => offer.wishing != 0 or offer.tour.has_no_limits())
}

// Every choice of one to `most` offers. Two tours that nobody wishes for might as well be one.
fn selections(offers: [Offer], most: Int) -> List<List<Offer>> {
  var found: List<List<Offer>> = [[]]
  for offer in offers {
    found.append(found.filter(chosen => chosen.size < most).map(chosen => chosen + [offer]))
  }

  found.filter(chosen => chosen.size > 0 and chosen.count(offer => offer.wishing == 0) <= 1)
}

// This is none if the rules don't let these people be a group.
fn group_discomfort(party: [Person], people: People) -> Int? {
  group = members(party, people)
  if not may_go_together(party, group) { return none }

  // Someone who's the whole party hasn't been sent off alone.
  if group.size == 1 and party.size > 1 { return discomfort_of_going_alone }
  absent = party.filter(person => not group.has(person))
  partings = group.sum(member => absent.count(adult => adult.may_look_after(member)))
  partings * discomfort_of_parting_child_and_adult
}

fn Offer.discomfort_of_effort(self, group: People) -> Int {
  (group & ~@wishing).count_ones() * @effort * discomfort_of_an_unwanted_effort
}

// Tries the ways to divide the party among some offers, and keeps those that no other outdoes.
data Search {
  offers: [Offer],
  group_discomforts: [Int?],
  chosen: List<People>,
  kept: List<Lineup> = [],
}

// Whether this grants those wishes and more, or just those at no greater discomfort.
fn Lineup.outdoes(self, granted: People, discomfort: Int) -> Bool {
  if @granted == granted { @discomfort <= discomfort } else { (granted & ~@granted) == 0 }
}

// Seats the people who are `waiting` on the offers from `at` onward.
fn Search.seat(edit self, at: Int, waiting: People, granted: People, discomfort: Int) {
  // The discomfort only rises from here, so give up if even the best outcome is already outdone.
  var at_best = granted
  for later in @offers[at..] { at_best |= waiting & later.wishing }
  if @kept.any(lineup => lineup.outdoes(at_best, discomfort)) { return }

  offer = @offers.get(at) else return @keep(granted, discomfort)
  is_last = at == @offers.size - 1
  candidates = waiting & offer.able
  var group = candidates
  while group != 0 and (not is_last or group == waiting) {
    if @group_discomforts[group] is some(company) {
      total = discomfort + company + offer.discomfort_of_effort(group)
      @chosen[at] = group
      @seat(at + 1, waiting & ~group, granted | (group & offer.wishing), total)
    }

    // This steps down to the next subset of the candidates.
    group = (group - 1) & candidates
  }
}

fn Search.keep(edit self, granted: People, discomfort: Int) {
  seatings =
    List.filled_by(@offers.size, i => Seating { tour: @offers[i].tour, people: @chosen[i] })
  found = Lineup { seatings, granted, discomfort }
  @kept.retain(lineup => not found.outdoes(lineup.granted, lineup.discomfort))
  @kept.push(found)
}

// Like `lineups`, but with those too that give up a wish or some comfort to save money. So few can
// be ruled out early that `Search` would take seconds. This adds one tour at a time, and shares the
// work on the first two among all the thirds.
pub fn priced_lineups(
  party: [Person],
  tours: [Tour],
  max_groups: Int,
  outlook: Outlook,
) -> List<Lineup> {
  everyone = people_where(party, _ => true)
  groups = List.filled_by(Int(everyone) + 1, people => members(party, People(people)))
  group_discomforts = List.filled_by(groups.size, people => group_discomfort(party, People(people)))
  quotes = useful_offers(party, tours, outlook).map(offer => Quote {
    offer,
    charges: List.filled_by(groups.size, people => {
      company = try group_discomforts[people]
      appeal = worth_of_a_star * offer.tour.stars
      discomfort =
        discomfort_of_an_extra_group + company + offer.discomfort_of_effort(People(people)) - appeal
      some(Charge { discomfort, dollars: price_for(groups[people], offer.tour.dollars) })
    }),
  })

  // The first group isn't an extra one.
  nobody = Lineup { seatings: [], granted: 0, discomfort: -discomfort_of_an_extra_group }
  var seated = List.filled(groups.size, List<Lineup>())
  var sieve = Sieve { by_wishes: seated }
  seated[0].push(nobody)
  [with_no_tour(everyone)] + with_more_tours(seated, quotes, max_groups, edit sieve)
}

// What each set of people would add to a lineup by taking this offer, if they may be a group.
data Quote { offer: Offer, charges: List<Charge?> }
data Charge { discomfort: Int, dollars: Int }

// The lineups for the whole party that add from one to `most` of these tours. For each set of
// people, `seated` has the ways to seat just them on the tours so far.
fn with_more_tours(
  seated: [List<Lineup>],
  quotes: [Quote],
  most: Int,
  edit sieve: Sieve,
) -> List<Lineup> {
  everyone = People(seated.size - 1)
  var found = List<Lineup>()
  for i, quote in quotes {
    found.append(with_tour(seated, quote, everyone, edit sieve))
    if most == 1 { continue }

    // Two tours that nobody wishes for might as well be the cheaper one.
    later = quotes[i + 1..].filter(other => (quote.offer.wishing | other.offer.wishing) != 0)
    next =
      List.filled_by(seated.size, people => with_tour(seated, quote, People(people), edit sieve))
    found.append(with_more_tours(next, later, most - 1, edit sieve))
  }

  found
}

// The ways to seat these people with some on this tour, and the rest as they're `seated` already.
fn with_tour(
  seated: [List<Lineup>],
  quote: Quote,
  people: People,
  edit sieve: Sieve,
) -> List<Lineup> {
  candidates = people & quote.offer.able
  var group = candidates
  while group != 0 {
    if quote.charges[group] is some(charge) {
      for rest in seated[people & ~group] {
        granted = rest.granted | (group & quote.offer.wishing)
        discomfort = rest.discomfort + charge.discomfort
        dollars = rest.dollars + charge.dollars
        if sieve.has_as_good(granted, discomfort, dollars) { continue }
        seatings = rest.seatings + [Seating { tour: quote.offer.tour, people: group }]
        sieve.add(Lineup { seatings, granted, discomfort, dollars })
      }
    }

    group = (group - 1) & candidates
  }

  sieve.take_best(people)
}

// Keeps the lineups that are cheaper or more comfortable than each other one with the same wishes.
// `filled` says which sets of wishes have any.
data Sieve { by_wishes: List<List<Lineup>>, filled: List<People> = [] }

fn Sieve.has_as_good(self, granted: People, discomfort: Int, dollars: Int) -> Bool {
  @by_wishes[granted].any(lineup => lineup.discomfort <= discomfort and lineup.dollars <= dollars)
}

fn Sieve.add(edit self, take found: Lineup) {
  edit alike = @by_wishes[found.granted]
  if alike.is_empty() {
    @filled.push(found.granted)
  } else {
    alike.retain(lineup => lineup.discomfort < found.discomfort or lineup.dollars < found.dollars)
  }

  alike.push(found)
}

// Empties the sieve, leaving out a lineup if one more of these people's wishes would be no dearer.
fn Sieve.take_best(edit self, people: People) -> List<Lineup> {
  var best = List<Lineup>()
  for granted in @filled {
    for lineup in @by_wishes[granted] {
      if not @grants_more_for(lineup, people & ~granted) { best.push(lineup) }
    }
  }

  for granted in replace(edit @filled, []) { @by_wishes[granted].clear() }
  best
}

fn Sieve.grants_more_for(self, lineup: Lineup, others: People) -> Bool {
  var left = others
  while left != 0 {
    rest = left & (left - 1)
    if @by_wishes[lineup.granted | (left ^ rest)].any(it => it.dollars <= lineup.dollars) {
      return true
    }

    left = rest
  }

  false
}
