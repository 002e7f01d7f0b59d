// Finds lineups as comfort_search.stet does, but also those that give up a wish or some comfort to
// save money. So few can be ruled out early that its way would take seconds. This adds one tour at
// a time, and shares the work on the first two among all the thirds.
import ./lineups { Lineup, Opening, Outlook, People, Seating }
import ./party { Person }
import ./prices { price_for }
import ./tours { Tour }

pub data PricedLineup { lineup: Lineup, dollars: Int }

// The dollars are for the tours alone, since the vans depend on where the party meets.
pub fn find(
  ashore: [Person],
  tours: [Tour],
  max_groups: Int,
  outlook: Outlook,
) -> List<PricedLineup> {
  companies = lineups.companies(ashore)
  groups = List.filled_by(companies.size, people => lineups.members(ashore, People(people)))
  quotes = lineups.useful_openings(ashore, tours, outlook).map(opening => Quote {
    opening,
    charges: List.filled_by(groups.size, people => {
      if People(people) & ~opening.able != 0 { return none }
      discomfort = opening.discomfort_for(People(people), try companies[people])
      some(Charge { discomfort, dollars: price_for(groups[people], opening.tour.dollars) })
    }),
  })

  nobody = Draft {
    seatings: [],
    granted: 0,
    discomfort: lineups.discomfort_before_seating,
    dollars: 0,
  }

  var seated = List.filled(groups.size, List<Draft>())
  var sieve = Sieve { by_wishes: seated }
  seated[0].push(nobody)
  var found: List<PricedLineup> = [
    PricedLineup { lineup: lineups.with_no_tour(lineups.all_of(ashore)), dollars: 0 },
  ]
  for draft in take with_more_tours(seated, quotes, max_groups, edit sieve) {
    Draft { seatings, granted, discomfort, dollars } = take draft
    found.push(PricedLineup { lineup: Lineup { seatings, granted, discomfort }, dollars })
  }

  found
}

// A way to seat some of the party. It's flat, since holding a Lineup would slow the search.
data Draft { seatings: List<Seating>, granted: People, discomfort: Int, dollars: Int }

// What each set of people would add to a lineup by taking this tour, if they may be a group.
data Quote { opening: Opening, charges: List<Charge?> }
data Charge { discomfort: Int, dollars: Int }

// The drafts for the whole party that add from one to `most` of these tours. For each set of
// people, `seated` has the ways to seat just them on the tours so far.
fn with_more_tours(
  seated: [List<Draft>],
  quotes: [Quote],
  most: Int,
  edit sieve: Sieve,
) -> List<Draft> {
  all_ashore = People(seated.size - 1)
  var found = List<Draft>()
  for i, quote in quotes {
    found.append(with_tour(seated, quote, all_ashore, edit sieve))

    // Two tours that nobody wishes for might as well be the cheaper one.
    later = quotes[i + 1..].filter(other => (quote.opening.wishing | other.opening.wishing) != 0)
    if most == 1 or later.is_empty() { continue }
    next =
      List.filled_by(seated.size, people => with_tour(seated, quote, People(people), edit sieve))
    found.append(with_more_tours(next, later, most - 1, edit sieve))
  }

  found
}

// The ways to seat these people with some on this tour, and the rest as they're `seated` already.
fn with_tour(
  seated: [List<Draft>],
  quote: Quote,
  people: People,
  edit sieve: Sieve,
) -> List<Draft> {
  able = people & quote.opening.able
  var group = able
  while group != 0 {
    if quote.charges[group] is some(charge) {
      for rest in seated[people & ~group] {
        granted = rest.granted | (group & quote.opening.wishing)
        discomfort = rest.discomfort + charge.discomfort
        dollars = rest.dollars + charge.dollars
        if sieve.has_as_good(granted, discomfort, dollars) { continue }
        seatings = rest.seatings + [Seating { tour: quote.opening.tour, people: group }]
        sieve.add(Draft { seatings, granted, discomfort, dollars })
      }
    }

    group = (group - 1) & able
  }

  sieve.take_best(people)
}

// Keeps the drafts that are cheaper or more comfortable than each other one with the same wishes.
// `filled` says which sets of wishes have any.
data Sieve { by_wishes: List<List<Draft>>, filled: List<People> = [] }

fn Sieve.has_as_good(self, granted: People, discomfort: Int, dollars: Int) -> Bool {
  @by_wishes[granted].any(it => it.discomfort <= discomfort and it.dollars <= dollars)
}

fn Sieve.add(edit self, take found: Draft) {
  edit alike = @by_wishes[found.granted]
  if alike.is_empty() {
    @filled.push(found.granted)
  } else {
    alike.retain(it => it.discomfort < found.discomfort or it.dollars < found.dollars)
  }

  alike.push(found)
}

// Empties the sieve, leaving out a draft if one more of these people's wishes would be no dearer.
fn Sieve.take_best(edit self, people: People) -> List<Draft> {
  var best = List<Draft>()
  for granted in @filled {
    for draft in @by_wishes[granted] {
      if not @grants_more_for(draft, people & ~granted) { best.push(draft) }
    }
  }

  for granted in replace(edit @filled, []) { @by_wishes[granted].clear() }
  best
}

fn Sieve.grants_more_for(self, draft: Draft, others: People) -> Bool {
  var left = others
  while left != 0 {
    rest = left & (left - 1)
    if @by_wishes[draft.granted | (left ^ rest)].any(it => it.dollars <= draft.dollars) {
      return true
    }

    left = rest
  }

  false
}
