// Finds the most comfortable lineups, at any price. Since money doesn't count, most ways to divide
// the party can be given up early, which makes this much quicker than price_search.stet.
import ./lineups { Lineup, Opening, People, Seating }
import ./party { Person }
import ./tours { Tour }

// The lineups of up to `max_groups` tours that are worth considering, and the one with no tour.
// Anyone who hasn't been asked about a skill is taken to have it.
pub fn find(ashore: [Person], tours: [Tour], max_groups: Int) -> List<Lineup> {
  all_ashore = lineups.all_of(ashore)
  companies = lineups.companies(ashore)
  var found: List<Lineup> = [lineups.with_no_tour(all_ashore)]
  for openings in selections(lineups.useful_openings(ashore, tours, :hopeful), max_groups) {
    var search = Search { openings, companies, chosen: List.filled(openings.size, People(0)) }
    least = lineups.discomfort_before_seating + openings.sum(opening => opening.least_discomfort)
    search.seat(0, all_ashore, 0, least)
    found.extend(search.kept)
  }

  found
}

// Every choice of one to `most` openings. Two tours that nobody wishes for might as well be one.
fn selections(openings: [Opening], most: Int) -> List<List<Opening>> {
  var found: List<List<Opening>> = [[]]
  for opening in openings {
    found.append(found.filter(chosen => chosen.size < most).map(chosen => chosen + [opening]))
  }

  found.filter(chosen => chosen.size > 0 and chosen.count(opening => opening.wishing == 0) <= 1)
}

// Tries the ways to divide the party among some openings, and keeps those that no other outdoes.
data Search {
  openings: [Opening],
  companies: [Int?],
  chosen: List<People>,
  kept: List<Lineup> = [],
}

// Whether the lineup grants those wishes and more, or just those with no more discomfort.
fn outdoes(lineup: Lineup, granted: People, discomfort: Int) -> Bool {
  if lineup.granted == granted {
    lineup.discomfort <= discomfort
  } else {
    (granted & ~lineup.granted) == 0
  }
}

// Seats the people who are `waiting` on the openings from `at` onward. `discomfort` already counts
// the least that each of those will add.
fn Search.seat(edit self, at: Int, waiting: People, granted: People, discomfort: Int) {
  // The discomfort only rises from here, so give up if even the best outcome is already outdone.
  var at_best = granted
  for later in @openings[at..] { at_best |= waiting & later.wishing }
  if @kept.any(lineup => outdoes(lineup, at_best, discomfort)) { return }

  opening = @openings.get(at) else return @keep(granted, discomfort)
  is_last = at == @openings.size - 1
  able = waiting & opening.able
  var group = able
  while group != 0 and (not is_last or group == waiting) {
    if @companies[group] is some(company) {
      total = discomfort + opening.discomfort_for(group, company) - opening.least_discomfort
      @chosen[at] = group
      @seat(at + 1, waiting & ~group, granted | (group & opening.wishing), total)
    }

    // This steps down to the next subset of those who are able.
    group = (group - 1) & able
  }
}

fn Search.keep(edit self, granted: People, discomfort: Int) {
  seatings =
    List.filled_by(@openings.size, i => Seating { tour: @openings[i].tour, people: @chosen[i] })
  found = Lineup { seatings, granted, discomfort }
  @kept.retain(lineup => not outdoes(found, lineup.granted, lineup.discomfort))
  @kept.push(found)
}
