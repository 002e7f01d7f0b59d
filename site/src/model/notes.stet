// Everything that the party has told the desk. This is all that the page saves.
import json { Json }
import ./clock { PortCall }
import ./party { Age, Level, Party, Person, Skill, Wish }
import ./plan { Trip }
import ./tours { Tour }

pub data Notes { party: Party = [], call: PortCall? = none, skipped: List<Tour> = [] }

Notes is Json

pub fn Notes.trip(self) -> Trip? { Trip { party: @party, call: try @call, skipped: @skipped } }

// A person as they're first introduced.
pub data Guest { name: Text, age: Age }

// One thing that's said about one person.
pub type Fact = approved_adults(List<Text>) | wish(Wish) | level(Skill, Level) | will_separate(Bool)

pub type Answer =
  | guests(List<Guest>)
  | hours(PortCall)
  | facts(Map<Text, Fact>)
  | skip(Tour)
  | restore(Tour)

pub fn Notes.record(edit self, answer: Answer) {
  match answer {
    :guests(guests) => @set_party(welcome(guests, @party))
    :hours(call) => @call = call
    :facts(facts) => @set_party(@party.map(person => updated(person, facts.get(person.name))))
    :skip(tour) => if not @skipped.has(tour) { @skipped.push(tour) }
    :restore(tour) => @skipped.retain(other => other != tour)
  }
}

fn Notes.set_party(edit self, take people: List<Person>) {
  @party = Party.of(people) else panic("the party's form refuses repeated names and large parties")
}

// Those who were already in the party keep their answers. An approval goes when its adult does, so
// that it can't pass to someone who joins later under the same name.
fn welcome(guests: [Guest], known: [Person]) -> List<Person> {
  adults = guests.filter(guest => guest.age >= party.adult_age).map(guest => guest.name)
  guests.map(guest => {
    person = known.first_where(other => other.name == guest.name)
      else return Person { name: guest.name, age: guest.age }
    approved_adults = person.approved_adults.filter(name => adults.has(name))

    // The form for wishes leaves out the very young, so a wish of theirs couldn't be taken back.
    wish = if guest.age >= party.youngest_with_a_wish { person.wish } else { none }
    Person { ..person, age: guest.age, approved_adults, wish }
  })
}

fn updated(person: Person, fact: read Fact?) -> Person {
  match fact else return person {
    :approved_adults(approved_adults) => Person { ..person, approved_adults }
    :wish(wish) => Person { ..person, wish }
    :level(:swimming, swimming) => Person { ..person, swimming }
    :level(:walking, walking) => Person { ..person, walking }
    :will_separate(will_separate) => Person { ..person, will_separate }
  }
}
