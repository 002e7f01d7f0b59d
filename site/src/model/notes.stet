// Everything that the party has told the desk.
import json { Json }
import ./clock { PortCall }
import ./party { Age, Level, Party, Person, Skill, Wish }
import ./plan { Trip }
import ./prices { Budget }
import ./tours { Tour }

pub data Notes {
  // Everyone, whether they go ashore or stay aboard.
  party: Party = [],
  call: PortCall? = none,
  skipped: List<Tour> = [],
  // An adult has joined, and the party has yet to say whether they may look after its children.
  must_review_adults: Bool = false,
  budget: Budget? = none,
  // The names of those who aren't going ashore.
  staying_aboard: List<Text> = [],
}

Notes is Json

pub fn Notes.ashore(self) -> List<Person> {
  @party.filter(person => not @staying_aboard.has(person.name))
}

pub fn Notes.aboard(self) -> List<Person> {
  @party.filter(person => @staying_aboard.has(person.name))
}

// Whether this is an adult, or a child with an approved adult in the same place, aboard or ashore.
pub fn Notes.is_looked_after(self, person: Person) -> Bool {
  person.is_safe_with(if @staying_aboard.has(person.name) { @aboard() } else { @ashore() })
}

pub type Objection = nobody_ashore | only_children_ashore | only_children_aboard

// Why these people can't be the ones who stay aboard, whichever adults the party may approve.
pub fn Notes.objection_to(self, names: [Text]) -> Objection? {
  claim (result is none) == leaves_an_adult_where_needed(@party, names)

  proposed = Notes { ..self, staying_aboard: names }
  (ashore, aboard) = (proposed.ashore(), proposed.aboard())
  if ashore.is_empty() { return :nobody_ashore }
  if ashore.all(person => person.is_child()) { return :only_children_ashore }
  if not aboard.is_empty() and aboard.all(person => person.is_child()) {
    return :only_children_aboard
  }

  none
}

pub fn Notes.trip(self) -> Trip? {
  Trip {
    ashore: Party.of(@ashore()) else panic("part of a party is still a party"),
    call: try @call,
    skipped: @skipped,
    budget: @budget,
    staying_aboard: @aboard(),
  }
}

// An adult goes ashore, and one stays aboard if anyone does.
spec fn leaves_an_adult_where_needed(people: [Person], aboard: [Text]) -> Bool {
  (any person in people { person.age >= 18 and not aboard.has(person.name) })
    and ((every person in people { not aboard.has(person.name) })
      or any person in people { person.age >= 18 and aboard.has(person.name) })
}

spec fn has_sound_ticks(told: Notes) -> Bool {
  told.staying_aboard.is_empty() or leaves_an_adult_where_needed(told.party, told.staying_aboard)
}

// A person as they're introduced. `is_known` says that they've kept the row that had this name. The
// name alone can't say so, since a newcomer may take one that's given up.
pub data Guest { name: Text, age: Age, is_known: Bool = false }

pub fn Guest.is_child(self) -> Bool { @age < party.adult_age }

// Who this guest was before the party changed, or none for a new person.
pub fn Guest.among(self, known: [Person]) -> Person? {
  known.first_where(other => @is_known and other.name == @name and other.is_child() == @is_child())
}

pub fn Guest.has_another_age_in(self, known: [Person]) -> Bool {
  @is_known and known.any(other => other.name == @name and other.age != @age)
}

// One thing that's said about one person.
pub type Fact = approved_adults(List<Text>) | wish(Wish) | level(Skill, Level) | will_separate(Bool)

// Anything that's said once the party has been introduced, apart from a change to who's in it.
pub type Answer =
  | hours(PortCall)
  | facts(Map<Text, Fact>)
  | budget(Budget?)
  | staying_aboard(List<Text>)
  | skip(Tour)
  | restore(Tour)

pub fn Notes.record(edit self, answer: Answer) {
  // An answer changes only the part of the notes that it's about.
  claim answer is :facts(_) or @party == old @party
  claim answer is :hours(_) or @call == old @call
  claim answer is :skip(_) | :restore(_) or @skipped == old @skipped
  claim answer is :budget(_) or @budget == old @budget
  claim answer is :staying_aboard(_) or @staying_aboard == old @staying_aboard

  claim if answer is :hours(call) { @call == call }
  claim if answer is :budget(budget) { @budget == budget }
  claim if answer is :skip(tour) {
    every other: Tour {
      @skipped.has(other) == (other == tour or (old @skipped).has(other))
    }
  }

  claim if answer is :restore(tour) {
    every other: Tour {
      @skipped.has(other) == (other != tour and (old @skipped).has(other))
    }
  }

  claim if answer is :facts(facts) {
    @party.size == (old @party).size and every i, before in old @party {
      has_learned_just(facts.get(before.name), before, @party[i])
    }
  }

  claim if answer is :staying_aboard(names) {
    @staying_aboard
      == if leaves_an_adult_where_needed(@party, names) { names } else { old @staying_aboard }
  }

  // No answer leaves the whole party aboard, or a child with no adult.
  claim if has_sound_ticks(old self) { has_sound_ticks(self) }

  // A review is owed until every child's adults have been given.
  claim @must_review_adults == match answer {
    :facts(facts) => old @must_review_adults and any person in old @party {
      person.age < 18 and facts.get(person.name) is not some(:approved_adults(_))
    }
    else => old @must_review_adults
  }

  match answer {
    :hours(call) => @call = call
    :facts(facts) => @learn(facts)
    :budget(budget) => @budget = budget
    :staying_aboard(names) => if @objection_to(names) is none { @staying_aboard = names }
    :skip(tour) => if not @skipped.has(tour) { @skipped.push(tour) }
    :restore(tour) => @skipped.retain(other => other != tour)
  }
}

fn Notes.learn(edit self, facts: Map<Text, Fact>) {
  minors = @party.filter(person => person.is_child())
  if minors.all(child => facts.get(child.name) is some(:approved_adults(_))) {
    @must_review_adults = false
  }

  @set_party(@party.map(person => updated(person, facts.get(person.name))))
}

// Those whose ticks a change to the party has cleared, and what was wrong with keeping them.
pub data SentAshore { names: List<Text>, objection: Objection }

// Makes these guests the party, whether it's being introduced or changed.
pub fn Notes.change_party(edit self, guests: [Guest]) -> ignorable SentAshore? {
  claim @call == old @call and @skipped == old @skipped and @budget == old @budget
  claim @party.size == guests.size
    and every i, guest in guests { has_only_own_answers(@party[i], guest, guests, old @party) }

  // A new adult in a party with a child calls for a review, which is dropped if no child is left.
  claim @must_review_adults
    == ((any guest in guests { guest.age < 18 })
      and (old @must_review_adults or brings_in_an_adult(guests, old @party)))

  // Only those who are still the same person keep their ticks.
  spec kept = (old @staying_aboard).filter(name => is_still_here(name, guests, old @party))
  claim if leaves_an_adult_where_needed(@party, kept) {
    @staying_aboard == kept
  } else {
    @staying_aboard.is_empty()
  }

  // Whoever stays in the party and loses a tick is named. Nobody else is.
  claim every name: Text {
    (result is some(sent) and sent.names.has(name))
      == (is_still_here(name, guests, old @party)
        and (old @staying_aboard).has(name)
        and not @staying_aboard.has(name))
  }

  claim if result is some(sent) { sent.names.size > 0 }

  // No change leaves the whole party aboard, or a child with no adult.
  claim has_sound_ticks(self)

  @must_review_adults = @owes_review_after(guests)
  ticked = still_here(@staying_aboard, guests, @party)
  @set_party(guests.map(guest => welcome(guest, guests, @party)))
  @keep_or_clear_ticks(ticked)
}

fn Notes.owes_review_after(self, guests: [Guest]) -> Bool {
  has_new_adult = not @party.is_empty()
    and guests.any(guest => not guest.is_child() and guest.among(@party) is none)
  (@must_review_adults or has_new_adult) and guests.any(guest => guest.is_child())
}

// If the ticks would be refused for the party as it now is, they're all cleared.
fn Notes.keep_or_clear_ticks(edit self, ticked: List<Text>) -> SentAshore? {
  objection = @objection_to(ticked)
  @staying_aboard = if objection is none { ticked } else { [] }
  if ticked.is_empty() { return none }
  SentAshore { names: ticked, objection: try objection }
}

// The day follows from the notes alone, so it comes back with them.
pub proof fn changing_the_ticks_back_restores_the_notes(before: Notes, names: List<Text>) {
  require has_sound_ticks(before)
  claim with_ticks(with_ticks(before, names), before.staying_aboard) == before
}

spec fn with_ticks(told: Notes, names: List<Text>) -> Notes {
  var changed = told
  changed.record(:staying_aboard(names))
  changed
}

// Whether `after` is `before` with this fact in its place, and with nothing else changed.
spec fn has_learned_just(said: Fact?, before: Person, after: Person) -> Bool {
  fact = said else return after == before
  match fact {
    :approved_adults(names) => after.approved_adults == names
      and Person { ..after, approved_adults: before.approved_adults } == before
    :wish(wish) => after.wish == wish and Person { ..after, wish: before.wish } == before
    :level(:swimming, level) =>
      after.swimming == level and Person { ..after, swimming: before.swimming } == before
    :level(:walking, level) =>
      after.walking == level and Person { ..after, walking: before.walking } == before
    :will_separate(is_willing) => after.will_separate == is_willing
      and Person { ..after, will_separate: before.will_separate } == before
  }
}

// An age that's changed from a child's to an adult's, or back, makes a new person.
spec fn is_still(guest: Guest, before: Person) -> Bool {
  guest.is_known and guest.name == before.name and (guest.age >= 18) == (before.age >= 18)
}

spec fn is_still_here(name: Text, guests: [Guest], known: [Person]) -> Bool {
  any guest in guests {
    guest.name == name and any other in known { is_still(guest, other) }
  }
}

// Introducing the party isn't a change to it.
spec fn brings_in_an_adult(guests: [Guest], known: [Person]) -> Bool {
  known.size > 0 and any guest in guests {
    guest.age >= 18 and every other in known { not is_still(guest, other) }
  }
}

// Whether `person` is this guest, with any answers that they gave themselves and no others.
spec fn has_only_own_answers(
  person: Person,
  guest: Guest,
  guests: [Guest],
  known: [Person],
) -> Bool {
  before = known.first_where(other => is_still(guest, other))
    else return person == Person { name: guest.name, age: guest.age }
  person.age == guest.age
    and person.wish == (if guest.age < 3 { none } else { before.wish })
    and Person {
      ..person,
      age: before.age,
      wish: before.wish,
      approved_adults: before.approved_adults,
    } == before
    and every name: Text {
      person.approved_adults.has(name)
        == (before.approved_adults.has(name) and any adult in guests {
          adult.name == name and adult.age >= 18 and any other in known { is_still(adult, other) }
        })
    }
}

fn Notes.set_party(edit self, take people: List<Person>) {
  @party = Party.of(people) else panic("the party's form refuses repeated names and large parties")
}

// Those who were already in the party keep their answers. An approval goes when its adult does, so
// that it can't pass to someone who joins under the same name.
fn welcome(guest: Guest, guests: [Guest], known: [Person]) -> Person {
  claim has_only_own_answers(result, guest, guests, known)

  person = guest.among(known) else return Person { name: guest.name, age: guest.age }
  approved_adults = person.approved_adults.filter(name => {
    guests.any(
      adult => adult.name == name and not adult.is_child() and adult.among(known) is not none
    )
  })

  // The form for wishes leaves out the very young, so a wish of theirs couldn't be taken back.
  wish = if guest.age >= party.youngest_with_a_wish { person.wish } else { none }
  Person { ..person, age: guest.age, approved_adults, wish }
}

fn still_here(names: [Text], guests: [Guest], known: [Person]) -> List<Text> {
  claim result == names.filter(name => is_still_here(name, guests, known))

  names.filter(name => guests.any(guest => guest.name == name and guest.among(known) is not none))
}

fn updated(person: Person, fact: read Fact?) -> Person {
  match fact else return person {
    :approved_adults(approved_adults) => Person { ..person, approved_adults }
    :wish(wish) => Person { ..person, wish }
    :level(:swimming, swimming) => Person { ..person, swimming }
    :level(:walking, walking) => Person { ..person, walking }
    :will_separate(will_separate) => Person { ..person, will_separate }
  }
}
