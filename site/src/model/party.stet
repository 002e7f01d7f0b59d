// The people of the party, and what the desk has learned about each.
import json { Json }

pub const adult_age = 18
pub const youngest_with_a_wish = 3

// The planner tries every way to divide the party, and each further person triples that work.
pub const max_party_size = 10

pub type Age = Int where 0 <= it <= 120, "Give an age from 0 to 120."

pub type Skill = swimming | walking

// How good someone is at a skill, or how good a tour needs them to be. Everyone reaches `low`.
pub table Level | rank: Int {
  low           | 0
  fair          | 1
  strong        | 2
}

pub table Wish | label: Str {
  snorkeling   | "Snorkeling"
  thrills      | "Thrills"
  rainforest   | "Rainforest"
  beach        | "Beach"
  animals      | "Animals"
  history      | "History"
  tasting      | "Tasting"
  anything     | "Anything"
}

// A name identifies a person. An answer is none until the desk has had a reason to ask for it.
pub data Person {
  key name: Text,
  age: Age,
  // For a child, the names of the adults who may look after them.
  approved_adults: List<Text> = [],
  wish: Wish? = none,
  swimming: Level? = none,
  walking: Level? = none,
  will_separate: Bool? = none,
}

Level is Json
Wish is Json
Person is Json

pub type Party = List<Person> where it.size <= max_party_size and have_distinct_names(it)

pub fn have_distinct_names(people: [Person]) -> Bool {
  people.all(person => people.count(other => other.name == person.name) == 1)
}

pub fn Person.is_child(self) -> Bool { @age < adult_age }

pub fn Person.may_look_after(self, child: Person) -> Bool {
  not @is_child() and child.approved_adults.has(@name)
}

// Whether this is an adult, or a child who has an approved adult in this company.
pub fn Person.is_safe_with(self, company: [Person]) -> Bool {
  not @is_child() or company.any(other => other.may_look_after(self))
}

pub fn Person.has_wish(self) -> Bool { @wish is not none and @wish != Wish.anything }

// Someone who hasn't been asked isn't taken to have agreed.
pub fn Person.stays_with_party(self) -> Bool { @will_separate != true }

pub fn Person.level(self, skill: Skill) -> Level? {
  match skill {
    :swimming => @swimming
    :walking => @walking
  }
}
