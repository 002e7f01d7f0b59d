// The desk's wording for things that show in several places.
import ./party { Level, Person, Skill }
import ./plan { Trip }
import ./prices { Bill }

// Joins words as a sentence does: "a", "a and b", or "a, b and c".
pub fn in_prose(items: [Text]) -> Text {
  if items.size <= 1 { return items.join("") }
  "{items[..items.size - 1].join(", ")} and {items[items.size - 1]}"
}

pub fn names(people: [Person]) -> Text { in_prose(people.map(person => person.name)) }

pub fn name_and_age(person: Person) -> Text { "{person.name} ({person.age})" }

pub fn clock_difference(hours_ahead: Int) -> Text {
  if hours_ahead == 0 { return "the same as ship time" }
  direction = if hours_ahead > 0 { "ahead of" } else { "behind" }
  "{hours_ahead.abs().with_noun("hour", "hours")} {direction} ship time"
}

// How a person describes themselves.
pub table ability(skill: Skill, level: Level) -> Str {
  :swimming | :low    => "Doesn't swim"
  :swimming | :fair   => "Swims with a vest"
  :swimming | :strong => "Strong swimmer"
  :walking  | :low    => "Little or no walking"
  :walking  | :fair   => "An easy mile"
  :walking  | :strong => "Steep trails"
}

// How a tour describes what it needs, if it needs anything.
pub table demand(skill: Skill, level: Level) -> Str? {
  _         | :low    => none
  :swimming | :fair   => "swimming with a vest"
  :swimming | :strong => "strong swimming"
  :walking  | :fair   => "an easy mile on foot"
  :walking  | :strong => "a steep climb on foot"
}

pub fn separation(is_willing: Bool) -> Str {
  if is_willing { "Happy to split off" } else { "Would rather not" }
}

pub fn wishes(count: Int) -> Text { count.with_noun("wish", "wishes") }

pub fn dollars(amount: Int) -> Text { "${amount.with_commas()}" }

// For the middle of a sentence, which is as it was if there's no budget.
pub fn within_budget(trip: Trip) -> Str {
  if trip.budget is none { "" } else { " within your budget" }
}

pub fn parts_of(bill: Bill) -> Text {
  "tours {dollars(bill.tours)}, vans {dollars(bill.vans)} and lunch {dollars(bill.lunch)}"
}

expect in_prose(["a"]) == "a" and in_prose(["a", "b", "c"]) == "a, b and c"
expect clock_difference(-2) == "2 hours behind ship time"
