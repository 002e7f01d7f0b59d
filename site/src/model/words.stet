// The desk's wording for things that show in several places.
import ./party { Person }

// Joins words as a sentence does: "a", "a and b", or "a, b and c".
pub fn in_prose(items: [Text]) -> Text {
  if items.size <= 1 { return items.join("") }
  "{items[..items.size - 1].join(", ")} and {items[items.size - 1]}"
}

pub fn names(people: [Person]) -> Text { in_prose(people.map(person => person.name)) }

pub fn clock_difference(hours_ahead: Int) -> Text {
  if hours_ahead == 0 { return "the same as ship time" }
  direction = if hours_ahead > 0 { "ahead of" } else { "behind" }
  "{hours_ahead.abs().with_noun("hour", "hours")} {direction} ship time"
}

expect in_prose(["a"]) == "a" and in_prose(["a", "b", "c"]) == "a, b and c"
expect clock_difference(-2) == "2 hours behind ship time"
