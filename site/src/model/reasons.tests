import ./exhaustive
import ./rules
import ./samples { best_plan, port_call, random_budget, random_family }

fn excuse(person: Person, all_aboard: Str, skipped: List<Tour> = []) -> Text? {
  trip = Trip { ashore: [person], call: port_call("08:00", all_aboard), skipped }
  day = try rules.approve(trip, try best_plan(trip, 1))
  var shown = Suggestion { day }
  if each(false, true) {
    // Even a dearer day that granted the wish wouldn't come first.
    people: List<Person> = [Person { ..person, swimming: :strong }]
    easy = Trip { ashore: people, call: port_call("08:00", "17:00") }
    shown.dearer.push(try rules.approve(easy, try best_plan(easy, 1)))
  }

  why_not_granted(shown, person)
}

test "a wish that isn't granted gets the reason that applies, ahead of the budget" {
  ana = Person { name: "Ana", age: 40, wish: :snorkeling, swimming: :fair }
  expect excuse(Person { ..ana, swimming: :low }, "17:00")
    == "Every tour of this kind has a limit that Ana doesn't meet."
  expect excuse(ana, "11:00") == "No tour that would suit fits the ship's hours."
  expect excuse(ana, "17:00", [:cove]) == "You skipped what would have suited."
}

test "the budget is blamed for no lunch just when money would add it at no loss" (seed: u32) {
  set_time_limit(120s)
  trip = Trip { ..random_family(seed, 1 + seed % 6), budget: random_budget(seed) }
  day = rules.approve(trip, best_plan(trip, 1) else return) else panic("a rule is broken")
  is_on_sale = exhaustive.least_dollars(trip, 1)
    .any((other, _) => { other.has_lunch and other.wishes >= day.wishes_granted() })

  expect cannot_afford_lunch(day) == (day.plan.legs.size == 1 and is_on_sale)
}
