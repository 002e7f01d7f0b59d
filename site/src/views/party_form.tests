import json
import random
import test_tabs { open_tab }
import ../model/notes { Notes }
import ../model/samples { random_trip }
import ../visitor { saved }

with test_tabs

// Names are drawn from those in use, so that one often passes from one row to another.
test "answers and approvals stay with just those who keep their row and their name" (seed: u32) {
  set_time_limit(120s)
  before = random_trip(seed, 2 + seed % 3).party
  var rng = random.new(seed)
  var names = before.map(person => person.name)
  rng.shuffle(edit names)
  rows = before.filter(_ => rng.below(4) > 0)
  staying = rows.filter(_ => rng.below(2) == 0).map(person => person.name)
  names.retain(name => not staying.has(name))
  names.insert(rng.below(names.size + 1), "Zed")

  tab = open_tab("/")
  tab.store(:local, "notes", json.encode(Notes { party: before }))
  tab.click("Change party")
  for i, person in reverse before {
    if not rows.has(person) { tab.click("Remove person {i + 1}") }
  }

  tab.click("Add a person")
  tab.type("Age {rows.size + 1}", "30")
  var expected = rows + [Person { name: "", age: 30 }]
  for i, edit person in expected {
    if staying.has(person.name) {
      person.approved_adults.retain(name => staying.has(name))
    } else {
      person = Person { name: names.remove(0), age: person.age }
      tab.type("Name {i + 1}", person.name)
    }
  }

  tab.click("That's all of us")
  expect saved(tab).party == expected
}
