import json
import random
import test_tabs { open_tab }
import ../model/notes { Notes }
import ../model/samples { random_trip }
import ../visitor { saved }

with test_tabs

// Names are drawn from those in use, so that one often passes from one row to another.
test "answers and approvals stay with just those who keep their row and their name" (seed: u32) {
  set_time_limit(120s)
  before = random_trip(seed, 2 + seed % 3).party
  var rng = random.new(seed)
  rows = before.filter(_ => rng.below(4) > 0)
  var names = (rows + before.filter(person => not rows.has(person))).map(person => person.name)
  names.push("Zed")
  names.swap(rng.below(names.size), rng.below(names.size))
  staying = names.filter(name => names.find(name) == rows.find_where(row => row.name == name))

  tab = open_tab("/")
  tab.store(:local, "notes", json.encode(Notes { party: before }))
  tab.click("Change party")
  tab.click("Add a person")
  for i, person in reverse before {
    if not rows.has(person) { tab.click("Remove person {i + 1}") }
  }

  tab.type("Age {rows.size + 1}", "30")
  var expected = rows + [Person { name: "", age: 30 }]
  for i, edit person in expected {
    if staying.has(person.name) {
      person.approved_adults.retain(name => staying.has(name))
    } else {
      person = Person { name: names[i], age: person.age }
      tab.type("Name {i + 1}", person.name)
    }
  }

  tab.click("That's all of us")
  expect saved(tab).party == expected
}
