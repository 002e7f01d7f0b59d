import random
import test_tabs { open_tab }
import ../model/notes { Notes }
import ../model/party { Age, Person }
import ../model/samples { random_trip }
import ../visitor { saved, store_notes }

with test_tabs

// Names are drawn from those in use, so that one often passes from one row to another.
test "answers and approvals stay just with the same row, name and side of 18" (seed: u32) {
  set_time_limit(120s)
  before = random_trip(seed, 2 + seed % 3).ashore
  var rng = random.new(seed)
  rows = before.filter(_ => rng.below(4) > 0)
  var names = (rows + before.filter(person => not rows.has(person))).map(person => person.name)
  names.push("Zed")
  names.swap(rng.below(names.size), rng.below(names.size))
  other_ages: List<Age> = [5, 17, 18, 41]
  ages = rows.map(row => if rng.below(2) == 0 { row.age } else { other_ages[rng.below(4)] })
  var staying = List<Text>()
  for i, row in rows {
    if names[i] == row.name and (ages[i] < 18) == (row.age < 18) { staying.push(row.name) }
  }

  tab = open_tab("/")
  store_notes(tab, Notes { party: before })
  tab.click("Change party")
  tab.click("Add a person")
  for i, person in reverse before {
    if not rows.has(person) { tab.click("Remove person {i + 1}") }
  }

  var expected = rows + [Person { name: "", age: 30 }]
  for i, edit person in expected {
    person.age = ages.get(i) else person.age
    tab.type("Age {i + 1}", "{person.age}")
    if staying.has(person.name) {
      person.approved_adults.retain(name => staying.has(name))
    } else {
      person = Person { name: names[i], age: person.age }
      tab.type("Name {i + 1}", person.name)
    }
  }

  tab.click("That's all of us")
  expect saved(tab).party == expected
}
