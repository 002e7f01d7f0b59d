import ./plan { Trip }
import ./samples { port_call }

const ann = Person { name: "Ann", age: 40 }
const ivy = Person { name: "Ivy", age: 8 }

fn wishes() -> Step {
  :ask_wishes(Trip { ashore: [ann, ivy], call: port_call("08:00", "17:00") })
}

fn keys(unsent: Unsent, due: [Step]) -> List<FormKey> { unsent.forms(due).map(form => form.key()) }

// Opens the party's form, and sends it with this age for Ivy, who was 8.
fn send_party(edit unsent: Unsent, age: party.Age, asked: Step) {
  unsent.open_revision(:guests)
  guests =
    [ann, Person { ..ivy, age }].map(it => Guest { name: it.name, age: it.age, is_known: true })
  unsent.follow_party([ann, ivy], guests, asked)
}

test "a revision shows first, and the steps that are due wait behind it, once each" {
  var unsent = Unsent()
  expect keys(unsent, [:ask_approved_adults, :ask_approved_adults]) == [:step(Topic.adults)]
  unsent.open_revision(:adults)
  unsent.note_entry()
  expect keys(unsent, [:ask_approved_adults, :ask_hours])
    == [:revision(:adults), :step(Topic.adults), :step(Topic.hours)]
}

test "a half-made revision waits behind the party's form, and comes back for a corrected age" {
  var unsent = Unsent()
  unsent.open_revision(:budget)
  unsent.note_entry()
  unsent.open_revision(:guests)
  unsent.note_entry()
  expect keys(unsent, [:no_time]) == [:revision(:guests), :step(none), :revision(:budget)]
  age: party.Age = each(8, 9)
  send_party(edit unsent, age, :no_time)
  expect if age == 8 { unsent.is_empty() } else { unsent.revising == Topic.budget }
}

test "any other revision takes its place" {
  var unsent = Unsent()
  unsent.open_revision(:budget)
  unsent.note_entry()
  unsent.open_revision(:hours)
  expect keys(unsent, [:no_time]) == [:revision(:hours), :step(none)]
}

test "a corrected age holds a question with picks until the interview ends" {
  var unsent = Unsent()
  send_party(edit unsent, 9, wishes())
  unsent.follow_interview(:ask_approved_adults)
  expect keys(unsent, [:ask_approved_adults]) == [:step(Topic.adults), :step(Topic.wishes)]
  expect keys(unsent, [wishes()]) == [:step(Topic.wishes)]
  unsent.follow_interview(:no_time)
  expect unsent.is_empty()
}

test "someone keeps their identity through a new age, unless it makes a new person" {
  var unsent = Unsent()
  before = unsent.identity(ivy)
  send_party(edit unsent, 9, :ask_hours)
  expect unsent.identity(Person { ..ivy, age: 9 }) == before
  expect unsent.identity(Person { ..ivy, age: 18 }) != before
  send_party(edit unsent, 18, :ask_hours)
  expect unsent.identity(ivy) != before
}
