// Ages are corrected while a form is half answered.
import random
import test_tabs { BrowserTab, css, open_tab }
import ../model/notes { Notes }
import ../model/party { Person }
import ../model/recap { Topic }
import ../model/samples { port_call, random_family }
import ../visitor {
  add_person, bring_ann_and_bob, change_age, finish_interview, give_hours, headline, introduce,
  reply, same_time, store_notes,
}

with test_tabs

fn open_with_dana_rose_and_ivy() -> BrowserTab {
  tab = open_tab("/")
  introduce(tab, [("Dana", 44), ("Rose", 76), ("Ivy", 5)])
  reply(tab, ["Ivy: Dana", "Ivy: Rose"])
  give_hours(tab)
  reply(tab, ["Dana: Snorkeling", "Rose: Beach", "Ivy: Beach"])
  _ = finish_interview(tab)
  expect tab.texts(css(".escort")).has("Ivy is with Rose")
  tab
}

fn ticked_for_ivy(tab: BrowserTab) -> List<Text> {
  tab.texts(css(".pill")).filter(adult => tab.is_checked("Ivy: {adult}"))
}

test "correcting an age doesn't bring back an approval, whichever tab it's done in" {
  tab = open_with_dana_rose_and_ivy()
  add_person(tab, "Gus", 50)
  for box in ["Ivy: Rose", "Ivy: Gus"] { tab.click(box) }
  corrector = if each(false, true) { open_tab("/") } else { tab }
  for (row, age) in [(2, 77), (3, 6)] {
    change_age(corrector, row, age)
    expect ticked_for_ivy(tab) == ["Dana", "Gus"]
  }

  tab.click("Continue")
  expect tab.texts(css(".topic-adults p")) == ["Ivy: With Dana or Gus"]
}

test "nor does it when the approval was being taken away in the notes" {
  tab = open_with_dana_rose_and_ivy()
  tab.click("Change approved adults")
  tab.click("Ivy: Rose")
  change_age(tab, 2, 77)
  expect tab.texts(css("h2:focus")) == ["Who may look after Ivy?"]
  expect ticked_for_ivy(tab) == ["Dana"]
  tab.click("Continue")
  expect tab.texts(css(".topic-adults p")) == ["Ivy: With Dana"]
}

test "a wish that wasn't sent outlasts a new age, but not a new name" {
  tab = open_tab("/")
  bring_ann_and_bob(tab)
  for wish in ["Ann: Beach", "Bob: History"] { tab.click(wish) }
  change_age(tab, 2, 43)
  expect tab.is_checked("Ann: Beach") and tab.is_checked("Bob: History")

  tab.click("Change party")
  tab.type("Name 2", "Rob")
  tab.click("That's all of us")
  tab.click("Continue")
  expect tab.is_checked("Ann: Beach")
  expect tab.texts(css("form .alert")) == ["I still need to hear from Rob."]
}

test "picks about swimming are kept when a new age changes the tour that they're asked for" {
  tab = open_tab("/")
  introduce(tab, [("Ann", 40), ("Leo", 10)])
  reply(tab, ["Leo: Ann"])
  give_hours(tab)
  reply(tab, ["Ann: Snorkeling", "Leo: Snorkeling"])
  expect tab.texts(css(".speech b")) == ["Outer reef snorkel"]
  tab.click("Ann: Swims with a vest")
  change_age(tab, 2, 9)
  expect tab.texts(css(".speech b")) == ["Turtle Cove snorkel"]
  expect tab.is_checked("Ann: Swims with a vest")
}

test "picks are kept when a new age brings up another question first" {
  tab = open_tab("/")
  introduce(tab, [("Ann", 40), ("Bob", 42), ("Pip", 2)])
  reply(tab, ["Pip: Bob"])
  give_hours(tab)
  reply(tab, ["Ann: Snorkeling", "Bob: Beach"])
  tab.click("Bob: Would rather not")
  change_age(tab, 3, 3)
  expect tab.texts(css("h2:focus")) == ["What would make the day for each of you?"]
  reply(tab, ["Pip: Beach"])
  expect tab.texts(css("h2:focus")) == ["Who would be willing to separate?"]
  expect tab.is_checked("Bob: Would rather not")
}

test "a change to the notes waits for a corrected age, but not for its new people" {
  tab = open_with_dana_rose_and_ivy()
  tab.click("Change staying aboard")
  for name in ["Rose", "Ivy"] { tab.click("{name}: Staying aboard") }
  change_age(tab, 3, 18)
  expect tab.is_checked("Rose: Staying aboard") and not tab.is_checked("Ivy: Staying aboard")
}

test "what a shortcut picked in the notes waits too" {
  tab = open_with_dana_rose_and_ivy()
  tab.click("Change separating")
  tab.click("None of us")
  change_age(tab, 2, 77)
  reply(tab, [])
  expect tab.texts(css(".topic-separating p")) == ["Dana, Rose and Ivy: Would rather not"]
}

test "a change to the notes is dropped if it's untouched or moot, or no age is corrected" {
  tab = open_with_dana_rose_and_ivy()
  (is_touched, row, age) = each((false, 2, 77), (true, 3, 18), (true, 2, 76))
  tab.click("Change approved adults")
  if is_touched { tab.click("Ivy: Rose") }
  change_age(tab, row, age)
  expect not tab.is_visible("Leave it as it was")
}

// The labels of the choices that are showing, with a list for each person.
fn rows_of_choices(tab: BrowserTab) -> List<List<Text>> {
  pills = tab.texts(css(".who b")).map(name => {
    tab.texts(css(".person-row[aria-label='{name}'] .pill")).map(choice => "{name}: {choice}")
  })

  pills + tab.texts(css(".ticks b")).map(name => List.filled(1, "{name}: Staying aboard"))
}

// Leaves a generated party at any of the questions, or in any form of the notes that has picks.
fn open_at_some_form(seed: u32, edit rng: random.Rng) -> BrowserTab {
  topics: List<Topic> = [:adults, :aboard, :wishes, :swimming, :walking, :separating]
  (topic, is_a_change) = (topics[rng.below(topics.size)], rng.below(3) == 0)
  people = random_family(seed, 2 + seed % 3).ashore.map(person => {
    if is_a_change { return person }
    wish = if topic == :wishes { none } else { person.wish }
    Person { ..person, wish, swimming: none, walking: none, will_separate: none }
  })

  must_review_adults = topic == :adults and not is_a_change
  told = Notes { party: people, call: port_call("08:00", "18:00"), must_review_adults }
  tab = open_tab("/")
  store_notes(tab, told)
  change = "Change {topic.label.lower_ascii()}"
  if is_a_change and tab.is_visible(change) { tab.click(change) }
  tab
}

test "after any correction of an age, each unsent pick is as it was left" (seed: u32) {
  set_time_limit(120s)
  var rng = random.new(seed), unsent = Map<Text, Bool>()
  tab = open_at_some_form(seed, edit rng)
  for choices in rows_of_choices(tab) {
    choice = choices[rng.below(choices.size)]
    was_checked = tab.is_checked(choice)
    tab.click(choice)
    if tab.is_checked(choice) != was_checked { unsent[choice] = not was_checked }
  }

  if unsent.is_empty() { return }
  is_a_change = tab.is_visible("Leave it as it was")
  people = visitor.saved(tab).party
  row = rng.below(people.size)
  ages = [2, 3, 5, 6, 9, 10, 17, 18, 70, 71].filter(age => {
    age != people[row].age and (age < 18) == (people[row].age < 18)
  })

  change_age(tab, row + 1, ages[rng.below(ages.size)])
  expect tab.is_visible("Leave it as it was") == is_a_change

  // Other questions may come first, or a pick may be asked for by itself later.
  for _ in 0..if is_a_change { 1 } else { 6 } {
    if not tab.is_visible("Continue") { break }
    for choices in rows_of_choices(tab) {
      kept = choices.filter(choice => unsent.has(choice))
      for choice in kept { expect unsent.swap_remove(choice) == tab.is_checked(choice) }
      if not choices.any(choice => tab.is_checked(choice)) {
        tab.click(choices[rng.below(choices.size)])
      }
    }

    if unsent.is_empty() { break }
    tab.click("Continue")
  }
}
