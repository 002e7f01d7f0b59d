import test_tabs { BrowserTab, css, open_tab }
import ../model/notes { Notes }
import ../model/party { Person, Wish }
import ../model/samples { random_budget, random_trip, with_random_ticks }
import ../visitor {
  add_person, change_age, finish_interview, give_hours, headline, introduce, plan_a_split_day,
  reply, same_time, start_over, store_notes, wishes_granted,
}

with test_tabs

test "the notes hold just what was asked, and outlast a reload" {
  tab = open_tab("/")
  plan_a_split_day(tab)
  tab.reload()
  expect headline(tab) == "Split up, and meet for lunch."
  expect tab.texts(css(".topic p")) == [
    "Rose (76), Walter (78), Dana (44), Marcus (46), Theo (14) and Ivy (5)",
    "Theo: With Dana or Marcus",
    "Ivy: With Rose or Dana",
    "8:00 am to 5:00 pm, ship time",
    "Island time is 1 hour ahead of ship time",
    "At the pier 60 minutes early",
    "Nobody",
    "Rose and Ivy: Animals",
    "Walter: History",
    "Dana: Beach",
    "Marcus and Theo: Snorkeling",
    "No limit",
    "Marcus and Theo: Strong swimmer",
    "Walter: Little or no walking",
    "Dana: Steep trails",
    "Rose, Dana, Marcus, Theo and Ivy: Happy to split off",
    "Walter: Would rather not",
  ]
}

test "a corrected answer changes the day at once" {
  tab = open_tab("/")
  plan_a_split_day(tab)
  tab.click("Change swimming")
  expect tab.is_checked("Marcus: Strong swimmer")
  reply(tab, ["Theo: Swims with a vest"])
  expect tab.texts(css(".outing.wish-snorkeling h3")) == ["Turtle Cove snorkel"]
  tab.click("Change separating")
  reply(tab, ["None of us"])
  expect headline(tab) == "You can all go together."
  expect tab.has_text(css(".speech"), "without separating those who'd rather not")
  expect tab.texts(css(".missed b")) == ["Walter", "Marcus", "Theo"]
}

test "new hours bring the party back sooner, and are there when the form is reopened" {
  tab = open_tab("/")
  plan_a_split_day(tab)
  tab.click("Change ship's hours")
  tab.type("Ashore from (ship time)", "07:30")
  tab.type("All aboard (ship time)", "15:00")
  tab.type("Be at the pier", "120 minutes early")
  tab.click("Continue")

  // An early lunch leaves time for Old Town until 1:45 on the island, 10 minutes from the pier.
  expect tab.texts(css(".outing h3")).last() == "Old Town at leisure"
  expect tab.texts(css(".figures dd"))[1] == "2 h 5 min"
  tab.click("Change ship's hours")
  expect tab.value("Ashore from (ship time)") == "07:30"
  expect tab.texts(css(".deadline figcaption")) == ["1:00 pm ship time", "2:00 pm island time"]
}

test "a change that's abandoned leaves no trace" {
  tab = open_tab("/")
  plan_a_split_day(tab)
  before = tab.screen()
  tab.click("Change approved adults")
  tab.click("Ivy: Rose")
  tab.click("Change party")
  tab.click("Remove person 1")
  tab.click("Leave it as it was")
  expect tab.screen() == before
}

test "if a child's approved adults leave the party, the desk asks again" {
  tab = open_tab("/")
  plan_a_split_day(tab)
  tab.click("Change party")
  tab.click("Remove person 3")
  tab.click("Remove person 1")
  tab.click("That's all of us")
  expect headline(tab) == "Who may look after Theo and Ivy?"
  expect tab.is_checked("Theo: Marcus") and not tab.is_checked("Ivy: Marcus")
}

test "a son who joins under his father's name is asked about swimming for himself" {
  tab = open_tab("/")
  introduce(tab, [("Sam", 40)])
  give_hours(tab)
  reply(tab, ["Sam: Snorkeling"])
  reply(tab, ["Sam: Strong swimmer"])
  tab.click("Change party")
  tab.click("Add a person")
  introduce(tab, [("Sam Sr", 40), ("Sam", 10)])
  expect tab.texts(css(".topic-swimming p")) == []
  reply(tab, ["Sam: Sam Sr"])
  reply(tab, ["Sam Sr: Snorkeling", "Sam: Snorkeling"])
  expect headline(tab) == "How well can Sam Sr and Sam swim?"
}

test "a grown-up whose age is changed to a child's is asked everything again" {
  tab = open_tab("/")
  introduce(tab, [("Sam", 40), ("Ann", 40)])
  give_hours(tab, island: same_time)
  reply(tab, ["Sam: Snorkeling", "Ann: Snorkeling"])
  _ = finish_interview(tab)
  change_age(tab, 1, 41)
  expect headline(tab) == "You can all go together."

  change_age(tab, 1, 10)
  expect headline(tab) == "Who may look after Sam?"
  reply(tab, ["Sam: Ann"])
  expect headline(tab) == "What would make the day for each of you?"
  expect tab.is_checked("Ann: Snorkeling") and not tab.is_checked("Sam: Snorkeling")
  reply(tab, ["Sam: Snorkeling"])
  expect headline(tab) == "How well can Sam swim?"
  expect tab.texts(css(".topic-swimming p")) == ["Ann: Strong swimmer"]
}

test "the party's form says what's asked again, but only when a party is being changed" {
  warning =
    "A new name, or an age changed between under 18 and 18 or over, means being asked again."
  tab = open_tab("/")
  expect not tab.is_visible(warning)
  introduce(tab, [("Sam", 40)])
  tab.click("Change party")
  expect tab.is_visible(warning)
}

fn plan_for_dana_and_ivy(tab: BrowserTab) {
  introduce(tab, [("Dana", 44), ("Ivy", 5)])
  reply(tab, ["Ivy: Dana"])
  give_hours(tab)
  reply(tab, ["Dana: Snorkeling", "Ivy: Beach"])
  expect headline(tab) == "You can all go together."
}

test "an adult who joins is offered as an escort, even after a reload" {
  tab = open_tab("/")
  plan_for_dana_and_ivy(tab)
  add_person(tab, "Rose", 76)
  if each(false, true) { tab.reload() }
  expect headline(tab) == "Who may look after Ivy?"
  expect tab.is_checked("Ivy: Dana") and not tab.is_checked("Ivy: Rose")
  reply(tab, ["Ivy: Rose"])
  reply(tab, ["Rose: Beach"])
  _ = finish_interview(tab)
  expect headline(tab) == "Split up, and meet for lunch." and wishes_granted(tab) == "3 of 3"
}

test "the question about an adult who joins can be sent unchanged, and doesn't come back" {
  tab = open_tab("/")
  plan_for_dana_and_ivy(tab)
  add_person(tab, "Rose", 76)
  expect headline(tab) == "Who may look after Ivy?"
  reply(tab, [])
  reply(tab, ["Rose: Beach"])
  if each(false, true) { tab.reload() }
  expect headline(tab) == "You can all go together." and wishes_granted(tab) == "2 of 3"
  expect tab.texts(css(".topic-adults p")) == ["Ivy: With Dana"]
}

test "an adult who joins a party with no child is only asked for a wish" {
  tab = open_tab("/")
  introduce(tab, [("Dana", 44)])
  give_hours(tab)
  reply(tab, ["Dana: Beach"])
  add_person(tab, "Rose", 76)
  expect headline(tab) == "What would make the day for each of you?"
}

test "notes that an earlier version saved after an adult joined open with no extra question" {
  tab = open_tab("/")
  tab.store(
    :local,
    "notes",
    """
      \{"party":[\{"name":"Dana","age":44,"approved_adults":[],"wish":"snorkeling"},
      \{"name":"Ivy","age":5,"approved_adults":["Dana"],"wish":"beach"},
      \{"name":"Rose","age":76,"approved_adults":[],"wish":"beach"}],
      "call":\{"ashore":\{"ship_minutes":480},"aboard":\{"ship_minutes":1020},
      "hours_ahead":1,"margin":60},"skipped":[]}
      """,
  )
  tab.reload()
  expect headline(tab) == "You can all go together." and wishes_granted(tab) == "2 of 3"
  expect tab.texts(css(".topic-budget p")) == ["No limit"]
  expect tab.texts(css(".topic-aboard p")) == ["Nobody"]
}

test "starting over asks first, and closes a form that's open in another tab" {
  tab = open_tab("/")
  plan_a_split_day(tab)
  other = open_tab("/")
  other.click("Change party")
  tab.click("Start over")
  tab.click("Cancel")
  expect other.value("Name 1") == "Rose"
  start_over(tab)
  expect tab.value("Name 1") == "" and other.value("Name 1") == ""
}

test "two tabs that each change an answer both keep it" {
  tab = open_tab("/")
  plan_a_split_day(tab)
  other = open_tab("/")
  tab.click("Change swimming")
  other.click("Change swimming")
  reply(tab, ["Theo: Swims with a vest"])
  other.click("Change swimming")
  reply(other, ["Marcus: Swims with a vest"])
  expect tab.texts(css(".topic-swimming p")) == ["Marcus and Theo: Swims with a vest"]
}

test "saved notes that make no sense are set aside" {
  tab = open_tab("/")
  tab.store(:local, "notes", `{"party":[{"name":"Ana","age":40}]}`)
  expect tab.texts(css(".topic p")) == ["Ana (40)"]
  tab.store(:local, "notes", `{"party":[{"name":"Ana","age":40},{"name":"Ana","age":4}]}`)
  tab.reload()
  expect tab.value("Name 1") == ""
}

test "every form opens on all that's noted, and sending it untouched changes nothing" (seed: u32) {
  set_time_limit(120s)
  trip = random_trip(seed, 1 + seed % 3)
  names = trip.ashore.map(person => person.name)
  people = trip.ashore.map(person => Person {
    ..person,
    approved_adults: names.filter(name => person.approved_adults.has(name)),
  })

  budget = if seed % 5 == 0 { none } else { some(random_budget(seed)) }
  var told = Notes { party: people, call: trip.call, skipped: trip.skipped, budget }
  topic = Topic.all[seed / 3 % Topic.all.size]
  if topic == :aboard and people.size == 1 { return }
  if topic == :aboard { told = with_random_ticks(told, seed) }
  if topic == :adults and people.all(person => person.age >= 18) { return }
  if topic == :wishes and trip.wishes_made() == 0 { return }

  tab = open_tab("/")
  store_notes(tab, told)
  tab.click("Change {topic.label.lower_ascii()}")
  if topic == :wishes {
    expect people.all(
      person => person.wish == Wish.anything or tab.texts(css(".who b")).has(person.name)
    )
  }

  tab.click(if topic == :guests { "That's all of us" } else { "Continue" })
  expect not tab.is_visible("Leave it as it was") and visitor.saved(tab) == told
}
