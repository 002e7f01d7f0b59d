import random
import test_tabs { BrowserTab, css, open_tab }
import ../model/notes { Notes }
import ../model/party { Person }
import ../model/samples { port_call, random_trip, with_random_ticks }
import ../visitor {
  add_person, bring_ann_and_bob, budget_field, change_aboard, finish_interview, give_hours,
  headline, introduce, offers, outcome, plan_a_split_day, remove_person, reply, same_time, saved,
  start_over, store_notes, wishes_granted,
}

with test_tabs

const split = "Split up, and meet for lunch."
const wishes_question = "What would make the day for each of you?"

fn noted(tab: BrowserTab) -> List<Text> { tab.texts(css(".topic-aboard p")) }

fn message(tab: BrowserTab) -> Text {
  tab.click("Copy for the family chat")
  tab.copied() else ""
}

fn open_with_sample_family() -> BrowserTab {
  tab = open_tab("/")
  plan_a_split_day(tab)
  expect outcome(tab) == "6 of 6 for $656" and noted(tab) == ["Nobody"]
  tab
}

test "Walter stays aboard, and then changes his mind" {
  tab = open_with_sample_family()
  (day, first_message) = (tab.texts(css(".desk, .wish-list")), message(tab))
  change_aboard(tab, ["Walter"])
  expect headline(tab) == split
    and outcome(tab) == "5 of 5 for $567"
    and offers(tab) == ["less $350"]
  expect tab.texts(css(".parts")) == ["tours $421, vans $65 and lunch $81"]
  expect tab.texts(css(".schedule > :first-child")) == ["Staying aboard: Walter"]
  expect message(tab).contains("\n\nStaying aboard: Walter\n\nMeet at the pier")
  expect not tab.texts(css(".members b, .timeline .name, .wish-list b")).has("Walter")
  expect not tab.has_text(css(".board"), "Walter")

  tab.reload()
  expect noted(tab) == ["Walter"] and outcome(tab) == "5 of 5 for $567"
  change_aboard(tab, ["Walter"])
  expect outcome(tab) == "6 of 6 for $656" and noted(tab) == ["Nobody"]
  expect tab.texts(css(".desk, .wish-list")) == day and message(tab) == first_message
  expect not tab.has_text(css(".desk"), "Staying aboard")
  expect not first_message.contains("Staying aboard")
}

test "with Rose and Ivy aboard, the others are asked about a tour that's now open to them" {
  tab = open_with_sample_family()
  change_aboard(tab, ["Ivy", "Rose"])
  expect headline(tab) == "How well can Walter and Dana swim?"
  reply(tab, ["Walter: Strong swimmer", "Dana: Strong swimmer"])
  expect tab.is_visible("Split up")
    and outcome(tab) == "4 of 4 for $475"
    and offers(tab) == ["less $371"]
  expect tab.is_visible("Staying aboard: Rose and Ivy") and noted(tab) == ["Rose and Ivy"]
}

test "with Dana aboard, the children go with their other adults, and she's still approved" {
  tab = open_with_sample_family()
  change_aboard(tab, ["Dana"])
  expect outcome(tab) == "5 of 5 for $685"
  expect Set.of(tab.texts(css(".escort"))) == Set.of(["Theo is with Marcus", "Ivy is with Rose"])
  expect tab.texts(css(".topic-adults p"))
    == ["Theo: With Dana or Marcus", "Ivy: With Rose or Dana"]
}

test "the one who goes ashore has the whole budget, and no missed wish to spend more on" {
  tab = open_tab("/")
  bring_ann_and_bob(tab)
  tab.type(budget_field, "172")
  reply(tab, ["Ann: Snorkeling", "Bob: Beach"])
  expect wishes_granted(tab) == "1 of 2" and tab.count(css(".offer.more")) == 1
  change_aboard(tab, ["Ann"])
  expect headline(tab) == "Here's your day." and outcome(tab) == "1 of 1 for $138"
  expect offers(tab) == ["less $40"]
  expect tab.texts(css(".topic-budget p")) == ["$172 for the whole party"]
}

test "someone who's aboard is only asked for a wish once they're unticked" {
  tab = open_tab("/")
  bring_ann_and_bob(tab)
  change_aboard(tab, ["Bob"])
  expect headline(tab) == wishes_question and tab.texts(css(".who b")) == ["Ann"]
  tab.type(budget_field, "73")
  reply(tab, ["Ann: Beach"])
  expect outcome(tab) == "1 of 1 for $73"
  change_aboard(tab, ["Bob"])
  expect headline(tab) == wishes_question and tab.is_checked("Ann: Beach")
  tab.click("Continue")
  expect tab.texts(css("form .alert")) == ["I still need to hear from Bob."]
}

test "somebody always goes ashore, and a tick lasts as long as its person" {
  tab = open_tab("/")
  bring_ann_and_bob(tab)
  change_aboard(tab, ["Bob"])
  change_aboard(tab, ["Ann"])
  expect tab.texts(css("form .alert")) == ["Someone has to go ashore, or there's no day to plan."]
  expect noted(tab) == ["Bob"]

  for (field, typed, aboard) in [("Age 2", "43", "Bob"), ("Name 2", "Rob", "Nobody")] {
    tab.click("Change party")
    tab.type(field, typed)
    tab.click("That's all of us")
    expect noted(tab) == [aboard]
  }

  change_aboard(tab, ["Rob"])
  remove_person(tab, 1)
  expect tab.texts(css(".who b")) == ["Rob"] and not tab.is_visible("Staying aboard")
  add_person(tab, "Ann", 40)
  expect tab.is_visible("Staying aboard") and noted(tab) == ["Nobody"]
}

test "a child isn't left aboard, or sent ashore, with no adult" {
  set_time_limit(120s)
  (names, refusal): (List<Str>, Str) = each(
    (["Ivy"], "Ivy can't stay aboard without an adult."),
    (["Theo", "Ivy"], "Theo and Ivy can't stay aboard without an adult."),
    (["Rose", "Walter", "Dana", "Marcus", "Ivy"], "Theo can't go ashore without an adult."),
  )
  tab = open_with_sample_family()
  before = saved(tab)
  change_aboard(tab, names)
  expect tab.texts(css("form .alert")) == [refusal] and saved(tab) == before
  tab.click("Dana: Staying aboard")
  expect tab.count(css("form .alert")) == 0
}

test "the ticks outlast other answers, and go when the party starts over" {
  tab = open_tab("/")
  bring_ann_and_bob(tab)
  change_aboard(tab, ["Bob"])
  tab.click("Change ship's hours")
  give_hours(tab, all_aboard: "16:00")
  tab.click("Skip Rum distillery")
  visitor.change_budget(tab, "300")
  add_person(tab, "Cy", 30)
  expect noted(tab) == ["Bob"] and tab.texts(css(".who b")) == ["Ann", "Cy"]

  start_over(tab)
  bring_ann_and_bob(tab)
  expect noted(tab) == ["Nobody"]
}

test "two tabs can't keep everyone aboard between them" {
  tab = open_tab("/")
  bring_ann_and_bob(tab)
  other = open_tab("/")
  other.click("Change staying aboard")
  other.click("Ann: Staying aboard")
  change_aboard(tab, ["Bob"])
  expect headline(other) == wishes_question and noted(other) == ["Bob"]
  change_aboard(other, ["Ann"])
  expect other.count(css("form .alert")) == 1 and noted(tab) == ["Bob"]
}

const escorts_question = "Who may look after Theo and Ivy?"

test "a child whose adults are all aboard needs another ashore, and keeps the first ones" {
  tab = open_with_sample_family()
  change_aboard(tab, ["Dana", "Marcus"])
  expect headline(tab) == escorts_question and not tab.is_visible("Print")
  expect tab.texts(css(".pill"))[..4] == ["Rose", "Walter", "Dana (aboard)", "Marcus (aboard)"]
  tab.click("Continue")
  expect tab.texts(css("form .alert")) == ["Pick at least one adult who's going ashore for Theo."]
  reply(tab, ["Theo: Walter"])
  _ = finish_interview(tab)
  expect tab.texts(css(".escort")).has("Theo is with Walter")
  expect tab.texts(css(".topic-adults p"))
    == ["Theo: With Walter or Dana or Marcus", "Ivy: With Rose or Dana"]
}

test "unticking the adults takes back the question about another" {
  set_time_limit(120s)
  tab = open_with_sample_family()
  before = tab.screen()
  names: List<Str> = each(["Dana", "Marcus"], ["Walter", "Ivy"])
  change_aboard(tab, names)
  expect headline(tab) == escorts_question
  change_aboard(tab, names)
  expect tab.screen() == before
}

test "there's no day while a child is aboard without an approved adult" {
  set_time_limit(120s)
  tab = open_with_sample_family()
  change_aboard(tab, ["Rose", "Walter", "Ivy"])
  _ = finish_interview(tab)
  expect tab.is_visible("Print")
  match each("untick Rose", "remove Rose", "take back her approval") {
    "untick Rose" => change_aboard(tab, ["Rose"])
    "remove Rose" => remove_person(tab, 1)
    else => {
      tab.click("Change approved adults")
      tab.click("Ivy: Rose")
    }
  }

  expect headline(tab) == escorts_question and not tab.is_visible("Print")
  tab.click("Continue")
  expect tab.texts(css("form .alert")) == ["Pick at least one adult who's staying aboard for Ivy."]
  reply(tab, ["Ivy: Walter"])
  _ = finish_interview(tab)
  expect tab.is_visible("Print") and saved(tab).staying_aboard.has("Ivy")
}

test "going over the answers leaves out someone who's aboard, and keeps theirs" {
  tab = open_with_sample_family()
  walter = saved(tab).party[1]
  change_aboard(tab, ["Walter"])
  for topic in ["wishes", "walking", "separating"] {
    tab.click("Change {topic}")
    expect tab.texts(css(".who b")).has("Dana") and not tab.texts(css(".who b")).has("Walter")
    reply(tab, if topic == "separating" { ["All of us"] } else { [] })
  }

  expect saved(tab).party[1] == walter
  change_aboard(tab, ["Dana"])
  tab.click("Change walking")
  expect headline(tab) == "There's no walking to go over." and not tab.is_visible("Continue")
}

fn notice(tab: BrowserTab) -> List<Text> { tab.texts(css(".desk > .sent-ashore:first-child")) }

test "Celeste says that Ivy is going ashore once Rose is removed, until the notes next change" {
  tab = open_with_sample_family()
  change_aboard(tab, ["Ivy", "Rose"])
  reply(tab, ["Walter: Strong swimmer", "Dana: Strong swimmer"])
  remove_person(tab, 1)
  expect outcome(tab) == "5 of 5 for $647"
  expect notice(tab)
    == ["Ivy is no longer staying aboard, because no adult would be left on the ship."]
  visitor.change_budget(tab, "700")
  expect notice(tab) == []
}

test "when a child's only adult ashore is removed, she says who's sent ashore, and then asks" {
  tab = open_tab("/")
  introduce(tab, [("Ann", 40), ("Bob", 42), ("Ivy", 8)])
  reply(tab, ["Ivy: Ann"])
  give_hours(tab, island: same_time)
  change_aboard(tab, ["Bob"])
  remove_person(tab, 1)
  expect notice(tab)
    == ["Bob is no longer staying aboard, because children can't go ashore without an adult."]
  expect headline(tab) == "Who may look after Ivy?"
}

test "she says nothing when the only one aboard is removed" {
  tab = open_with_sample_family()
  change_aboard(tab, ["Walter"])
  remove_person(tab, 2)
  expect outcome(tab) == "5 of 5 for $567" and notice(tab) == []
}

test "the notice stays while the notes are the same, and goes with any change, from any tab" {
  tab = open_tab("/")
  bring_ann_and_bob(tab)
  add_person(tab, "Cy", 30)
  change_aboard(tab, ["Bob", "Cy"])
  remove_person(tab, 1)
  said: List<Text> = [
    "Bob and Cy are no longer staying aboard, because nobody would be left to go ashore.",
  ]
  tab.click("Change ship's hours")
  expect notice(tab) == said
  tab.click("Continue")
  expect notice(tab) == said

  changer = if each(false, true) { open_tab("/") } else { tab }
  if each(false, true) {
    start_over(changer)
  } else {
    changer.click("Skip Rum distillery")
    changer.click("Restore Rum distillery")
  }

  expect notice(tab) == []
}

test "any change to the party names just those whom it sends ashore, and says why" (seed: u32) {
  set_time_limit(120s)
  var rng = random.new(seed)
  people = random_trip(seed, 2 + seed % 3).ashore.map(person => Person { ..person, wish: none })
  var told = Notes { party: people, call: port_call("08:00", "17:00") }
  for attempt in 0..5 {
    if told.staying_aboard.is_empty() { told = with_random_ticks(told, seed +% u32(attempt)) }
  }

  tab = open_tab("/")
  store_notes(tab, told)
  tab.click("Change party")
  row = rng.below(people.size)
  match rng.below(4) {
    0 => tab.type("Name {row + 1}", "Zed")
    1 => tab.type("Age {row + 1}", if people[row].age < 18 { "18" } else { "17" })
    else => tab.click("Remove person {row + 1}")
  }

  tab.click("That's all of us")
  after = saved(tab)
  were_aboard = told.staying_aboard.filter(name => name != people[row].name)
  sent = were_aboard.filter(name => not after.staying_aboard.has(name))
  expect notice(tab).size == min(sent.size, 1)
  (subject, some(rest)) = (notice(tab).first() else return).cut_text(" no longer staying aboard, ")
    else panic("she doesn't say what has happened")
  expect people.map(person => person.name).filter(name => subject.contains(name)) == sent
  expect subject.ends_with(if sent.size == 1 { " is" } else { " are" })

  others = after.party.filter(person => not were_aboard.has(person.name))
  expect rest
    == if others.is_empty() {
      "because nobody would be left to go ashore."
    } else if others.all(person => person.age < 18) {
      "because children can't go ashore without an adult."
    } else {
      "because no adult would be left on the ship."
    }
}
