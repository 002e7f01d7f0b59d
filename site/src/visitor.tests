// Steps that the page's tests share.
import json
import test_tabs { BrowserTab, css, role }
import ./model/notes { Notes }
import ./model/party { Person, Wish }
import ./model/samples { port_call }

pub fn headline(tab: BrowserTab) -> Text { tab.texts(css("#agent")).join("") }

pub fn saved(tab: BrowserTab) -> Notes {
  json.try_decode<Notes>(tab.stored(:local, "notes") else "") else panic("no notes were saved")
}

// The page hears this as it would another tab's save.
pub fn store_notes(tab: BrowserTab, told: Notes) { tab.store(:local, "notes", json.encode(told)) }

pub fn start_over(tab: BrowserTab) {
  tab.click("Start over")
  tab.click("Forget it all")
}

pub fn introduce(tab: BrowserTab, people: [(Str, Int)]) {
  for i, (name, age) in people {
    if i >= 3 { tab.click("Add a person") }
    tab.type("Name {i + 1}", name)
    tab.type("Age {i + 1}", "{age}")
  }

  tab.click("That's all of us")
}

pub fn add_person(tab: BrowserTab, name: Str, age: Int) {
  tab.click("Change party")
  tab.click("Add a person")
  row = tab.count(css(".entry"))
  tab.type("Name {row}", name)
  tab.type("Age {row}", "{age}")
  tab.click("That's all of us")
}

pub fn remove_person(tab: BrowserTab, row: Int) {
  tab.click("Change party")
  tab.click("Remove person {row}")
  tab.click("That's all of us")
}

pub fn change_age(tab: BrowserTab, row: Int, age: Int) {
  tab.click("Change party")
  tab.type("Age {row}", "{age}")
  tab.click("That's all of us")
}

// Picks answers such as "Ana: Beach", and sends the form.
pub fn reply(tab: BrowserTab, answers: [Str]) {
  for answer in answers { tab.click(answer) }
  tab.click("Continue")
}

pub const same_time = "the same as ship time"

// The margin is an hour.
pub fn give_hours(
  tab: BrowserTab,
  ashore_from: Str = "08:00",
  all_aboard: Str = "17:00",
  island: Str = "1 hour ahead of ship time",
) {
  tab.type("Ashore from (ship time)", ashore_from)
  tab.type("All aboard (ship time)", all_aboard)
  tab.type("Island time is", island)
  tab.click("Continue")
}

// Answers whatever is asked about swimming, walking and separating, and returns those questions.
// Everyone is able and willing, apart from exceptions such as "Ana: Doesn't swim".
pub fn finish_interview(tab: BrowserTab, exceptions: [Str] = []) -> List<Text> {
  var asked = List<Text>()
  while tab.is_visible("Continue") {
    asked.push(headline(tab))
    for name in tab.texts(css(".who b")) {
      for answer in ["Strong swimmer", "Steep trails", "Happy to split off"] {
        if tab.is_visible(role(:radio, "{name}: {answer}")) { tab.click("{name}: {answer}") }
      }
    }

    reply(tab, exceptions.filter(answer => tab.is_visible(role(:radio, answer))))
    expect headline(tab) != asked[asked.size - 1]
  }

  asked
}

// Such as "1 of 2".
pub fn wishes_granted(tab: BrowserTab) -> Text { tab.texts(css(".figures dd"))[0] }

pub fn total(tab: BrowserTab) -> Text { tab.texts(css(".figures dd:has(+ .parts)")).join("") }

// Such as "2 of 2 for $111".
pub fn outcome(tab: BrowserTab) -> Text { "{wishes_granted(tab)} for {total(tab)}" }

// Such as ["less $487", "more $700"].
pub fn offers(tab: BrowserTab) -> List<Text> {
  (headings, buttons) = (tab.texts(css(".offer b")), tab.texts(css(".offer button")))
  expect headings.size == buttons.size
  List.filled_by(buttons.size, i => {
    kind = headings[i].strip_prefix("Spend ")?.strip_suffix(".") else panic("not an offer")
    "{kind} {buttons[i].strip_prefix("Make the budget ") else panic("not an offer")}"
  })
}

pub fn tours(tab: BrowserTab) -> List<Text> { tab.texts(css(".outing h3")) }

pub const budget_field = "Budget in dollars"

pub fn change_budget(tab: BrowserTab, typed: Str) {
  tab.click("Change budget")
  tab.type(budget_field, typed)
  tab.click("Continue")
}

// Clicks these people's tick boxes, which ticks or unticks them, and sends the form.
pub fn change_aboard(tab: BrowserTab, names: [Str]) {
  tab.click("Change staying aboard")
  for name in names { tab.click("{name}: Staying aboard") }
  tab.click("Continue")
}

// Takes Ann (40) and Bob (42) as far as their wishes.
pub fn bring_ann_and_bob(
  tab: BrowserTab,
  ashore_from: Str = "08:00",
  all_aboard: Str = "17:00",
  island: Str = same_time,
) {
  // The notes have these two lines only once the hours are known.
  lines = css(".topic-aboard p, .topic-budget p")
  introduce(tab, [("Ann", 40), ("Bob", 42)])
  expect tab.texts(lines) == []
  give_hours(tab, ashore_from: ashore_from, all_aboard: all_aboard, island: island)
  expect tab.texts(lines) == ["Nobody", "No limit"]
}

// Sends wishes such as "Ann: Beach", finishes the interview, and returns the questions that came
// up.
pub fn make_wishes(tab: BrowserTab, wishes: [Str], budget: Str = "") -> List<Text> {
  tab.type(budget_field, budget)
  reply(tab, wishes)
  finish_interview(tab)
}

pub fn bring_sample_family(tab: BrowserTab) {
  tab.click("Try a sample family")
  tab.click("That's all of us")
  reply(tab, ["Theo: Dana", "Theo: Marcus", "Ivy: Dana", "Ivy: Rose"])
  give_hours(tab)
}

pub fn wish_for_six_things(tab: BrowserTab) {
  reply(tab, [
    "Rose: Animals", "Walter: History", "Dana: Rainforest", "Marcus: Snorkeling", "Theo: Thrills",
    "Ivy: Beach",
  ])
}

// Takes the sample family through the whole interview, to a day that's spent apart.
pub fn plan_a_split_day(tab: BrowserTab) {
  bring_sample_family(tab)
  reply(tab, [
    "Rose: Animals", "Walter: History", "Dana: Beach", "Marcus: Snorkeling", "Theo: Snorkeling",
    "Ivy: Animals",
  ])
  reply(tab, ["All of us", "Walter: Would rather not"])
  reply(tab, ["Marcus: Strong swimmer", "Theo: Strong swimmer"])
  reply(tab, ["Walter: Little or no walking", "Dana: Steep trails"])
}

// The planner's hardest case: ten able adults with every kind of wish, who are all willing to part.
pub fn bring_largest_party(tab: BrowserTab) {
  names: List<Text> = [
    "Alexandria-Josephine", "Bo", "Cy", "Di", "Ed", "Flo", "Gus", "Hal", "Ida", "Jo",
  ]
  people = List.filled_by(names.size, i => Person {
    name: names[i],
    age: 30 + i,
    wish: Wish.all[i % 7],
    swimming: :strong,
    walking: :strong,
    will_separate: true,
  })

  told = Notes { party: people, call: port_call("07:00", "20:00", hours_ahead: -1) }
  store_notes(tab, told)
}
