import test_tabs { BrowserTab, css, open_tab }
import ../model/notes { Notes }
import ../model/party { Person, Wish }
import ../model/samples { port_call }
import ../visitor {
  bring_ann_and_bob, bring_sample_family, finish_interview, give_hours, headline, introduce,
  make_wishes, offers, outcome, plan_a_split_day, reply, same_time, start_over, store_notes, tours,
  wishes_granted,
}

with test_tabs

test "the split day names each group, its escorts, and its meetings on both clocks" {
  tab = open_tab("/")
  plan_a_split_day(tab)
  expect headline(tab) == "Split up, and meet for lunch."
  expect tab.texts(css(".outing h3"))
    == ["Outer reef snorkel", "Dolphin sail", "Sugar cane railway", "Sugar Bay beach"]
  expect tab.texts(css(".outing.wish-history .members b")) == ["Walter", "Dana"]
  expect tab.texts(css(".escort")) == [
    "Theo is with Marcus",
    "Ivy is with Rose",
    "Theo is with Dana and Marcus",
    "Ivy is with Rose and Dana",
  ]
  expect tab.texts(css(".meeting .stop")) == [
    "Meet at the pier 8:25 am ship time, 9:25 am island time",
    "Lunch at Mama Lune's on the wharf 11:30 am ship time, 12:30 pm island time",
    "Lunch ends 12:30 pm ship time, 1:30 pm island time",
    "Everyone is back at the pier 2:55 pm ship time, 3:55 pm island time",
    "All aboard 5:00 pm ship time, 6:00 pm island time",
  ]

  // The 10:15 train takes 90 minutes, and its station is 15 from both the pier and the wharf.
  expect tab.texts(css(".outing.wish-history .stop")) == [
    "Set off by 8:50 am ship time, 9:50 am island time",
    "Starts 9:15 am ship time, 10:15 am island time",
    "Ends 10:45 am ship time, 11:45 am island time",
    "Reach lunch 11:00 am ship time, 12:00 pm island time",
  ]
  expect tab.texts(css(".figures dd"))
    == ["6 of 6", "2 h 5 min", "$656", "tours $462, vans $95 and lunch $99"]
}

test "an afternoon tour is timed from the restaurant, and shows its price" {
  tab = open_tab("/")
  plan_a_split_day(tab)

  // The bay is 15 minutes from the wharf, and 10 from the pier.
  expect tab.texts(css(".outing.wish-beach .stop")) == [
    "Set off by 12:35 pm ship time, 1:35 pm island time",
    "Starts 1:00 pm ship time, 2:00 pm island time",
    "Ends 2:45 pm ship time, 3:45 pm island time",
    "Reach the pier 2:55 pm ship time, 3:55 pm island time",
  ]
  expect tab.has_text(css(".outing.wish-beach"), "At Sugar Bay, $20 each, or less for under 12s.")
  expect tab.has_text(css(".outing.wish-history"), "At Mill Halt, $45 each.")
}

test "the schedule's costs add up to the total" {
  tab = open_tab("/")
  plan_a_split_day(tab)
  expect tab.texts(css(".schedule .cost")) == [
    "Tour $158, van $20", "Tour $104, van $20", "Tour $90, van $30", "Lunch $99",
    "Tour $110, van $25",
  ]
  expect 158 + 20 + 104 + 20 + 90 + 30 + 99 + 110 + 25 == 656
}

test "the day together is there to compare" {
  tab = open_tab("/")
  plan_a_split_day(tab)
  expect tab.has_text(css(".speech"), "6 of your 6 wishes, where the best day together grants 3.")
  tab.click("Stay together")
  expect tab.texts(css(".outing h3")) == ["Dolphin sail", "Sugar Bay beach"]

  // Ivy pays half. The rides take 10, 10, 15 and 10 minutes.
  expect tab.texts(css(".figures dd"))
    == ["3 of 6", "2 h 5 min", "$634", "tours ${5 * (69 + 20) + 35 + 10}, vans $45 and lunch $99"]
}

fn chosen_day(tab: BrowserTab) -> Text { tab.texts(css("[role=tab][aria-selected=true]")).join("") }

test "the day together is still chosen after a reload, until an offer is taken" {
  tab = open_tab("/")
  plan_a_split_day(tab)
  tab.click("Stay together")
  tab.reload()
  expect chosen_day(tab) == "Stay together" and wishes_granted(tab) == "3 of 6"
  tab.click("Copy for the family chat")
  expect visitor.total(tab) == "$634" and (tab.copied() else "").contains("Total $634")

  tab.click("Make the budget $487")
  tab.reload()
  expect chosen_day(tab) == "Split up" and wishes_granted(tab) == "6 of 6"
  expect visitor.total(tab) == "$487"
}

type Move = split_up | stay_together | skip_a_tour | clear_the_budget | take_an_offer | start_over

// Saves the notes as an older page would, with nothing beside them. Only a split grants both
// wishes.
fn store_snorkeler_and_taster(tab: BrowserTab) {
  people = [Wish.snorkeling, :tasting].map(wish => {
    Person { name: wish.name, age: 40, wish, swimming: :strong, will_separate: true }
  })

  told = Notes { party: people, call: port_call("08:00", "14:30", hours_ahead: 1) }
  store_notes(tab, told)
}

test "whatever was done last, the page opens again just as it was closed" {
  set_time_limit(120s)
  var tab = open_tab("/"), expected = "Split up"
  store_snorkeler_and_taster(tab)
  for move in [each(Move.split_up, Move.stay_together), each(Move.all)] {
    match move {
      :split_up | :stay_together => {
        expected = if move == :split_up { "Split up" } else { "Stay together" }
        tab.click(expected)
      }
      :skip_a_tour => if tab.is_visible("Skip Dolphin sail") { tab.click("Skip Dolphin sail") }
      :clear_the_budget => visitor.change_budget(tab, "")
      :take_an_offer => if tab.is_visible(css(".offer")) {
        tab.click(css(".offer button"))
        expected = "Split up"
      }
      :start_over => {
        start_over(tab)
        store_snorkeler_and_taster(tab)
        expected = "Split up"
      }
    }

    before = tab.screen()
    tab.close()
    tab = open_tab("/")
    expect chosen_day(tab) == expected and tab.screen() == before
  }
}

test "a choice that has outlasted its notes doesn't pass to the next party" {
  tab = open_tab("/")
  store_snorkeler_and_taster(tab)
  tab.click("Stay together")
  tab.store(:local, "notes", "cut short", is_heard: false)
  tab.reload()
  plan_a_split_day(tab)
  expect chosen_day(tab) == "Split up"
}

test "every tab shows the chosen day, and one can be chosen when nothing can be saved" {
  (tab, other) = (open_tab("/"), open_tab("/"))
  store_snorkeler_and_taster(tab)
  other.click("Stay together")
  expect chosen_day(tab) == "Stay together"
  tab.set_storage_full(true)
  tab.click("Split up")
  expect chosen_day(tab) == "Split up"
}

test "a new party is shown the day that's recommended, whichever tab started over" {
  tab = open_tab("/")
  plan_a_split_day(tab)
  tab.click("Stay together")
  starter = if each(false, true) { open_tab("/") } else { tab }
  start_over(starter)
  plan_a_split_day(tab)
  expect headline(tab) == "Split up, and meet for lunch." and tab.is_visible("In 3 groups")
}

test "a family with gentle wishes goes together, with no more questions" {
  tab = open_tab("/")
  bring_sample_family(tab)
  reply(tab, [
    "Rose: Beach", "Walter: Beach", "Dana: Anything", "Marcus: Tasting", "Theo: Beach",
    "Ivy: Tasting",
  ])
  expect headline(tab) == "You can all go together."
  expect tab.has_text(css(".speech"), "Every wish comes true")
  expect tab.texts(css(".figures dd")).first() == "5 of 5" and not tab.is_visible("Stay together")
}

test "a call that only has room for lunch gets lunch, and a shorter one gets nothing" {
  tab = open_tab("/")
  (all_aboard, has_lunch) = each(("12:50", true), ("12:30", false))
  introduce(tab, [("Ana", 40), ("Ben", 41)])
  give_hours(tab, ashore_from: "10:20", all_aboard: all_aboard)
  expect tab.is_visible("Straight to lunch") == has_lunch
  expect (headline(tab) == "I'm afraid nothing fits those hours.") == not has_lunch
}

test "the day that's showing is the one that's copied" {
  tab = open_tab("/")
  plan_a_split_day(tab)
  tab.click("Copy for the family chat")
  expect (tab.copied() else "").lines()[..9] == [
    "Our day in St. Odile",
    "Island time is 1 hour ahead of ship time.",
    "",
    "Meet at the pier: 8:25 am ship, 9:25 am island",
    "",
    "Outer reef snorkel: Marcus and Theo",
    "- Theo is with Marcus",
    "- Set off by: 8:25 am ship, 9:25 am island",
    "- Starts: 8:45 am ship, 9:45 am island",
  ]
  tab.click("Stay together")
  tab.click("Copy for the family chat")
  message = tab.copied() else ""
  expect not message.contains("reef")
  expect message.ends_with(
    "All aboard: 5:00 pm ship, 6:00 pm island\n\nTotal $634: tours $490, vans $45 and lunch $99"
  )
}

// Six tours can cover the three wishes that two people share, and three of the four others.
test "the largest party is planned in three groups at a time" {
  tab = open_tab("/")
  visitor.bring_largest_party(tab)
  expect tab.count(css(".outing")) == 6 and tab.texts(css(".figures dd")).first() == "9 of 10"
}

test "when there's time for lunch, a party isn't split without it, even for a wish" {
  tab = open_tab("/")
  bring_ann_and_bob(tab, all_aboard: "14:30")
  asked = make_wishes(tab, ["Ann: Snorkeling", "Bob: Tasting"])
  expect headline(tab) == "You can all go together." and wishes_granted(tab) == "1 of 2"
  expect not asked.has("Who would be willing to separate?")
  expect tab.has_text(css(".speech"), "splitting up and meeting for lunch wouldn't grant more.")

  tab.click("Change ship's hours")
  give_hours(tab, all_aboard: "14:30", island: "1 hour ahead of ship time")
  expect finish_interview(tab).has("Who would be willing to separate?")
  expect headline(tab) == "Split up, and meet for lunch." and wishes_granted(tab) == "2 of 2"
  expect not tab.has_text(css(".speech"), "no room for lunch")
}

test "a party that comes ashore late stays together until lunch, and splits up after it" {
  tab = open_tab("/")
  bring_ann_and_bob(tab, ashore_from: "11:00", all_aboard: "18:00")
  _ = make_wishes(tab, ["Ann: Snorkeling", "Bob: Tasting"])
  expect headline(tab) == "Stay together until lunch, and then split up."
  expect tours(tab) == ["Old Town at leisure", "Outer reef snorkel", "Rum distillery"]
  expect tab.texts(css(".members b")) == ["Ann", "Bob", "Ann", "Bob"]
  meetings = tab.texts(css(".meeting .stop"))
  expect meetings[1].starts_with("Lunch at ") and meetings[1].contains(" 12:30 pm ship time")
  expect meetings[3].starts_with("Everyone is back at the pier 4:25 pm ship time")
  expect outcome(tab) == "2 of 2 for $250" and offers(tab) == ["less $230"]
}

test "when no lunch fits, a split ends at the pier, and Celeste says why" {
  tab = open_tab("/")
  bring_ann_and_bob(tab, all_aboard: "13:30")
  _ = make_wishes(tab, ["Ann: Snorkeling", "Bob: Tasting"])
  expect headline(tab) == "Split up, and meet back at the pier." and wishes_granted(tab) == "2 of 2"
  expect tab.has_text(css(".speech"), "The ship's hours leave no room for lunch.")
}

test "when no lunch fits, Celeste doesn't speak of meeting for one" {
  tab = open_tab("/")
  bring_ann_and_bob(tab, all_aboard: "13:30")
  reply(tab, ["Ann: Snorkeling", "Bob: Beach"])
  _ = finish_interview(tab, ["Ann: Doesn't swim"])
  expect tab.has_text(css(".speech"), "splitting up wouldn't grant more.")
}

const walter_and_pip: List<Text> = [
  "Walter: Little or no walking", "Walter: Doesn't swim", "Walter: Would rather not",
  "Pip: Little or no walking", "Pip: Doesn't swim",
]

fn bring_walter_and_pip(tab: BrowserTab, snorkelers: [(Str, Int)]) {
  introduce(tab, [("Walter", 78)] + snorkelers + [("Pip", 1)])
  reply(tab, ["Pip: Walter", "Pip: Dana"])
  give_hours(tab, island: same_time)
  for (name, _) in snorkelers { tab.click("{name}: Snorkeling") }
  reply(tab, ["Walter: History"])
}

test "someone is left with only a baby just if they're happy to split off" {
  tab = open_tab("/")
  bring_walter_and_pip(tab, [("Dana", 44)])
  asked = finish_interview(tab, walter_and_pip)
  expect headline(tab) == "You can all go together." and wishes_granted(tab) == "1 of 2"
  expect not asked.has("How well can Dana swim?")

  tab.click("Change separating")
  reply(tab, ["Walter: Happy to split off"])
  expect finish_interview(tab, walter_and_pip).has("How well can Dana swim?")
  expect headline(tab) == "Split up, and meet for lunch." and wishes_granted(tab) == "2 of 2"
  expect tab.texts(css(".outing.wish-snorkeling .members b")) == ["Dana"]
  expect tab.texts(css(".escort")).has("Pip is with Walter")
}

test "two snorkelers take turns to stay with someone who'd rather not separate" {
  tab = open_tab("/")
  bring_walter_and_pip(tab, [("Dana", 44), ("Marcus", 46)])
  _ = finish_interview(tab, walter_and_pip)
  expect headline(tab) == "Split up, and meet for lunch." and wishes_granted(tab) == "3 of 3"
  expect tab.texts(css(".schedule .aside")) == ["In 2 groups", "In 2 groups"]
  [early, late] = tab.texts(css(".outing.wish-snorkeling .members b")) else panic("two snorkel")
  expect [early, late].sorted() == ["Dana", "Marcus"]
  expect tab.texts(css(".outing:not(.wish-snorkeling) .members b"))
    == ["Walter", late, "Pip", "Walter", early, "Pip"]
}

test "the question about separating and its form under Change make the same promise" {
  promise = "Those who'd rather not will stay in one group, "
    + "and each will have another adult with them while you're apart."
  tab = open_tab("/")
  bring_walter_and_pip(tab, [("Dana", 44)])
  expect headline(tab) == "Who would be willing to separate?"
  expect tab.has_text(css(".speech"), promise)
  _ = finish_interview(tab)
  tab.click("Change separating")
  expect tab.has_text(css(".speech"), promise)
}
