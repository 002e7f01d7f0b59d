// Parties with a budget, from their wishes to the offers that they take.
import test_tabs { BrowserTab, css, open_tab, wait }
import ../visitor {
  bring_ann_and_bob, budget_field, change_age, change_budget, finish_interview, give_hours,
  headline, introduce, make_wishes, offers, outcome, reply, same_time, total, tours, wishes_granted,
}

with test_tabs

fn lunch(tab: BrowserTab) -> Text? {
  line = try tab.texts(css(".meeting:has(.cost) .stop > :first-child")).first()
  line.strip_prefix("Lunch at ")
}

const together = "You can all go together."
const wharf = "Mama Lune's on the wharf"
const walter: List<Text> = ["Walter: Little or no walking", "Walter: Would rather not"]
const no_lunch_money = "Your budget leaves no room for lunch"
const separating = "Who would be willing to separate?"

test "the sample family can have all its wishes for less, and then gives them up one by one" {
  tab = open_tab("/")
  visitor.plan_a_split_day(tab)
  expect outcome(tab) == "6 of 6 for $656" and offers(tab) == ["less $487"]
  expect tab.texts(css(".offer p"))
    == ["Spend less. For $487, I can grant as many wishes as in the recommended day."]

  // The offer is about the split, even while the other day is showing.
  if each(false, true) { tab.click("Stay together") }
  tab.click("Make the budget $487")
  _ = finish_interview(tab, walter)
  expect outcome(tab) == "6 of 6 for $487" and tab.count(css(".offer")) == 0

  change_budget(tab, "486")
  _ = finish_interview(tab, walter)
  expect wishes_granted(tab) == "5 of 6" and offers(tab) == ["less $382", "more $487"]

  change_budget(tab, "399")
  _ = finish_interview(tab, walter)
  expect wishes_granted(tab) == "5 of 6"
  tab.click("Stay together")
  expect wishes_granted(tab) == "3 of 6"

  change_budget(tab, "398")
  _ = finish_interview(tab, walter)
  tab.click("Stay together")
  expect wishes_granted(tab) == "2 of 6"
}

test "a double click takes one offer, and a click a second later takes the next" {
  tab = open_tab("/")
  visitor.plan_a_split_day(tab)
  change_budget(tab, "350")
  tab.double_click("Make the budget $382")
  expect visitor.saved(tab).budget == 382 and outcome(tab) == "5 of 6 for $382"
  wait(1s)
  tab.click("Make the budget $487")
  expect outcome(tab) == "6 of 6 for $487"
}

// Takes the sample family through every offer, from no day at all up to every wish. The budget has
// to be the amount that was pressed each time.
fn expect_each_offer_alone(press_twice: fn(BrowserTab, Str)) {
  tab = open_tab("/")
  visitor.plan_a_split_day(tab)
  var taken = 0
  for budget in ["0", "480"] {
    change_budget(tab, budget)
    loop {
      _ = finish_interview(tab, walter)
      buttons = tab.texts(css(".desk button"))
      offer = buttons.first_where(label => label.starts_with("Make the budget")) else break
      wait(1s)
      press_twice(tab, offer)
      expect offer == "Make the budget ${visitor.saved(tab).budget else -1}"
      taken += 1
    }

    expect outcome(tab) == "6 of 6 for $487"
  }

  expect taken >= 6
}

test "a double click on any offer takes just that offer" {
  set_time_limit(120s)
  expect_each_offer_alone((tab, offer) => tab.double_click(offer))
}

test "so do two quick presses that the device doesn't count as a double click" {
  set_time_limit(120s)
  expect_each_offer_alone((tab, offer) => {
    tab.click(offer)
    wait(300ms)
    if tab.is_visible(css(".offer.more")) { tab.click(css(".offer.more button")) }
  })
}

test "two who only want the beach can do without the railway, and then without lunch" {
  tab = open_tab("/")
  bring_ann_and_bob(tab)
  _ = make_wishes(tab, ["Ann: Beach", "Bob: Beach"])
  expect tours(tab) == ["Sugar cane railway", "Sugar Bay beach"] and lunch(tab) == wharf
  expect total(tab) == "$221" and offers(tab) == ["less $60"]

  change_budget(tab, "111")
  expect tours(tab) == ["Sugar Bay beach"] and lunch(tab) == wharf
  expect outcome(tab) == "2 of 2 for $111" and offers(tab) == ["less $60"]
  expect not tab.has_text(css(".speech"), no_lunch_money)

  change_budget(tab, "110")
  expect tours(tab) == ["Sugar Bay beach"] and lunch(tab) is none
  expect outcome(tab) == "2 of 2 for $60" and offers(tab) == []
  expect tab.has_text(css(".speech"), no_lunch_money)
}

// The fort is cheaper than the railway, but only for those who can walk around it.
test "the offer of less doesn't count on an answer that hasn't been given" {
  tab = open_tab("/")
  bring_ann_and_bob(tab)
  asked = make_wishes(tab, ["Ann: History", "Bob: Beach"])
  expect asked == [] and tours(tab).sorted() == ["Sugar Bay beach", "Sugar cane railway"]

  // The same tours, with lunch at the Conch Shack.
  expect offers(tab) == ["less ${2 * (45 + 20 + 12) + 15 + 15 + 15 + 10}"]
}

test "a party with no wishes gets its day at full cost, and neither offer" {
  tab = open_tab("/")
  bring_ann_and_bob(tab)
  _ = make_wishes(tab, ["Ann: Anything", "Bob: Anything"])
  expect tours(tab) == ["Sugar cane railway", "Sugar Bay beach"] and total(tab) == "$221"
  expect tab.count(css(".offer")) == 0
}

test "a budget too small for a wish is named as the reason, and one too small for a day buys none" {
  tab = open_tab("/")
  bring_ann_and_bob(tab)
  _ = make_wishes(tab, ["Ann: Beach", "Bob: Beach"], budget: "59")
  expect wishes_granted(tab) == "0 of 2" and offers(tab) == ["more $60"]
  expect tab.texts(css(".missed small")) == List.filled(2, "I couldn't fit it into your budget.")
  expect tab.texts(css(".speech p")) == ["I couldn't grant every wish within your budget."]
  expect tab.texts(css(".offer p"))
    == ["Spend more. With $60, I might be able to grant more wishes."]

  change_budget(tab, each("19", "0"))
  expect headline(tab) == "I'm afraid no day fits that budget."
  expect tours(tab) == [] and tab.count(css(".figures")) == 0
  tab.click("Make the budget $20")
  expect tours(tab) == ["Old Town at leisure"] and outcome(tab) == "0 of 2 for $20"
  expect tab.has_text(css(".speech"), no_lunch_money)
}

test "nobody is asked about a day beyond the budget, until the offer of more is taken" {
  tab = open_tab("/")
  bring_ann_and_bob(tab)
  expect make_wishes(tab, ["Ann: Snorkeling", "Bob: Beach"], budget: "172") == []
  expect headline(tab) == together and wishes_granted(tab) == "1 of 2"
  expect offers(tab) == ["less $60", "more $173"]

  tab.click("Make the budget $173")
  expect tab.has_text(css(".speech"), "the best such day within your budget grants 1 of your 2")
  expect finish_interview(tab) == [separating, "How well can Ann swim?"]
  expect headline(tab) == "Split up, and meet for lunch." and outcome(tab) == "2 of 2 for $173"
  expect lunch(tab) == "the Conch Shack" and offers(tab) == []

  change_budget(tab, "217")
  _ = finish_interview(tab)
  expect headline(tab) == together and outcome(tab) == "2 of 2 for $217"
}

test "the offer of more is only a hope, which an answer can end" {
  tab = open_tab("/")
  bring_ann_and_bob(tab)
  _ = make_wishes(tab, ["Ann: Snorkeling", "Bob: Beach"], budget: "172")
  tab.click("Make the budget $173")
  _ = finish_interview(tab, ["Ann: Doesn't swim"])
  expect wishes_granted(tab) == "1 of 2" and offers(tab) == ["less $60"]
  expect not tab.has_text(css(".wish-list"), "budget")
}

test "a party that can't afford a split's lunch doesn't split, unless no lunch fits" {
  tab = open_tab("/")
  ahead = "1 hour ahead of ship time"
  bring_ann_and_bob(tab, all_aboard: "14:30", island: ahead)
  asked = make_wishes(tab, ["Ann: Snorkeling", "Bob: Tasting"], budget: "229")
  expect headline(tab) == together and wishes_granted(tab) == "1 of 2"
  expect not asked.has(separating) and offers(tab) == ["less $160", "more $230"]

  tab.click("Make the budget $230")
  _ = finish_interview(tab)
  expect headline(tab) == "Split up, and meet for lunch." and outcome(tab) == "2 of 2 for $230"

  tab.click("Change ship's hours")
  give_hours(tab, all_aboard: "13:30", island: same_time)
  change_budget(tab, "194")
  _ = finish_interview(tab)
  expect headline(tab) == "Split up, and meet back at the pier."
  expect outcome(tab) == "2 of 2 for $194" and not tab.has_text(css(".speech"), no_lunch_money)
}

test "a twelfth birthday can put a wish beyond the budget" {
  tab = open_tab("/")
  introduce(tab, [("Dana", 44), ("Ivy", 11), ("Pip", 2)])
  reply(tab, ["Ivy: Dana", "Pip: Dana"])
  give_hours(tab, island: same_time)
  tab.type(budget_field, "118")
  reply(tab, ["Dana: Animals", "Ivy: Animals"])
  expect tours(tab) == ["Turtle sanctuary"] and lunch(tab) is none
  expect outcome(tab) == "2 of 2 for $118"
  expect tab.texts(css(".parts")) == ["tours $38, vans $80 and lunch $0"]

  change_age(tab, 2, 12)
  expect headline(tab) == together and wishes_granted(tab) == "0 of 2"
  expect offers(tab) == ["more $130"]
  tab.reload()
  expect tab.texts(css(".topic-budget p")) == ["$118 for the whole party"]
}

test "the budget isn't blamed for a lunch that would cost a wish at any price" {
  tab = open_tab("/")
  bring_ann_and_bob(tab, all_aboard: "14:00")
  _ = make_wishes(tab, ["Ann: Tasting", "Bob: Tasting"], budget: "500")
  expect wishes_granted(tab) == "2 of 2" and lunch(tab) is none
  expect not tab.has_text(css(".speech"), no_lunch_money)
}

// Together, all six pay for the one wish that they grant.
test "she says so too when it's the day to compare that can't afford lunch" {
  tab = open_tab("/")
  introduce(tab, [("Ann", 40), ("Bob", 42), ("Cy", 43), ("Di", 44), ("Ed", 45), ("Flo", 46)])
  give_hours(tab, island: same_time)
  for name in ["Cy", "Di", "Ed", "Flo"] { tab.click("{name}: Anything") }
  tab.type(budget_field, "380")
  reply(tab, ["Ann: Snorkeling", "Bob: Tasting"])
  _ = finish_interview(tab)
  expect wishes_granted(tab) == "2 of 2" and lunch(tab) is not none
  expect tab.has_text(css(".speech"), "{no_lunch_money} in the day together.")
  tab.click("Stay together")
  expect wishes_granted(tab) == "1 of 2" and lunch(tab) is none
}
