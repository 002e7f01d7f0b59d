// The reasons that Celeste gives for the wishes that she misses.
import test_tabs { BrowserTab, css, open_tab }
import ../visitor {
  bring_ann_and_bob, change_budget, finish_interview, give_hours, headline, introduce, make_wishes,
  outcome, reply, same_time, total, wishes_granted,
}

with test_tabs

const budget = "I couldn't fit it into your budget."
const together = "It doesn't fit in this day together."
const no_escort = "No adult who may look after Ivy can go on a tour that would suit."

fn expect_reasons(tab: BrowserTab, expected: [(Str, Str)]) {
  expect tab.texts(css(".missed b")) == expected.map(((name, _)) => "{name}")
  expect tab.texts(css(".missed small")) == expected.map(((_, reason)) => "{reason}")
}

test "on the day together, the budget is blamed only for what a dearer day together would grant" {
  tab = open_tab("/")
  visitor.plan_a_split_day(tab)
  change_budget(tab, "486")
  expect wishes_granted(tab) == "5 of 6"
  expect_reasons(tab, [("Walter", budget)])
  tab.click("Stay together")
  expect wishes_granted(tab) == "3 of 6"
  expect_reasons(tab, [("Walter", together), ("Marcus", together), ("Theo", together)])

  change_budget(tab, "350")
  expect wishes_granted(tab) == "2 of 6"
  expect_reasons(tab, [
    ("Walter", budget),
    ("Dana", budget),
    ("Marcus", together),
    ("Theo", together),
  ])
}

test "a child's wish that none of their adults could share is put down to that, on any budget" {
  tab = open_tab("/")
  introduce(tab, [("Dana", 44), ("Ivy", 8), ("Bob", 42)])
  reply(tab, ["Ivy: Dana"])
  give_hours(tab, island: same_time)
  reply(tab, ["Dana: Beach", "Ivy: Snorkeling", "Bob: History"])
  _ = finish_interview(tab, ["Dana: Doesn't swim"])
  expect wishes_granted(tab) == "2 of 3"
  expect_reasons(tab, [("Ivy", no_escort)])

  change_budget(tab, "70")
  expect wishes_granted(tab) == "1 of 3" and tab.is_visible("Make the budget $164")
  expect_reasons(tab, [("Ivy", no_escort), ("Bob", budget)])

  change_budget(tab, "")
  tab.click("Change approved adults")
  reply(tab, ["Ivy: Bob"])
  _ = finish_interview(tab)
  expect wishes_granted(tab) == "3 of 3" and total(tab) == "$347"

  // An adult who's aboard is no help.
  visitor.change_aboard(tab, ["Bob"])
  expect_reasons(tab, [("Ivy", no_escort)])
}

test "the budget isn't blamed for a wish that would leave someone alone against their will" {
  tab = open_tab("/")
  bring_ann_and_bob(tab)
  reply(tab, ["Ann: Beach", "Bob: Snorkeling"])
  _ = finish_interview(tab, ["Ann: Doesn't swim", "Ann: Would rather not"])
  change_budget(tab, "20")
  expect wishes_granted(tab) == "0 of 2" and tab.is_visible("Make the budget $60")
  expect_reasons(tab, [("Ann", budget), ("Bob", together)])
}

test "a fourth wish doesn't fit in with three groups and no lunch" {
  tab = open_tab("/")
  introduce(tab, [("Ann", 40), ("Bob", 42), ("Cy", 44), ("Di", 46)])
  give_hours(tab, all_aboard: "13:30", island: same_time)
  _ = make_wishes(tab, ["Ann: Snorkeling", "Bob: Tasting", "Cy: Beach", "Di: History"])
  expect headline(tab) == "Split up, and meet back at the pier."
  expect outcome(tab) == "3 of 4 for $223"
  expect tab.texts(css(".outing.wish-beach .members b")) == ["Bob", "Cy"]
  expect_reasons(tab, [("Bob", "I couldn't fit it in with everyone else's day.")])
}
