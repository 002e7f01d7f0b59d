import test_tabs { BrowserTab, css, open_tab }
import ../visitor {
  add_person, bring_ann_and_bob, budget_field, change_budget, give_hours, headline, introduce,
  reply, same_time, saved, start_over, total,
}

with test_tabs

fn noted_budget(tab: BrowserTab) -> List<Text> { tab.texts(css(".topic-budget p")) }

test "the budget is given with the wishes, and lasts until the party starts over" {
  tab = open_tab("/")
  bring_ann_and_bob(tab)
  tab.type(budget_field, "1,200")
  reply(tab, ["Ann: Beach", "Bob: Beach"])
  expect headline(tab) == "You can all go together."
  add_person(tab, "Cy", 30)
  tab.reload()
  expect noted_budget(tab) == ["$1,200 for the whole party"] and tab.value(budget_field) == "1200"
  reply(tab, ["Cy: Beach"])
  expect saved(tab).budget == 1_200

  start_over(tab)
  bring_ann_and_bob(tab)
  expect tab.value(budget_field) == ""
}

test "a budget that isn't whole dollars in range is refused, and a blank one is no limit" {
  tab = open_tab("/")
  bring_ann_and_bob(tab)
  reply(tab, ["Ann: Anything", "Bob: Anything"])
  unlimited = tab.texts(css(".day"))
  change_budget(tab, "100")
  expect tab.texts(css(".day")) != unlimited
  before = saved(tab)

  form = each("Change budget", "Change wishes")
  tab.click(form)
  if form == "Change wishes" { tab.click("Ann: Beach") }
  for typed in ["12.50", "-1", "10000", "lots"] {
    tab.type(budget_field, typed)
    expect tab.count(css("form .alert")) == 0
    tab.click("Continue")
    expect tab.texts(css("form .alert"))
      == ["Give the budget in whole dollars, from 0 to 9,999, or leave it blank for no limit."]
    expect saved(tab) == before and tab.value(budget_field) == typed
  }

  if form == "Change wishes" { tab.click("Ann: Anything") }
  tab.type(budget_field, "")
  tab.click("Continue")
  expect noted_budget(tab) == ["No limit"] and tab.texts(css(".day")) == unlimited
}

test "a half-typed budget waits through other changes, but gives way to a newer budget" {
  tab = open_tab("/")
  bring_ann_and_bob(tab)
  tab.type(budget_field, "300")
  add_person(tab, "Cy", 30)
  tab.click("Skip Rum distillery")
  expect tab.value(budget_field) == "300" and saved(tab).budget is none

  change_budget(if each(false, true) { open_tab("/") } else { tab }, "150")
  expect tab.value(budget_field) == "150"
  reply(tab, ["Ann: Beach", "Bob: Beach", "Cy: Beach"])
  expect saved(tab).budget == 150
}

test "a party that has no wishes to make can still have a budget" {
  tab = open_tab("/")
  introduce(tab, [("Ann", 40)])
  give_hours(tab, ashore_from: "11:20", all_aboard: "13:40", island: same_time)
  expect total(tab) == "$38"
  change_budget(tab, "37")
  expect headline(tab) == "I'm afraid no day fits that budget." and not tab.is_visible("Print")
  tab.click("Make the budget $38")
  expect total(tab) == "$38" and saved(tab).budget == 38
}

test "when nothing fits the hours, she says nothing of the budget" {
  tab = open_tab("/")
  introduce(tab, [("Ann", 40)])
  give_hours(tab, all_aboard: "09:15", island: same_time)
  change_budget(tab, "0")
  expect headline(tab) == "I'm afraid nothing fits those hours."
  expect not tab.has_text(css(".desk"), "budget")
}
