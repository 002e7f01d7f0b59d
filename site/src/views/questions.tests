import test_tabs { BrowserTab, css, open_tab }
import ../visitor {
  add_person, bring_sample_family, give_hours, headline, introduce, remove_person, reply,
  wish_for_six_things,
}

with test_tabs

test "a five-year-old isn't offered thrills, and the form waits for everyone" {
  tab = open_tab("/")
  bring_sample_family(tab)
  expect tab.count("Theo: Thrills") == 1 and tab.count("Ivy: Thrills") == 0
  reply(tab, ["Rose: Beach", "Walter: Beach", "Dana: Anything", "Marcus: Beach"])
  expect tab.texts(css("form .alert")) == ["I still need to hear from Theo and Ivy."]
}

test "one question's answers don't carry over to the next" {
  tab = open_tab("/")
  introduce(tab, [("Ana", 75), ("Ben", 74)])
  give_hours(tab)
  reply(tab, ["Ana: Thrills", "Ben: Anything"])
  expect headline(tab) == "How well can Ana and Ben swim?"
  expect tab.texts(css(".speech b")) == ["River tubing"]
  reply(tab, ["Ana: Strong swimmer", "Ben: Swims with a vest"])
  expect headline(tab) == "How far can Ana and Ben walk?" and tab.is_focused(css("#agent"))
  expect not tab.is_checked("Ana: Steep trails") and tab.count(css("form .alert")) == 0
}

test "separating comes up only after a day together has been worked out" {
  tab = open_tab("/")
  bring_sample_family(tab)
  wish_for_six_things(tab)
  expect headline(tab) == "Who would be willing to separate?"
  expect tab.texts(css(".speech b")) == ["2 of your 6 wishes", "6"]
  tab.click("All of us")
  expect tab.is_checked("Ivy: Happy to split off")
}

test "wishes that were picked are still there after a forgotten person is added" {
  tab = open_tab("/")
  bring_sample_family(tab)
  for wish in ["Rose: Beach", "Walter: History", "Dana: Beach", "Marcus: Thrills"] {
    tab.click(wish)
  }

  add_person(tab, "Jo", 50)
  expect tab.texts(css("h2:focus")) == ["Who may look after Theo and Ivy?"]
  tab.click("Continue")
  expect tab.texts(css("h2:focus")) == ["What would make the day for each of you?"]
  tab.click("Continue")
  expect tab.texts(css("form .alert")) == ["I still need to hear from Theo, Ivy and Jo."]
}

test "escorts that were ticked and hours that were typed are still there after an adult is added" {
  tab = open_tab("/")
  introduce(tab, [("Dana", 44), ("Ivy", 5)])
  tab.click("Ivy: Dana")
  add_person(tab, "Rose", 76)
  expect tab.is_checked("Ivy: Dana")
  tab.click("Continue")
  tab.type("All aboard (ship time)", "14:00")
  add_person(tab, "Jo", 50)
  expect headline(tab) == "Who may look after Ivy?"
  tab.click("Continue")
  expect tab.value("All aboard (ship time)") == "14:00"
}

test "what was picked for someone doesn't pass to a namesake while the question waits" {
  tab = open_tab("/")
  introduce(tab, [("Sam", 70), ("Mia", 8)])
  for (pick, age) in [("Mia: Sam", 40), ("Sam: Beach", 19)] {
    tab.click(pick)
    tab.click("Change party")
    tab.click("Remove person {if age == 40 { 1 } else { 2 }}")
    tab.click("Add a person")
    tab.type("Name 2", "Sam")
    tab.type("Age 2", "{age}")
    tab.click("That's all of us")
    if age == 19 { reply(tab, ["Mia: Sam"]) }
    expect not tab.is_checked(pick)
    reply(tab, [pick])
    if age == 40 { give_hours(tab) }
  }
}

test "a tick that wasn't sent doesn't pass to a new adult of the same name and age" {
  tab = open_tab("/")
  introduce(tab, [("Dana", 44), ("Ivy", 5)])
  reply(tab, ["Ivy: Dana"])
  add_person(tab, "Rose", 76)
  tab.click("Ivy: Rose")
  remove_person(tab, 3)
  add_person(tab, "Rose", 76)
  expect tab.is_checked("Ivy: Dana") and not tab.is_checked("Ivy: Rose")
}

type Replacement = retyped | removed_first | renamed_and_back | other_age_and_back

// Leaves a new person in the last of three rows, with the name and age that it had.
fn replace_last(tab: BrowserTab, name: Str, age: Int, how: Replacement) {
  tab.click("Change party")
  match how {
    :retyped | :removed_first => tab.click("Remove person 3")
    :renamed_and_back => tab.type("Name 3", "Zed")
    :other_age_and_back => tab.type("Age 3", if age < 18 { "18" } else { "17" })
  }

  if how != :retyped {
    tab.click("That's all of us")
    tab.click("Change party")
  }

  if how is :retyped | :removed_first { tab.click("Add a person") }
  tab.type("Name 3", name)
  tab.type("Age 3", "{age}")
  tab.click("That's all of us")
}

test "however someone is replaced, a waiting form drops what was picked for them alone" {
  (age, theirs, anothers) = each(
    (76, "Ivy: Sam", "Ivy: Dana"),
    (9, "Sam: Dana", "Ivy: Dana"),
    (76, "Sam: Beach", "Dana: Beach"),
  )
  how = each(Replacement.all)
  is_a_wish = theirs == "Sam: Beach"
  tab = open_tab("/")
  introduce(tab, [("Dana", 44), ("Ivy", 5), ("Sam", age)])
  if is_a_wish {
    reply(tab, ["Ivy: Dana"])
    give_hours(tab)
  }

  for pick in [theirs, anothers] { tab.click(pick) }
  replace_last(tab, "Sam", age, how)
  if is_a_wish { tab.click("Continue") }
  expect not tab.is_checked(theirs) and tab.is_checked(anothers)
}
