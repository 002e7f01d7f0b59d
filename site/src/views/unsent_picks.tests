// Ages are corrected while a form is half answered.
import test_tabs { BrowserTab, css, open_tab }
import ../visitor {
  add_person, change_age, finish_interview, give_hours, headline, introduce, reply, same_time,
}

with test_tabs

fn open_with_dana_rose_and_ivy() -> BrowserTab {
  tab = open_tab("/")
  introduce(tab, [("Dana", 44), ("Rose", 76), ("Ivy", 5)])
  reply(tab, ["Ivy: Dana", "Ivy: Rose"])
  give_hours(tab)
  reply(tab, ["Dana: Snorkeling", "Rose: Beach", "Ivy: Beach"])
  _ = finish_interview(tab)
  expect tab.texts(css(".escort")).has("Ivy is with Rose")
  tab
}

fn ticked_for_ivy(tab: BrowserTab) -> List<Text> {
  tab.texts(css(".pill")).filter(adult => tab.is_checked("Ivy: {adult}"))
}

test "correcting an age doesn't bring back an approval, whichever tab it's done in" {
  tab = open_with_dana_rose_and_ivy()
  add_person(tab, "Gus", 50)
  for box in ["Ivy: Rose", "Ivy: Gus"] { tab.click(box) }
  corrector = if each(false, true) { open_tab("/") } else { tab }
  for (row, age) in [(2, 77), (3, 6)] {
    change_age(corrector, row, age)
    expect ticked_for_ivy(tab) == ["Dana", "Gus"]
  }

  tab.click("Continue")
  expect tab.texts(css(".topic-adults p")) == ["Ivy: With Dana or Gus"]
}

test "nor does it when the approval was being taken away in the notes" {
  tab = open_with_dana_rose_and_ivy()
  tab.click("Change approved adults")
  tab.click("Ivy: Rose")
  change_age(tab, 2, 77)
  expect tab.texts(css("h2:focus")) == ["Who may look after Ivy?"]
  expect ticked_for_ivy(tab) == ["Dana"]
  tab.click("Continue")
  expect tab.texts(css(".topic-adults p")) == ["Ivy: With Dana"]
}

test "a wish that wasn't sent outlasts a new age, but not a new name" {
  tab = open_tab("/")
  introduce(tab, [("Ann", 40), ("Bob", 42)])
  give_hours(tab, island: same_time)
  for wish in ["Ann: Beach", "Bob: History"] { tab.click(wish) }
  change_age(tab, 2, 43)
  expect tab.is_checked("Ann: Beach") and tab.is_checked("Bob: History")

  tab.click("Change party")
  tab.type("Name 2", "Rob")
  tab.click("That's all of us")
  tab.click("Continue")
  expect tab.is_checked("Ann: Beach")
  expect tab.texts(css("form .alert")) == ["I still need to hear from Rob."]
}

test "picks about swimming are kept when a new age changes the tour that they're asked for" {
  tab = open_tab("/")
  introduce(tab, [("Ann", 40), ("Leo", 10)])
  reply(tab, ["Leo: Ann"])
  give_hours(tab)
  reply(tab, ["Ann: Snorkeling", "Leo: Snorkeling"])
  expect tab.texts(css(".speech b")) == ["Outer reef snorkel"]
  tab.click("Ann: Swims with a vest")
  change_age(tab, 2, 9)
  expect tab.texts(css(".speech b")) == ["Turtle Cove snorkel"]
  expect tab.is_checked("Ann: Swims with a vest")
}

test "picks are kept when a new age brings up another question first" {
  tab = open_tab("/")
  introduce(tab, [("Ann", 40), ("Bob", 42), ("Pip", 2)])
  reply(tab, ["Pip: Bob"])
  give_hours(tab)
  reply(tab, ["Ann: Snorkeling", "Bob: Beach"])
  tab.click("Bob: Would rather not")
  change_age(tab, 3, 3)
  expect tab.texts(css("h2:focus")) == ["What would make the day for each of you?"]
  reply(tab, ["Pip: Beach"])
  expect tab.texts(css("h2:focus")) == ["Who would be willing to separate?"]
  expect tab.is_checked("Bob: Would rather not")
}
