import test_tabs { css, open_tab }
import ../visitor { bring_sample_family, plan_a_split_day }

with test_tabs

expect limits_text(:zip_line) == "Ages 10 to 70, a steep climb on foot"
expect limits_text(:tubing) == "Ages 7 and up, swimming with a vest, an easy mile on foot"
expect limits_text(:beach) == "All ages"

test "the board says how each tour stands for the party" {
  tab = open_tab("/")
  plan_a_split_day(tab)
  expect tab.texts(css(".prospect")) == [
    "In your day",
    "Not for Ivy",
    "Not for Rose, Walter and Ivy",
    "Not for Walter and Ivy",
    "Not for Walter and Ivy",
    "Not for Walter",
    "In your day",
    "In your day",
    "Open to all of you",
    "Not for Walter",
    "In your day",
    "Not for Theo and Ivy",
    "Open to all of you",
    "Open to all of you",
  ]
  for fact in ["Ages 10 and up, strong swimming", "9:45 am, 2:00 pm", "2 h 15 min", "$79"] {
    expect tab.has_text(css("tr:has(.booked):has(.wish-snorkeling)"), fact)
  }
}

test "the board doesn't call a tour open while it depends on an answer" {
  tab = open_tab("/")
  visitor.introduce(tab, [("Ana", 40)])
  visitor.give_hours(tab, ashore_from: "09:00")
  tab.click("Skip Turtle Cove snorkel")
  expect tab.texts(css(".prospect"))[..5] == [
    "Depends on swimming",
    "Skipped",
    "Depends on walking",
    "Depends on swimming and walking",
    "Doesn't fit your hours",
  ]
}

test "skipping a tour plans the day again, and restoring it brings the first day back" {
  tab = open_tab("/")
  plan_a_split_day(tab)
  before = tab.texts(css(".wish-list p"))
  expect before[..3]
    == ["Rose: Dolphin sail", "Walter: Sugar cane railway", "Dana: Sugar Bay beach"]
  tab.click("Skip Sugar cane railway")
  expect tab.texts(css(".missed p")) == ["Walter: no history. You skipped what would have suited."]
  expect tab.is_focused(css("#agent"))
  tab.click("Restore Sugar cane railway")
  expect tab.texts(css(".wish-list p")) == before
}

test "skipping a tour in the middle of the wishes drops only the wishes that needed it" {
  tab = open_tab("/")
  bring_sample_family(tab)
  tab.click("Rose: Beach")
  tab.click("Walter: History")
  tab.click("Skip Sugar Bay beach")
  tab.click("Continue")
  expect tab.is_visible("I still need to hear from Rose, Dana, Marcus, Theo and Ivy.")
}

test "a wish whose tour is skipped outlasts a change to someone else's" {
  tab = open_tab("/")
  plan_a_split_day(tab)
  tab.click("Skip Sugar Bay beach")
  tab.click("Change wishes")
  visitor.reply(tab, ["Walter: Animals"])
  expect tab.texts(css("form .alert")) == []
  tab.click("Restore Sugar Bay beach")
  expect tab.texts(css(".wish-list p")).has("Dana: Sugar Bay beach")
}

test "the board explains the prices" {
  expect open_tab("/").texts(css(".prices li")) == [
    "Tours and lunch are priced per person. Lunch is $12 at the Conch Shack, "
      + "$18 at Mama Lune's on the wharf and $24 at the Breadfruit Terrace.",
    "For both, under 3 is free, and 3 to 11 pays half, rounded up to a dollar.",
    "Each group takes one van, whatever its size, at $1 for each minute of each ride. "
      + "Checking in and waiting are free.",
  ]
}
