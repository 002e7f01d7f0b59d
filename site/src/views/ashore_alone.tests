// The day of someone who's the only one ashore.
import test_tabs { BrowserTab, css, open_tab }
import ../visitor {
  bring_ann_and_bob, change_aboard, change_budget, finish_interview, give_hours, headline,
  introduce, offers, outcome, reply, same_time, total, tours,
}

with test_tabs

const railway_and_beach: List<Text> = ["Sugar cane railway", "Sugar Bay beach"]
const lunch_at_the_wharf = "Lunch at Mama Lune's on the wharf"

fn open_with_ann(wish: Str) -> BrowserTab {
  tab = open_tab("/")
  introduce(tab, [("Ann", 40)])
  give_hours(tab, island: same_time)
  reply(tab, ["Ann: {wish}"])
  tab
}

// Such as "Meet at the pier 9:50 am".
fn meetings(tab: BrowserTab) -> List<Text> {
  tab.texts(css(".meeting .stop")).map(stop => stop.cut_text(" ship time").0)
}

fn has_lunch(tab: BrowserTab) -> Bool {
  meetings(tab).any(meeting => meeting.starts_with(lunch_at_the_wharf))
}

fn expect_the_full_day(tab: BrowserTab) {
  expect headline(tab) == "Here's your day." and tours(tab) == railway_and_beach
  expect meetings(tab) == [
    "Meet at the pier 9:50 am",
    "{lunch_at_the_wharf} 12:00 pm",
    "Lunch ends 1:00 pm",
    "Everyone is back at the pier 3:25 pm",
    "All aboard 5:00 pm",
  ]
  expect total(tab) == "$138" and tab.texts(css(".parts")) == ["tours $65, vans $55 and lunch $18"]
}

test "someone alone who wishes for anything has a tour on each side of lunch" {
  tab = open_with_ann("Anything")
  expect_the_full_day(tab)
  expect offers(tab) == []
  expect tab.texts(css(".speech p")) == ["This is an easy day that fits your ship's hours."]
}

test "she has lunch alone only on a budget that's too small for Old Town as well" {
  tab = open_with_ann("Anything")
  change_budget(tab, "48")
  expect tours(tab) == ["Old Town at leisure"] and has_lunch(tab) and total(tab) == "$48"
  change_budget(tab, "47")
  expect tours(tab) == [] and has_lunch(tab) and total(tab) == "$38"
}

test "when her wish can't be granted, Celeste picks a full day, and asks nothing more" {
  tab = open_with_ann("Snorkeling")
  expect finish_interview(tab, ["Ann: Doesn't swim"]) == ["How well can Ann swim?"]
  expect_the_full_day(tab)
  expect outcome(tab) == "0 of 1 for $138"
  expect tab.texts(css(".speech p"))
    == ["I couldn't grant your wish, so I've picked what I'd do in your place."]
}

test "her wish for the beach leaves half of the day empty only on a budget" {
  tab = open_with_ann("Beach")
  expect_the_full_day(tab)
  expect outcome(tab) == "1 of 1 for $138" and offers(tab) == ["less $40"]
  change_budget(tab, "73")
  expect tours(tab) == ["Sugar Bay beach"] and has_lunch(tab) and outcome(tab) == "1 of 1 for $73"
}

test "a dollar short of the beach, she has lunch alone, and Celeste blames the budget" {
  tab = open_with_ann("Beach")
  change_budget(tab, "39")
  expect tab.texts(css(".speech p"))
    == ["I couldn't grant your wish within your budget, so I've picked what I'd do in your place."]
  expect tours(tab) == [] and has_lunch(tab)
  expect outcome(tab) == "0 of 1 for $38" and offers(tab) == ["more $40"]
}

test "she keeps the couple's tours and times when Bob stays aboard" {
  tab = open_tab("/")
  bring_ann_and_bob(tab, ashore_from: "12:00", all_aboard: "20:00")
  reply(tab, ["Ann: Anything", "Bob: Anything"])
  expect tours(tab) == ["Old Town at leisure", "Sugar Bay beach"] and total(tab) == "$121"
  expect meetings(tab).has("{lunch_at_the_wharf} 1:30 pm")

  before = (tours(tab), tab.texts(css(".stop")))
  change_aboard(tab, ["Bob"])
  expect (tours(tab), tab.texts(css(".stop"))) == before and total(tab) == "$83"
}

test "she has lunch alone when no tour fits her hours" {
  tab = open_tab("/")
  introduce(tab, [("Ann", 40)])
  give_hours(tab, ashore_from: "11:20", all_aboard: "13:40", island: same_time)
  expect tours(tab) == [] and has_lunch(tab) and total(tab) == "$38"
}

test "when only Old Town fits her new hours, there are no wishes to offer her" {
  tab = open_with_ann("Anything")
  tab.click("Change ship's hours")
  give_hours(tab, ashore_from: "07:00", all_aboard: "10:00", island: same_time)
  expect tours(tab) == ["Old Town at leisure"] and total(tab) == "$20"
  expect not tab.has_text(css(".schedule"), "Lunch")
  tab.click("Change wishes")
  expect headline(tab) == "I have no wishes to offer."
}

test "when nothing fits her hours, she can change them, starting from what she gave" {
  tab = open_tab("/")
  introduce(tab, [("Ann", 40)])
  give_hours(tab, all_aboard: "09:15", island: same_time)
  expect headline(tab) == "I'm afraid nothing fits those hours."
  tab.click("Change the hours")
  expect tab.value("Ashore from (ship time)") == "08:00"
  expect tab.value("All aboard (ship time)") == "09:15"
  expect tab.value("Island time is") == "0" and tab.value("Be at the pier") == "60"
}
