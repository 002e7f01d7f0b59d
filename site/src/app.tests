import test_tabs { css, open_tab, role }
import ./visitor { headline, introduce, reply }

with test_tabs

const welcome = "Welcome to St. Odile! Who's coming ashore?"

test "a half-filled row is pointed out, and the others are kept" {
  tab = open_tab("/")
  tab.type("Name 2", "Ben")
  introduce(tab, [("Ana", 40)])
  expect tab.texts(css("form .alert")) == ["How old is Ben? Give whole years, from 0 to 120."]
  tab.click("Remove person 2")
  expect tab.value("Name 1") == "Ana" and tab.value("Name 2") == ""
  tab.click("That's all of us")
  tab.reload()
  expect headline(tab) != welcome
}

test "the form stops at ten people" {
  tab = open_tab("/")
  expect headline(tab) == welcome
  for _ in 0..7 { tab.click("Add a person") }
  expect tab.is_focused("Name 10") and not tab.is_visible("Add a person")
}

const hours_question = "When must you be back aboard?"

test "a name may have 20 letters, but not 21" {
  tab = open_tab("/")
  introduce(tab, [("Abcdefghijklmnopqrstu", 40)])
  expect tab.texts(css("form .alert")) == ["Please keep names to 20 letters."]
  introduce(tab, [("Abcdefghijklmnopqrst", 40)])
  expect headline(tab) == hours_question
}

test "each child needs an approved adult, and a teenager can't be one" {
  tab = open_tab("/")
  introduce(tab, [("Ana", 40), ("Leo", 17), ("Mia", 5)])
  expect headline(tab) == "Who may look after Leo and Mia?"
  expect tab.texts(css(".pill")) == ["Ana", "Ana"]
  reply(tab, ["Leo: Ana", "Mia: Ana", "Mia: Ana"])
  expect tab.texts(css("form .alert")) == ["Pick at least one adult for Mia."]
  reply(tab, ["Mia: Ana"])
  expect headline(tab) == hours_question
}

test "the hours have to make sense, and the deadline shows on both clocks" {
  tab = open_tab("/")
  introduce(tab, [("Ana", 40)])
  tab.type("Ashore from (ship time)", "08:00")
  tab.type("All aboard (ship time)", "17:00")
  tab.click("Continue")
  expect tab.texts(css("form .alert")) == ["How does island time compare with the ship's?"]
  tab.type("Island time is", "1 hour ahead of ship time")
  tab.type("All aboard (ship time)", "04:30")
  tab.click("Continue")
  expect tab.is_visible("All aboard has to be later in the day than going ashore.")
  tab.type("All aboard (ship time)", "16:30")
  tab.type("Be at the pier", "45 minutes early")
  expect tab.texts(css("figcaption")) == ["3:45 pm ship time", "4:45 pm island time"]
  expect tab.attribute(css(".island-time .hour-hand"), "transform") == "rotate(142)"
  tab.click("Continue")
  expect headline(tab) != hours_question
}

test "an all-aboard time that's lost in a reload isn't replaced by a later one" {
  tab = open_tab("/")
  introduce(tab, [("Ana", 40)])
  tab.type("All aboard (ship time)", "14:00")
  tab.reload()
  tab.type("Ashore from (ship time)", "08:00")
  tab.type("Island time is", "the same as ship time")
  tab.click("Continue")
  expect tab.texts(css(".topic-hours p")) == []
  expect tab.texts(css("form .alert")) == ["When is all aboard?"]
}

test "hours are noted just when every fact about the ship has been given" {
  facts = [
    ("Ashore from (ship time)", "09:00"),
    ("All aboard (ship time)", "15:00"),
    ("Island time is", "the same as ship time"),
  ]
  is_given = [each(false, true), each(false, true), each(false, true)]
  tab = open_tab("/")
  introduce(tab, [("Ana", 40)])
  for i, (field, answer) in facts {
    if is_given[i] { tab.type(field, answer) }
  }

  tab.click("Continue")
  expect (visitor.saved(tab).call is none) == is_given.has(false)
}

test "no screen runs off the side of a phone" {
  set_time_limit(120s)
  tab = open_tab("/")
  tab.resize(360, 740)
  expect not tab.overflows_horizontally(css("html"))
  visitor.bring_sample_family(tab)
  expect not tab.overflows_horizontally(css("html"))
  visitor.bring_largest_party(tab)
  expect tab.is_visible("Print") and not tab.overflows_horizontally(css("html"))
  visitor.change_budget(tab, "800")
  expect tab.count(css(".offer")) == 2 and not tab.overflows_horizontally(css("html"))
  visitor.change_aboard(tab, ["Alexandria-Josephine", "Bo"])
  expect tab.is_visible(css(".aboard")) and not tab.overflows_horizontally(css("html"))
  tab.click("Change staying aboard")
  expect not tab.overflows_horizontally(css("html"))
}

test "clicking and typing at random never breaks the page" {
  set_time_limit(120s)
  tab = open_tab("/")
  if each(false, true) { visitor.plan_a_split_day(tab) }
  tab.run_random_steps(60)
}
