import test_tabs { css, open_tab }
import ../visitor { plan_a_split_day }

with test_tabs

// The sample day is drawn from 9:05 am to 6:15 pm on the island, across 564 units from 56.
fn x(hour: Int, minute: Int) -> Int { 56 + (hour * 60 + minute - 545) * 564 / 550 }

test "the timeline puts each tour, strand and hour where the schedule says" {
  tab = open_tab("/")
  plan_a_split_day(tab)
  expect tab.texts(css(".hour.ship-time")).first() == "9 am"
  expect tab.texts(css(".hour.island-time")).first() == "10 am"
  expect tab.attribute(css(".margin rect"), "x") == "{x(17, 0)}"
  expect tab.attribute(css(".lunch .block"), "x") == "{x(12, 30)}"

  railway = css(".tour.wish-history .block")
  expect tab.attribute(railway, "x") == "{x(10, 15)}"
  expect tab.attribute(railway, "width") == "{x(11, 45) - x(10, 15)}"
  expect tab.texts(css(".tour.wish-history .name")) == ["Walter", "Dana"]

  // Dana wished for the beach, and her strand passes through her name on the train.
  baseline = tab.attribute(css(".tour.wish-history .name", text: "Dana"), "y")?.to_int() else 0
  strand = tab.attribute(css(".strand.wish-beach path"), "d") else ""
  expect strand.contains("{x(10, 15)} {baseline - 4} H{x(11, 45)}")
}

test "a late sailing is left off, so that it doesn't squeeze the day" {
  tab = open_tab("/")
  plan_a_split_day(tab)
  tab.click("Change ship's hours")
  tab.type("All aboard (ship time)", "23:00")
  tab.click("Continue")
  expect tab.count(css(".margin")) == 0 and tab.count(css(".strand")) == 6
}
