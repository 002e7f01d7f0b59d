import test_tabs { css, open_tab }
import ../visitor { plan_a_split_day }

test "the map starts with every place, and ends with the day's own routes" with test_tabs {
  tab = open_tab("/")
  expect tab.count(css(".pin")) == 13 and tab.count(css(".route")) == 0
  plan_a_split_day(tab)
  expect tab.texts(css(".pin text")) == ["Pelican Marina", "Sugar Bay", "Mill Halt", "Lunch"]

  // The pier is at (132, 296), Mill Halt at (262, 254), the wharf at (146, 214) and the bay at
  // (236, 326).
  expect tab.attribute(css(".route.wish-history"), "d")
    == "M132 296 Q189 249 262 254 Q196 257 146 214"
  expect tab.attribute(css(".route.homeward"), "d") == "M146 214 Q213 252 236 326 Q178 331 132 296"
  tab.click("Stay together")
  expect tab.texts(css(".pin text")) == ["Pelican Marina", "Sugar Bay", "Lunch"]
}
