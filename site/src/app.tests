import test_tabs { css, open_tab, role }
import ./visitor { headline, introduce }

with test_tabs

const welcome = "Welcome to St. Odile! Who's coming ashore?"

test "a half-filled row is pointed out, and the others are kept" {
  tab = open_tab("/")
  tab.type("Name 2", "Ben")
  introduce(tab, [("Ana", 40)])
  expect tab.texts(css("form .alert")) == ["How old is Ben? Give whole years, from 0 to 120."]
  tab.click("Remove person 2")
  expect tab.value("Name 1") == "Ana" and tab.value("Name 2") == ""
  tab.click("That's all of us")
  tab.reload()
  expect headline(tab) != welcome
}

test "the form stops at ten people" {
  tab = open_tab("/")
  expect headline(tab) == welcome
  for _ in 0..7 { tab.click("Add a person") }
  expect tab.is_focused("Name 10") and not tab.is_visible("Add a person")
}
