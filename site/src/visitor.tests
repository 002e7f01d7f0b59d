// Steps that the page's tests share.
import test_tabs { BrowserTab, css }

pub fn headline(tab: BrowserTab) -> Text { tab.texts(css("#agent")).join("") }

pub fn introduce(tab: BrowserTab, people: [(Str, Int)]) {
  for i, (name, age) in people {
    if i >= 3 { tab.click("Add a person") }
    tab.type("Name {i + 1}", name)
    tab.type("Age {i + 1}", "{age}")
  }

  tab.click("That's all of us")
}

// Picks answers such as "Ana: Beach", and sends the form.
pub fn reply(tab: BrowserTab, answers: [Str]) {
  for answer in answers { tab.click(answer) }
  tab.click("Continue")
}
