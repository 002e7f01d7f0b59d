// Generated parties answer through the real forms, which no claim covers.
import test_tabs { BrowserTab, css, open_tab }
import ../model/interview
import ../model/notes { Notes }
import ../model/party { Person, Skill, Wish }
import ../model/plan { Trip }
import ../model/samples { random_budget, random_trip }
import ../model/words
import ../visitor { budget_field, change_age, introduce, saved }

with test_tabs

// The labels are written out, so that it shows if one of them comes to mean another level.
fn ability(person: Person, skill: Skill) -> Str {
  match (skill, person.swimming, person.walking) {
    (:swimming, some(:strong), _) => "Strong swimmer"
    (:swimming, some(:fair), _) => "Swims with a vest"
    (:swimming, _, _) => "Doesn't swim"
    (:walking, _, some(:strong)) => "Steep trails"
    (:walking, _, some(:fair)) => "An easy mile"
    (:walking, _, _) => "Little or no walking"
  }
}

// Introduces the party, and returns what has then been said.
fn begin_interview(tab: BrowserTab, truth: Trip) -> Notes {
  introduce(tab, truth.ashore.map(person => (person.name[..], Int(person.age))))
  Notes { party: truth.ashore.map(it => Person { name: it.name, age: it.age }) }
}

// Fills in the form that's showing, and writes the same answers in `said`. Returns false if the
// interview is over.
fn fill_in_form(tab: BrowserTab, truth: Trip, edit said: Notes) -> Bool {
  var people: List<Person> = said.party
  match interview.next_step(said) {
    :ask_approved_adults => for i, child in truth.ashore {
      for adult in truth.ashore.filter(it => child.approved_adults.has(it.name)) {
        tab.click("{child.name}: {adult.name}")
        people[i].approved_adults.push(adult.name)
      }
    }
    :ask_hours => {
      tab.type("Ashore from (ship time)", truth.call.ashore_from.for_field())
      tab.type("All aboard (ship time)", truth.call.all_aboard.for_field())
      tab.type("Island time is", words.clock_difference(truth.call.hours_ahead))
      tab.type("Be at the pier", "{truth.call.margin} minutes early")
      said.call = truth.call
    }
    :ask_wishes(trip) => {
      for i, person in truth.ashore {
        offered = interview.wishes_on_offer(trip, person)
        if offered.is_empty() { continue }
        wish = offered.first_where(it => person.wish == it) else Wish.anything
        tab.click("{person.name}: {wish.label}")
        people[i].wish = wish
      }

      if truth.budget is some(budget) { tab.type(budget_field, "{budget}") }
      said.budget = truth.budget
    }
    :ask_skill(check) => {
      expect tab.texts(css(".who b")) == check.people.map(person => person.name)
      expect tab.texts(css(".speech b")) == [check.tour.title]
      for i, person in truth.ashore {
        if not check.people.any(asked => asked.name == person.name) { continue }
        tab.click("{person.name}: {ability(person, check.skill)}")
        match check.skill {
          :swimming => people[i].swimming = person.swimming
          :walking => people[i].walking = person.walking
        }
      }
    }
    :ask_who_would_separate(_, hope) => {
      expect tab.texts(css(".speech b")).last() == "{hope.wishes_granted()}"
      for i, person in truth.ashore {
        answer = if person.will_separate == true {
          "Happy to split off"
        } else {
          "Would rather not"
        }

        tab.click("{person.name}: {answer}")
        people[i].will_separate = person.will_separate
      }
    }
    :ask_party => panic("the party has been introduced")
    :recommend(_) | :no_money(_) | :no_time => return false
  }

  said.party = people
  true
}

test "after each form, the notes hold just what the party has said" (seed: u32) {
  set_time_limit(120s)
  budget = if seed % 5 < 3 { none } else { some(random_budget(seed)) }
  truth = Trip { ..random_trip(seed, 1 + seed % 6), budget }
  tab = open_tab("/")
  var said = begin_interview(tab, truth)
  expect saved(tab) == said
  while fill_in_form(tab, truth, edit said) {
    tab.click("Continue")
    expect saved(tab) == said
  }

  expect tab.is_visible("Print") == (interview.next_step(said) is :recommend(_))
}

type Detour = look_at_party | send_party | skip_a_tour | save_in_another_tab

// None of these leaves the notes any different.
fn take_detour(tab: BrowserTab, other: BrowserTab, detour: Detour) {
  match detour {
    :look_at_party | :send_party => {
      tab.click("Change party")
      expect not tab.is_visible("Continue") and tab.has_text(css("h2:focus"), "Who's coming")
      tab.click(if detour == :send_party { "That's all of us" } else { "Leave it as it was" })
      expect tab.is_focused(css(".speech h2"))
    }
    // Tours can only be skipped once the hours are known.
    :skip_a_tour => if saved(tab).call is not none {
      tab.click("Skip Rum distillery")
      tab.click("Restore Rum distillery")
    }
    :save_in_another_tab => for age in [42, 41] { change_age(other, 2, age) }
  }
}

test "every form keeps what was entered in it through every detour" {
  set_time_limit(120s)
  detour = each(Detour.all)
  truth = Trip {
    ashore: [
      Person {
        name: "Ana",
        age: 75,
        wish: :thrills,
        swimming: :fair,
        walking: :strong,
        will_separate: true,
      },
      Person { name: "Ben", age: 41, wish: :beach, will_separate: true },
      Person { name: "Mia", age: 4, approved_adults: ["Ben"], wish: :beach, will_separate: false },
    ],
    call: samples.port_call("07:30", "18:00", hours_ahead: -1, margin: 90),
    budget: 900,
  }

  (tab, other) = (open_tab("/"), open_tab("/"))
  var said = begin_interview(tab, truth)
  while fill_in_form(tab, truth, edit said) {
    take_detour(tab, other, detour)
    tab.click("Continue")
    expect saved(tab) == said
  }

  // So each kind of question came up.
  expect said.party == truth.ashore
}
