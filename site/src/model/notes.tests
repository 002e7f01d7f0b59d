const mum = Guest { name: "Mum", age: 40 }
const dad = Guest { name: "Dad", age: 41 }
const mia = Guest { name: "Mia", age: 6 }

fn known(guests: [Guest]) -> List<Guest> { guests.map(guest => Guest { ..guest, is_known: true }) }

fn family() -> Notes {
  var notes = Notes {}
  notes.change_party([mum, dad, mia])
  notes.record(:facts(Map.of([mia], child => (child.name, Fact.approved_adults(["Mum", "Dad"])))))
  notes.record(:facts(Map.of([mia], child => (child.name, Fact.level(:swimming, :fair)))))
  notes
}

test "answers follow a person when the party is reordered or an age is corrected" {
  var notes = family()
  notes.change_party(known([Guest { ..mia, age: 7 }, dad, mum]))
  expect notes.party == [
    Person { name: "Mia", age: 7, approved_adults: ["Mum", "Dad"], swimming: :fair },
    Person { name: "Dad", age: 41 },
    Person { name: "Mum", age: 40 },
  ]
}

test "an adult who leaves the party isn't approved on coming back" {
  var notes = family()
  notes.change_party(known([mum, mia]))
  notes.change_party(known([mum, mia]) + [dad])
  expect notes.party[1].approved_adults == ["Mum"]
}

test "a child who is changed to an adult is a new person, and so is the reverse" {
  var notes = family()
  notes.change_party(known([mum, Guest { ..dad, age: 17 }, Guest { ..mia, age: 17 }]))
  expect notes.party[2]
    == Person { name: "Mia", age: 17, approved_adults: ["Mum"], swimming: :fair }
  notes.change_party(known([mum, dad, Guest { ..mia, age: 18 }]))
  expect notes.party[2] == Person { name: "Mia", age: 18 }
}

test "a child whose age is corrected to under three no longer has a wish" {
  var notes = family()
  notes.record(:facts(Map.of([mia], child => (child.name, Fact.wish(:beach)))))
  notes.change_party(known([mum, dad, Guest { ..mia, age: 3 }]))
  expect notes.party[2].wish == Wish.beach
  notes.change_party(known([mum, dad, Guest { ..mia, age: 2 }]))
  expect notes.party[2].wish is none
}

fn family_with_aboard(names: List<Text>) -> Notes {
  var notes = family()
  notes.record(:staying_aboard(names))
  expect notes == Notes { ..family(), staying_aboard: names }
  notes
}

test "ticks that leave nobody ashore, or a child with no adult, are refused" {
  (names, objection): (List<Text>, Objection) = each(
    (["Mum", "Dad", "Mia"], :nobody_ashore),
    (["Mum", "Dad"], :only_children_ashore),
    (["Mia"], :only_children_aboard),
  )
  var notes = family_with_aboard(["Dad"])
  expect notes.objection_to(names) == objection
  notes.record(:staying_aboard(names))
  expect notes == family_with_aboard(["Dad"])
}

test "a tick follows its person, and doesn't pass to a newcomer of the same name" {
  var notes = family_with_aboard(["Dad", "Mia"])
  notes.change_party(known([Guest { ..mia, age: 7 }, Guest { ..dad, age: 42 }, mum]))
  expect notes.aboard().map(person => person.name) == ["Mia", "Dad"]
  notes.change_party(known([mum, dad]) + [each(mia, Guest { ..mia, age: 18, is_known: true })])
  expect notes.staying_aboard == ["Dad"]
}

test "a change to the party that leaves nobody ashore, or a child with no adult, clears the ticks" {
  (names, remaining): (List<Text>, List<Guest>) = each(
    (["Dad", "Mia"], [dad, mia]),
    (["Dad"], [dad, mia]),
    (["Dad", "Mia"], [mum, mia]),
    (["Dad", "Mia"], [mum, Guest { ..dad, age: 17 }, mia]),
  )
  var notes = family_with_aboard(names)
  notes.change_party(known(remaining))
  expect notes.staying_aboard == []
}

test "notes read back as they were saved" (notes: Notes) {
  expect json.try_decode<Notes>(json.encode(notes)) == notes
}
