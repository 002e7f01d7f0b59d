const mum = Guest { name: "Mum", age: 40 }
const dad = Guest { name: "Dad", age: 41 }
const mia = Guest { name: "Mia", age: 6 }

fn known(guests: [Guest]) -> List<Guest> { guests.map(guest => Guest { ..guest, is_known: true }) }

fn family() -> Notes {
  var notes = Notes {}
  notes.record(:guests([mum, dad, mia]))
  notes.record(:facts(Map.of([mia], child => (child.name, Fact.approved_adults(["Mum", "Dad"])))))
  notes.record(:facts(Map.of([mia], child => (child.name, Fact.level(:swimming, :fair)))))
  notes
}

test "answers follow a person when the party is reordered or an age is corrected" {
  var notes = family()
  notes.record(:guests(known([Guest { ..mia, age: 7 }, dad, mum])))
  expect notes.party == [
    Person { name: "Mia", age: 7, approved_adults: ["Mum", "Dad"], swimming: :fair },
    Person { name: "Dad", age: 41 },
    Person { name: "Mum", age: 40 },
  ]
}

test "an adult who leaves the party isn't approved on coming back" {
  var notes = family()
  notes.record(:guests(known([mum, mia])))
  notes.record(:guests(known([mum, mia]) + [dad]))
  expect notes.party[1].approved_adults == ["Mum"]
}

test "a child who is changed to an adult is a new person, and so is the reverse" {
  var notes = family()
  notes.record(:guests(known([mum, Guest { ..dad, age: 17 }, Guest { ..mia, age: 17 }])))
  expect notes.party[2]
    == Person { name: "Mia", age: 17, approved_adults: ["Mum"], swimming: :fair }
  notes.record(:guests(known([mum, dad, Guest { ..mia, age: 18 }])))
  expect notes.party[2] == Person { name: "Mia", age: 18 }
}

test "a child whose age is corrected to under three no longer has a wish" {
  var notes = family()
  notes.record(:facts(Map.of([mia], child => (child.name, Fact.wish(:beach)))))
  notes.record(:guests(known([mum, dad, Guest { ..mia, age: 3 }])))
  expect notes.party[2].wish == Wish.beach
  notes.record(:guests(known([mum, dad, Guest { ..mia, age: 2 }])))
  expect notes.party[2].wish is none
}

test "notes read back as they were saved" (notes: Notes) {
  expect json.try_decode<Notes>(json.encode(notes)) == notes
}
