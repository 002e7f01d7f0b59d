const mum = Guest { name: "Mum", age: 40 }
const dad = Guest { name: "Dad", age: 41 }
const mia = Guest { name: "Mia", age: 6 }

fn family() -> Notes {
  var notes = Notes {}
  notes.record(:guests([mum, dad, mia]))
  notes.record(:facts(Map.of([mia], child => (child.name, Fact.approved_adults(["Mum", "Dad"])))))
  notes.record(:facts(Map.of([mia], child => (child.name, Fact.level(:swimming, :fair)))))
  notes
}

test "answers follow a name when the party is reordered or an age is corrected" {
  var notes = family()
  notes.record(:guests([Guest { ..mia, age: 7 }, dad, mum]))
  expect notes.party == [
    Person { name: "Mia", age: 7, approved_adults: ["Mum", "Dad"], swimming: :fair },
    Person { name: "Dad", age: 41 },
    Person { name: "Mum", age: 40 },
  ]
}

test "an adult who leaves the party isn't approved on coming back" {
  var notes = family()
  notes.record(:guests([mum, mia]))
  notes.record(:guests([mum, mia, dad]))
  expect notes.party[1].approved_adults == ["Mum"]
}

test "notes read back as they were saved" (notes: Notes) {
  expect json.try_decode<Notes>(json.encode(notes)) == notes
}
