const mum = Person { name: "Mum", age: 40, wish: :thrills, will_separate: true }
const dad = Person { name: "Dad", age: 41, wish: :thrills, will_separate: true }
const baby = Person { name: "Baby", age: 1, approved_adults: ["Mum", "Dad"], will_separate: true }

fn described(ashore: [Person], tours: [Tour], max_groups: Int) -> List<Text> {
  find(ashore, tours, max_groups).map(lineup => {
    lineup.seatings
      .map(seating => {
        names = lineups.members(ashore, seating.people).map(person => person.name)
        "{seating.tour?.name else "nothing"}: {names.join(" ")}"
      })
      .join(", ")
  })
}

test "either parent can ride the zip line while the other minds the baby" {
  expect described([mum, dad, baby], [:zip_line, :beach], 2) == [
    "nothing: Mum Dad Baby",
    "beach: Mum Dad Baby",
    "zip_line: Dad, beach: Mum Baby",
    "zip_line: Mum, beach: Dad Baby",
  ]
}

test "a tour with limits isn't lined up unless someone wishes for it" {
  expect described([mum, dad], [:reef, :zip_line], 3) == ["nothing: Mum Dad", "zip_line: Mum Dad"]
}

test "someone who wishes for neither tour goes on the one that takes less effort" {
  sailor = Person { name: "Sailor", age: 30, wish: :animals, will_separate: true }
  gran = Person { name: "Gran", age: 70, will_separate: true }
  people = [mum, dad, sailor, Person { ..sailor, name: "Mate" }, gran]
  expect described(people, [:zip_line, :dolphins], 2).last()
    == "zip_line: Mum Dad, dolphins: Sailor Mate Gran"
}

test "in a split, they take the harder one sooner than leave someone to go alone" {
  sailor = Person { name: "Sailor", age: 30, wish: :animals, will_separate: true }
  gran = Person { name: "Gran", age: 70, will_separate: true }
  people = [mum, sailor, Person { ..sailor, name: "Mate" }, gran]
  expect described(people, [:zip_line, :dolphins], 2).last()
    == "zip_line: Mum Gran, dolphins: Sailor Mate"
}
