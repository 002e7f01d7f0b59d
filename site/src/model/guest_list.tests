fn read_rows(rows: [(Str, Str)]) -> List<Guest> {
  read_guests(rows.map(((name, age)) => Entry { id: 0, name, age }))
}

expect read_rows([(" Ana ", " 18"), ("", "")]) == [Guest { name: "Ana", age: 18 }]
expect read_rows([("", "")]) fails Problem { message: "I need at least one name to begin." }
expect read_rows([("", "4")]) fails Problem { message: "One of you has an age but no name." }
expect read_rows([("Ana", each("", "4.5", "-1", "121"))]) fails Problem { .. }
expect read_rows([("Zoé", "40"), ("ZOÉ", "9")]) fails Problem { .. }
expect read_rows([("Sam R", "40"), ("Sam  R", "70")]) fails Problem { .. }
expect read_rows([("Leo", "17")]) fails Problem { .. }

test "ten people are accepted, and eleven aren't" {
  entries = List.filled_by(11, id => Entry { id, name: "P{id}", age: "{id + 9}" })
  expect read_guests(entries[..10]).size == 10
  expect read_guests(entries) fails Problem { message: "I can plan for up to 10 people." }
}
