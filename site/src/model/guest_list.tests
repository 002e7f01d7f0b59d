fn read_rows(rows: [(Str, Str)]) -> List<Guest> {
  read_guests(rows.map(((name, age)) => Entry { id: 0, name, age }))
}

expect read_rows([(" Ana ", " 18"), ("", "")]) == [Guest { name: "Ana", age: 18 }]
expect read_rows([("", "")]) fails Problem { message: "I need at least one name to begin." }
expect read_rows([("", "4")]) fails Problem { message: "One of you has an age but no name." }
expect read_rows([("Ana", each("", "4.5", "-1", "121"))]) fails Problem { .. }
expect read_rows([("Zoé", "40"), ("ZOÉ", "9")]) fails Problem { .. }
expect read_rows([("Sam R", "40"), ("Sam  R", "70")]) fails Problem { .. }
expect read_rows([("Leo", "17")]) fails Problem { .. }

test "ten people are accepted, and eleven aren't" {
  entries = List.filled_by(11, id => Entry { id, name: "P{id}", age: "{id + 9}" })
  expect read_guests(entries[..10]).size == 10
  expect read_guests(entries) fails Problem { message: "I can plan for up to 10 people." }
}

test "what can't be seen neither makes a name nor tells two apart" {
  unseen = each(" ", "\t", "\u{a0}", "\u{ad}", "\u{200b}", "\u{200e}", "\u{2060}", "\u{feff}")
  twin = each("{unseen}Sam R", "Sam{unseen} R", "Sam {unseen}R", "Sam R{unseen}")
  expect read_rows([(twin, "70"), ("Sam T", "40"), ("SamR", "9")]).size == 3
  expect read_rows([(twin, "70"), ("Sam R", "40")]) fails Problem {
    message: "Two of you are called Sam R. Add an initial so I can tell you apart.",
  }

  expect read_rows([(unseen, "40")]) fails Problem { message: "One of you has an age but no name." }
}
