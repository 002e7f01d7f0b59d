fn ship(text: Str) -> ShipTime { ShipTime.from_field(text) else panic("not a time") }

test "an island that's an hour ahead shows a later time than the ship does" {
  call = PortCall {
    ashore_from: ship("08:00"),
    all_aboard: ship("16:30"),
    hours_ahead: 1,
    margin: 45,
  }

  expect call.on_island(call.all_aboard).text() == "5:30 pm"
  expect call.on_ship(IslandTime { minutes: 12 * 60 }).text() == "11:00 am"
  expect call.back_by().text() == "3:45 pm"
}

test "noon and midnight are both twelve, and a time can cross midnight" {
  expect [0, 720, -30, 1470].map(clock_text) == ["12:00 am", "12:00 pm", "11:30 pm", "12:30 am"]
}

test "a time reads back from its field" {
  time = ShipTime { ship_minutes: each(0..1440) }
  expect ShipTime.from_field(time.for_field()) == time
}

expect ShipTime.from_field(each("", "8", "24:00", "10:60", "-1:00", "a:b")) is none
expect [45, 60, 135].map(duration_text) == ["45 min", "1 h", "2 h 15 min"]
