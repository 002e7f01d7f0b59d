import ./party { Level }
import ./plan { Booking, Meeting }
import ./samples { island_time, port_call }

fn may_hope_for_the_reef(person: Person) -> Bool {
  leg = Leg {
    from: Meeting { place: :pier, time: island_time(9) },
    groups: [
      Group { members: [person], booking: Booking { tour: :reef, starts: island_time(9, 45) } },
    ],
    to: Meeting { place: :pier, time: island_time(13) },
  }

  at_best(Trip { ashore: [person], call: port_call("08:00", "17:00") }, Plan { legs: [leg] })
    is not none
}

test "a hope may suppose an answer, but not overrule one" {
  ana = Person { name: "Ana", age: 40 }
  expect may_hope_for_the_reef(ana)
  expect not may_hope_for_the_reef(Person { ..ana, swimming: Level.fair })
}
