test "the zip line takes ages 10 to 70, and nobody outside them" {
  expect [9, 10, 70, 71].map(age => Tour.zip_line.takes_age(age)) == [false, true, true, false]
}

test "a swimmer who hasn't been asked might go to the reef, but isn't taken yet" {
  ana = Person { name: "Ana", age: 40 }
  expect Tour.reef.might_take(ana) and not Tour.reef.takes(ana)
  expect Tour.reef.must_ask(ana, :swimming) and not Tour.reef.must_ask(ana, :walking)
  expect Tour.reef.takes(Person { ..ana, swimming: :strong })
  expect not Tour.reef.might_take(Person { ..ana, swimming: :fair })
  expect Tour.cove.takes(Person { ..ana, swimming: :fair })
}

test "a tour with no limits takes anyone, with no questions" (person: Person) {
  expect Tour.all.filter(tour => tour.has_no_limits()).all(tour => tour.takes(person))
}

test "each tour's departures are in order" {
  expect departures(each(Tour.all)).is_sorted_by(time => time.minutes)
}
