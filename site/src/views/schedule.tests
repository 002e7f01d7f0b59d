// Reads whole generated days back from the page, and compares them with the checked Day. What's
// expected is written here without itinerary.stet, words.stet or the clocks' own text.
import test_tabs { BrowserTab, css, open_tab }
import ../model/exhaustive { fare, lunch_bill, taxi_minutes, van_bill }
import ../model/interview
import ../model/notes { Notes }
import ../model/party { Person, Wish }
import ../model/plan { Group, Leg, Trip }
import ../model/rules { Day }
import ../model/samples { random_budget, random_family, random_trip, with_random_ticks }
import ../visitor { offers, store_notes }

with test_tabs

type Line =
  | aboard(Text)
  | meeting(what: Text, minutes: Int)
  | tour(title: Text, members: List<Person>)
  | ride(title: Text, members: List<Person>)
  | escort(Text)
  | stop(what: Text, minutes: Int)
  | group_cost(Text)
  | lunch_cost(Text)

fn lines_of(day: Day) -> List<Line> {
  (call, first) = (day.trip.call, day.plan.legs[0])
  var lines: List<Line> = [:meeting("Meet at the pier", first.from.time.minutes)]
  if not day.trip.staying_aboard.is_empty() {
    lines.insert(0, :aboard("Staying aboard: {listed(day.trip.staying_aboard)}"))
  }

  for leg in day.plan.legs {
    if leg != first {
      lines.push(:meeting("Lunch ends", leg.from.time.minutes))
      lines.push(:lunch_cost("Lunch ${lunch_bill(day.trip.ashore, leg.from.place)}"))
    }

    for group in leg.groups { lines.append(lines_of_group(leg, group)) }
    lines.push(match leg.to.place {
      :pier => :meeting("Everyone is back at the pier", leg.to.time.minutes)
      else => :meeting("Lunch at {leg.to.place.label}", leg.to.time.minutes)
    })
  }

  lines + [Line.meeting("All aboard", call.all_aboard.ship_minutes + 60 * call.hours_ahead)]
}

fn lines_of_group(leg: Leg, group: Group) -> List<Line> {
  destination = if leg.to.place == :pier { "the pier" } else { "lunch" }
  escorts = group.members.filter(member => member.age < 18).map(child => {
    adults = group.members.filter(it => it.age >= 18 and child.approved_adults.has(it.name))
    Line.escort("{child.name} is with {listed(adults)}")
  })

  van = van_bill(leg.from.place, group.booking?.tour, leg.to.place)
  booking = group.booking else {
    ride = Line.ride("Straight to {destination}", group.members)
    return [ride] + escorts + [Line.group_cost("Van ${van}")]
  }

  (tour, starts) = (booking.tour, booking.starts.minutes)
  stops: List<Line> = [
    :stop("Set off by", starts - 10 - taxi_minutes(leg.from.place, tour.place)),
    :stop("Starts", starts),
    :stop("Ends", starts + tour.minutes),
    :stop("Reach {destination}", starts + tour.minutes + taxi_minutes(tour.place, leg.to.place)),
  ]
  fares = group.members.sum(member => fare(member, tour.dollars))
  cost = Line.group_cost("Tour ${fares}, van ${van}")
  [Line.tour(tour.title, group.members)] + escorts + stops + [cost]
}

fn listed(people: [Person]) -> Text {
  match people {
    [only] => only.name
    [one, other] => "{one.name} and {other.name}"
    else => "{people[0].name}, {listed(people[1..])}"
  }
}

fn reading(minutes: Int) -> Text {
  hour = minutes.floor_div(60).floor_mod(24)
  on_dial = if hour % 12 == 0 { 12 } else { hour % 12 }
  "{on_dial}:{minutes.floor_mod(60).zero_pad(2)} {if hour < 12 { "am" } else { "pm" }}"
}

// The total and its parts.
fn costs(day: Day) -> (Text, Text) {
  var tours = 0, vans = 0, lunch = 0
  for leg in day.plan.legs {
    if leg.to.place != :pier { lunch += lunch_bill(day.trip.ashore, leg.to.place) }
    for group in leg.groups {
      tours += group.members.sum(member => fare(member, group.booking?.tour.dollars else 0))
      vans += van_bill(leg.from.place, group.booking?.tour, leg.to.place)
    }
  }

  (
    "${(tours + vans + lunch).with_commas()}",
    "tours ${tours.with_commas()}, vans ${vans} and lunch ${lunch}",
  )
}

fn expect_schedule(tab: BrowserTab, day: Day) {
  ahead = 60 * day.trip.call.hours_ahead
  var expected = List<Text>(), prices = List<Text>(), is_on_tour = false
  for line in lines_of(day) {
    match line {
      :aboard(text) => expected.push(text)
      :meeting(what, minutes) | :stop(what, minutes) =>
        expected.push("{what} {reading(minutes - ahead)} ship time, {reading(minutes)} island time")
      :tour(title, members) => {
        is_on_tour = true
        expected.push(title)
        expected.append(members.map(member => member.name))
      }
      :ride(title, _) => {
        is_on_tour = false
        expected.push(title)
      }
      :escort(text) => if is_on_tour { expected.push(text) }
      :group_cost(text) | :lunch_cost(text) => prices.push(text)
    }
  }

  shown = tab.texts(css(".schedule .stop, .outing h3, .members b, .escort, .schedule .aside"))
  splits =
    day.plan.legs.filter(leg => leg.groups.size > 1).map(leg => "In {leg.groups.size} groups")
  expect shown.filter(text => not text.starts_with("In ")) == expected
  expect shown.filter(text => text.starts_with("In ")) == splits
  expect tab.texts(css(".schedule .cost")) == prices
}

fn expect_message(tab: BrowserTab, day: Day) {
  ahead = 60 * day.trip.call.hours_ahead
  expected = lines_of(day).map(line => match line {
    :meeting(what, minutes) => "{what}: {reading(minutes - ahead)} ship, {reading(minutes)} island"
    :stop(what, minutes) => "- {what}: {reading(minutes - ahead)} ship, {reading(minutes)} island"
    :tour(title, members) | :ride(title, members) => "{title}: {listed(members)}"
    :escort(text) | :group_cost(text) => "- {text}"
    :aboard(text) | :lunch_cost(text) => text
  })

  differences = [
    "3 hours behind", "2 hours behind", "1 hour behind", "the same as", "1 hour ahead of",
    "2 hours ahead of", "3 hours ahead of",
  ]
  tab.click("Copy for the family chat")
  copied = tab.copied() else ""
  lines = copied.lines().filter(line => not line.is_empty())
  expect lines[1] == "Island time is {differences[day.trip.call.hours_ahead + 3]} ship time."
  (total, parts) = costs(day)
  expect lines[2..].join("\n") == "{expected.join("\n")}\nTotal {total}: {parts}"
}

fn expect_figures(tab: BrowserTab, day: Day) {
  (call, legs) = (day.trip.call, day.plan.legs)
  var pleased = Set<Text>(), on_tours = List<Text>()
  for group in legs.flat_map(leg => leg.groups) {
    tour = group.booking?.tour else continue
    for member in group.members {
      on_tours.push(member.name)
      if member.wish == tour.wish { pleased.add(member.name) }
    }
  }

  wishers =
    day.trip.ashore.filter(it => it.wish is some(wish) and wish != Wish.anything).map(it => it.name)
  missed = wishers.filter(name => not pleased.has(name))
  spare = call.all_aboard.ship_minutes + 60 * call.hours_ahead - legs[legs.size - 1].to.time.minutes
  units = [(spare / 60, "h"), (spare % 60, "min")].filter(((count, _)) => count > 0)
  (total, parts) = costs(day)
  var figures: List<Text> = [units.map(((count, unit)) => "{count} {unit}").join(" "), total, parts]
  if not wishers.is_empty() {
    figures.insert(0, "{wishers.size - missed.size} of {wishers.size}")
  }

  expect tab.texts(css(".figures dd")) == figures
  expect tab.texts(css(".missed b")) == missed
  expect tab.texts(css(".timeline .name")) == on_tours
}

fn expect_day(tab: BrowserTab, day: Day) {
  expect_schedule(tab, day)
  expect_message(tab, day)
  expect_figures(tab, day)
}

fn expect_advice(tab: BrowserTab, told: Notes) {
  store_notes(tab, told)
  :recommend(advice) = interview.next_step(told) else return
  less = advice.for_less.map(offer => "less ${offer.dollars.with_commas()}")
  more = advice.for_more.map(offer => "more ${offer.dollars.with_commas()}")
  expect offers(tab) == [less, more].filter_map(offer => offer)
  if advice.split is some(split) {
    tab.click("Split up")
    expect_day(tab, split.day)
    tab.click("Stay together")
  }

  expect_day(tab, advice.together.day)
}

// One day replaces another in the same tab, so anything that's left over would show.
test "the schedule, the message and the figures all give the checked day" (seed: u32) {
  set_time_limit(120s)
  tab = open_tab("/")
  on_a_budget = Trip { ..random_family(seed, 6), budget: random_budget(seed) }
  for trip in [random_trip(seed, 1 + seed % 10), random_trip(seed, 6), on_a_budget] {
    (call, skipped, budget) = (trip.call, trip.skipped, trip.budget)
    expect_advice(tab, Notes { party: trip.ashore, call, skipped, budget })
  }
}

test "so do they when some of the party stay aboard" (seed: u32) {
  set_time_limit(120s)
  trip = random_family(seed, 3 + seed % 5)
  told = Notes { party: trip.ashore, call: trip.call, skipped: trip.skipped }
  expect_advice(open_tab("/"), with_random_ticks(told, seed))
}

test "so do those of a day that's only lunch, has no lunch, or ends past the island's midnight" {
  (call, tours_and_legs) = each(
    (samples.port_call("11:20", "13:50"), (false, 2)),
    (samples.port_call("17:00", "22:00", hours_ahead: -3), (true, 1)),
    (samples.port_call("00:00", "23:59", hours_ahead: 3), (true, 2)),
  )
  told = Notes { party: random_trip(1, 6).ashore, call }
  :recommend(advice) = interview.next_step(told) else panic("no day")
  expect (advice.together.day.plan.tours().size > 0, advice.together.day.plan.legs.size)
    == tours_and_legs
  expect_advice(open_tab("/"), told)
}

test "the printout says who's aboard" {
  tab = open_tab("/")
  people = ["Ann", "Bob", "Cy"].map(name => Person { name, age: 40, wish: :beach })
  call = samples.port_call("08:00", "17:00")
  expect_advice(tab, Notes { party: people, call, staying_aboard: ["Cy", "Ann"] })
  tab.set_printing(true)
  expect tab.is_visible("Staying aboard: Ann and Cy") and not tab.is_visible("Celeste's notes")
}

test "lunch's two times have room between them, on a phone too" {
  set_time_limit(120s)
  tab = open_tab("/")
  tab.resize(each(360, 1280), 800)
  visitor.plan_a_split_day(tab)
  lunch = ".meeting:has(.cost) .stop:nth-child(2)"
  ship = tab.bounding_box(css("{lunch} .ship-time"))
  island = tab.bounding_box(css("{lunch} .island-time"))
  expect island.x - (ship.x + ship.width) >= 12
  expect not tab.overflows_horizontally(css("{lunch} .island-time"))
}
