import ./plan { max_groups }
import ./rules
import ./samples { best_plan, random_trip }

test "in any day, each strand has a row of its own inside the picture" (seed: u32) {
  trip = random_trip(seed, 1 + seed % 10)
  planned = best_plan(trip, max_groups) else return
  day = rules.approve(trip, planned) else panic("the plan breaks a rule")
  layout = Layout(day)
  expect layout.hours().all(hour => left_edge <= layout.x(hour) <= right_edge)
  for leg in day.plan.legs {
    rows = trip.ashore.map(person => layout.y_on_tour(leg, person))
    expect rows.all(y => axis_height < y < layout.height - axis_height)
    expect rows.all(y => rows.count(other => (other - y).abs() < strand_gap) == 1)
  }
}
