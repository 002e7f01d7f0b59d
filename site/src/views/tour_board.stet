// Every tour, with its limits and how it stands for this party.
import fields
import icons { Icon }
import extra/data_table
import ../desk
import ../model/clock { duration_text }
import ../model/island { lunch_places }
import ../model/party { Skill }
import ../model/plan { Trip }
import ../model/prices
import ../model/timetable
import ../model/tours { Tour, departures, limits }
import ../model/words
import ./symbols { wish_icon }

data Listing {
  tour: Tour,
  title: Text,
  limits: Text,
  starts: Text,
  minutes: Int,
  dollars: Int,
  prospect: Text,
  is_booked: Bool,
}

pub Listing is fields.Fields

fn listing(tour: Tour, trip: Trip?, booked: [Tour]) -> Listing {
  standing = trip.map(known => prospect(known, tour)) else "Ask at the desk"
  Listing {
    tour,
    title: tour.title,
    limits: limits_text(tour),
    starts: starting_times(tour),
    minutes: tour.minutes,
    dollars: tour.dollars,
    prospect: if booked.has(tour) { "In your day" } else { standing },
    is_booked: booked.has(tour),
  }
}

fn limits_text(tour: Tour) -> Text {
  limit = limits(tour)
  ages: Text = match (limit.min_age, limit.max_age) {
    (youngest, some(oldest)) => "Ages {youngest} to {oldest}"
    (0, none) => "All ages"
    (youngest, none) => "Ages {youngest} and up"
  }

  demands = Skill.all.filter_map(skill => ", {try words.demand(skill, tour.needs(skill))}")
  ages + demands.join("")
}

// What's known so far about whether this party can take the tour.
fn prospect(trip: Trip, tour: Tour) -> Text {
  if not timetable.fits_the_day(trip.call, tour) { return "Doesn't fit your hours" }
  if not timetable.open_tours(trip).has(tour) { return "Skipped" }
  barred = trip.ashore.filter(person => not tour.might_take(person))
  if not barred.is_empty() { return "Not for {words.names(barred)}" }
  unknown = Skill.all.filter(skill => trip.ashore.any(person => tour.must_ask(person, skill)))
  if unknown.is_empty() { return "Open to all of you" }
  "Depends on {words.in_prose(unknown.map(skill => "{skill.name}"))}"
}

fn starting_times(tour: Tour) -> Text {
  times = departures(tour).map(time => time.text())
  if times.size <= 4 { return times.join(", ") }
  "{times.size} times, {times[0]} to {times[times.size - 1]}"
}

pub view TourBoard() {
  live booked = desk.shown_day?.plan.tours() else []
  live listings = Tour.all.map(tour => listing(tour, desk.told.trip(), @booked))
  live columns = [
    data_table.column("title", "Tour"),
    data_table.column("limits", "Limits", sortable: false, cell_class: "wrap"),
    data_table.column("starts", "Starts (island time)", sortable: false, cell_class: "wrap"),
    data_table.column("minutes", "Length"),
    data_table.column("dollars", "Price"),
    data_table.column("prospect", "For your party", cell_class: "wrap"),
    data_table.actions_column("Skip or restore", width: 96),
  ]
  live board = data_table.table(@listings, row => row.tour.name, @columns)

  <section class="panel board">
    <h2>"Today's tours"</h2>
    <data_table.Table table={@board} label="Today's tours">
      view cell(row, field) {
        match field {
          "title" => <b class="wish-{row.tour.wish.name}">
            <Icon name={wish_icon(row.tour.wish)}/>{row.title}
          </b>
          "minutes" => "{duration_text(row.minutes)}"
          "dollars" => if row.dollars == 0 { "Free" } else { "${row.dollars}" }
          "prospect" => <span class="prospect" class.booked={row.is_booked}>{row.prospect}</span>
          "actions" => <SkipButton tour={row.tour}/>
          else => "{@board.cell_text(row, field)}"
        }
      }
    </data_table.Table>
    <PriceList/>
    <small class="muted">"St. Odile and its tours are imaginary."</small>
  </section>
}

view PriceList() {
  lunches = lunch_places.sorted_by(prices.lunch_price).map(place => {
    "{words.dollars(prices.lunch_price(place))} at {place.label}"
  })

  <ul class="prices">
    <li>"Tours and lunch are priced per person. Lunch is {words.in_prose(lunches)}."</li>
    <li>
      "For both, under {prices.youngest_who_pays} is free, "
      "and {prices.youngest_who_pays} to {prices.youngest_at_full_price - 1} pays half, "
      "rounded up to a dollar."
    </li>
    <li>
      "Each group takes one van, whatever its size, "
      "at {words.dollars(prices.van_dollars_a_minute)} for each minute of each ride. "
      "Checking in and waiting are free."
    </li>
  </ul>
}

view SkipButton(tour: Tour) {
  if desk.told.call is none or not tour.can_be_skipped() { return }

  is_skipped = desk.told.skipped.has(tour)
  verb = if is_skipped { "Restore" } else { "Skip" }

  <button
    class="small"
    aria-label="{verb} {tour.title}"
    on.click={desk.set_skipped(tour, not is_skipped)}
  >
    {verb}
  </button>
}
