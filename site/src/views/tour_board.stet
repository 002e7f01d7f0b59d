// Every tour, with its limits and how it stands for this party.
import fields
import icons { Icon }
import extra/data_table
import ../desk
import ../model/clock { duration_text }
import ../model/plan { Trip }
import ../model/reasons
import ../model/tours { Tour, departures }
import ./symbols { wish_icon }

data Listing {
  tour: Tour,
  title: Text,
  limits: Text,
  starts: Text,
  minutes: Int,
  dollars: Int,
  prospect: Text,
  is_booked: Bool,
}

pub Listing is fields.Fields

fn listing(tour: Tour, trip: Trip?, booked: [Tour]) -> Listing {
  prospect = trip.map(known => reasons.prospect(known, tour)) else "Ask at the desk"
  Listing {
    tour,
    title: tour.title,
    limits: reasons.limits_text(tour),
    starts: starting_times(tour),
    minutes: tour.minutes,
    dollars: tour.dollars,
    prospect: if booked.has(tour) { "In your day" } else { prospect },
    is_booked: booked.has(tour),
  }
}

fn starting_times(tour: Tour) -> Text {
  times = departures(tour).map(time => time.text())
  if times.size <= 4 { return times.join(", ") }
  "{times.size} times, {times[0]} to {times[times.size - 1]}"
}

pub view TourBoard() {
  live booked = desk.shown_day?.plan.tours() else []
  live listings = Tour.all.map(tour => listing(tour, desk.told.trip(), @booked))
  live columns = [
    data_table.column("title", "Tour"),
    data_table.column("limits", "Limits", sortable: false, cell_class: "wrap"),
    data_table.column("starts", "Starts (island time)", sortable: false, cell_class: "wrap"),
    data_table.column("minutes", "Length"),
    data_table.column("dollars", "Price"),
    data_table.column("prospect", "For your party", cell_class: "wrap"),
    data_table.actions_column("Skip or restore", width: 96),
  ]
  live board = data_table.table(@listings, row => row.tour.name, @columns)

  <section class="panel board">
    <h2>"Today's tours"</h2>
    <data_table.Table table={@board} label="Today's tours">
      view cell(row, field) {
        match field {
          "title" => <b class="wish-{row.tour.wish.name}">
            <Icon name={wish_icon(row.tour.wish)}/>{row.title}
          </b>
          "minutes" => "{duration_text(row.minutes)}"
          "dollars" => if row.dollars == 0 { "Free" } else { "${row.dollars}" }
          "prospect" => <span class="prospect" class.booked={row.is_booked}>{row.prospect}</span>
          "actions" => <SkipButton tour={row.tour}/>
          else => "{@board.cell_text(row, field)}"
        }
      }
    </data_table.Table>
    <small class="muted">
      "St. Odile and its tours are imaginary. Prices are per person, and leave out taxis and lunch."
    </small>
  </section>
}

view SkipButton(tour: Tour) {
  if desk.told.call is none or not tour.can_be_skipped() { return }

  is_skipped = desk.told.skipped.has(tour)
  verb = if is_skipped { "Restore" } else { "Skip" }

  <button
    class="small"
    aria-label="{verb} {tour.title}"
    on.click={desk.set_skipped(tour, not is_skipped)}
  >
    {verb}
  </button>
}
