// The day from the pier and back, with every time on both clocks.
import avatar { Avatar }
import icons { Icon }
import ../model/itinerary { Outing, Stop }
import ../model/prices
import ../model/rules { Day }
import ../model/tours { Tour }
import ./symbols { wish_icon }

pub view Schedule(day: Day) {
  <div class="schedule">
    if itinerary.who_is_aboard(day) is some(line) {
      <p class="aside aboard"><Icon name={icons.ship}/>{line}</p>
    }
    for i, part in itinerary.parts(day) key i {
      match part {
        :meeting(stops) => <div class="meeting"><Stops stops={stops} heading="All together"/></div>
        :lunch(stops, dollars) => <div class="meeting">
          <Stops stops={stops} heading="All together"/>
          <p class="cost">{itinerary.lunch_cost_text(dollars)}</p>
        </div>
        :outings(outings) => <Outings outings={outings}/>
      }
    }
  </div>
}

view Outings(outings: [Outing]) {
  if outings.size > 1 {
    <p class="aside"><Icon name={icons.split}/>"In {outings.size} groups"</p>
  }
  for i, outing in outings key i {
    if outing.group.booking is some(booking) {
      <TourCard outing={outing} tour={booking.tour}/>
    } else {
      <div class="ride">
        <p class="aside"><Icon name={icons.car_taxi_front}/>{outing.title}</p>
        <p class="cost">{outing.cost_text()}</p>
      </div>
    }
  }
}

view TourCard(outing: Outing, tour: Tour) {
  price: Text = if tour.dollars == 0 {
    "free"
  } else if outing.tour_dollars == tour.dollars * outing.group.members.size {
    "${tour.dollars} each"
  } else {
    "${tour.dollars} each, or less for under {prices.youngest_at_full_price}s"
  }

  <article class="outing wish-{tour.wish.name}">
    <div class="about">
      <h3><Icon name={wish_icon(tour.wish)}/>{outing.title}</h3>
      <p>"{tours.blurb(tour)} At {tour.place.label}, {price}."</p>
      <ul class="members">
        for member in outing.group.members {
          <li><Avatar name={member.name} aria-hidden="true"/><b>{member.name}</b></li>
        }
      </ul>
      for escort in itinerary.escorts(outing.group) key escort.child.name {
        <p class="escort"><Icon name={icons.shield_check}/>{escort.text()}</p>
      }
      <p class="cost">{outing.cost_text()}</p>
    </div>
    <Stops stops={outing.stops}/>
  </article>
}

view Stops(stops: [Stop], heading: Str = "") {
  <ol class="stops">
    <li class="clocks" aria-hidden="true">
      <span>{heading}</span>
      <span class="ship-time">"Ship"</span>
      <span class="island-time">"Island"</span>
    </li>
    for stop in stops {
      <li class="stop">
        <span>"{stop.what} "</span>
        <span class="ship-time">
          {stop.on_ship.text()}<span class="sr-only">" ship time, "</span>
        </span>
        <span class="island-time">
          {stop.on_island.text()}<span class="sr-only">" island time"</span>
        </span>
      </li>
    }
  </ol>
}
