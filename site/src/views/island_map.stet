// The island, with a pin for each place that has a tour, and each group's route once there's a day.
import icons { Icon }
import ../model/island { Place }
import ../model/plan { Group, Leg }
import ../model/rules { Day }
import ../model/tours { Tour }
import ./scenery { Scenery }
import ./symbols { wish_icon }

pub view IslandMap(day: Day?) {
  <figure>
    <svg
      class="map"
      viewBox="0 10 600 400"
      role="img"
      aria-label="A map of St. Odile and its tours"
    >
      <Scenery/>
      if day is some(planned) { <Routes day={planned}/> } else { <Pins shown={Tour.all}/> }
    </svg>
    if day is some(planned) and planned.plan.legs.size > 1 {
      <figcaption>"Solid lines lead to lunch, and dotted ones back to the ship."</figcaption>
    }
  </figure>
}

view Routes(day: Day) {
  for i, leg in day.plan.legs key i {
    for j, group in leg.groups key j {
      wish = group.booking?.tour.wish else :anything

      // Groups that take the same road are drawn side by side.
      shift = (2 * j + 1 - leg.groups.size) * 2
      <path
        class="route wish-{wish.name}"
        class.homeward={i > 0}
        d={route(leg, group)}
        transform="translate({shift} {-shift})"
      />
    }
  }
  <Pins shown={day.plan.tours()}/>
  if day.plan.legs is [morning, _] {
    <g class="lunch"><Pin place={morning.to.place} icon={icons.utensils} label="Lunch"/></g>
  }
}

fn route(leg: Leg, group: Group) -> Text {
  (from, to) = (leg.from.place, leg.to.place)
  stop = group.booking?.tour.place else return "M{from.x} {from.y}{curve(from, to)}"
  "M{from.x} {from.y}{curve(from, stop)}{curve(stop, to)}"
}

// Each stretch bows to its left, so that the way out and the way back don't hide each other.
fn curve(from: Place, to: Place) -> Text {
  bend_x = (from.x + to.x) / 2 + (to.y - from.y) / 5
  bend_y = (from.y + to.y) / 2 - (to.x - from.x) / 5
  " Q{bend_x} {bend_y} {to.x} {to.y}"
}

// Tours that leave from the same place share a pin.
view Pins(shown: [Tour]) {
  for place in Place.all {
    tour = shown.first_where(it => it.place == place) else continue
    <g class="wish-{tour.wish.name}">
      <Pin place={place} icon={wish_icon(tour.wish)} label={place.label}/>
    </g>
  }
}

view Pin(place: Place, icon: icons.Drawing, label: Str) {
  <g class="pin" transform="translate({place.x} {place.y})">
    <circle r="15"/>
    <svg x="-9" y="-9" width="18" height="18" viewBox="0 0 24 24"><Icon name={icon}/></svg>
    <text y={if place == :marina { -21 } else { 30 }}>
      {label}
    </text>
  </g>
}
