// The day at a glance, with ship time along the top and island time along the bottom.
import ../model/clock { PortCall }
import ../model/plan { Booking, Group, Leg }
import ../model/rules { Day }
import ../model/strands { Layout, strand_gap }

pub view Timeline(day: Day) {
  (layout, legs) = (Layout(day), day.plan.legs)

  <div
    class="timeline"
    tabindex="0"
    role="img"
    aria-label="A timeline of the schedule that follows"
  >
    <svg viewBox="0 0 {strands.width} {layout.height}">
      <Hours layout={layout} call={day.trip.call}/>
      <MarginBand layout={layout} call={day.trip.call}/>
      if legs is [morning, afternoon] {
        <g class="lunch">
          <Block
            title="Lunch"
            left={layout.x(morning.to.time)}
            right={layout.x(afternoon.from.time)}
            rows={layout.order.map(person => layout.y_together(person))}
          />
        </g>
      }
      for person in layout.order {
        <g class="strand wish-{(person.wish else :anything).name}">
          <path d={layout.path(legs, person)}/>
          <circle
            cx={layout.x(day.plan.end().time)}
            cy={layout.y_by_group(legs[legs.size - 1], person)}
            r="4"
          />
        </g>
      }
      for i, leg in legs key i {
        for j, group in leg.groups key j {
          booking = group.booking else continue
          <TourBlock layout={layout} leg={leg} group={group} booking={booking}/>
        }
      }
    </svg>
  </div>
  <small class="muted hint">"Scroll the chart sideways for the rest of the day."</small>
}

view Hours(layout: Layout, call: PortCall) {
  bottom = layout.height - 6

  <text class="ship-time legend" y="14">"Ship"</text>
  <text class="island-time legend" y={bottom}>"Island"</text>
  for hour in layout.hours() key hour.minutes {
    x = layout.x(hour)
    <path class="grid" d="M{x} 22V{bottom - 16}"/>
    <text class="ship-time hour" x={x} y="14">{call.on_ship(hour).text().replace(":00", "")}</text>
    <text class="island-time hour" x={x} y={bottom}>{hour.text().replace(":00", "")}</text>
  }
}

view MarginBand(layout: Layout, call: PortCall) {
  all_aboard = call.on_island(call.all_aboard)

  if all_aboard.minutes > layout.to.minutes { return }

  (left, right) = (layout.x(call.on_island(call.back_by())), layout.x(all_aboard))

  <g class="margin">
    <rect x={left} y="22" width={right - left} height={layout.height - 44}/>
    <path d="M{right} 22V{layout.height - 22}"/>
    <text transform="translate({(left + right) / 2 - 3} {layout.height / 2}) rotate(90)">
      "Margin"
    </text>
    <text transform="translate({right + 7} {layout.height / 2}) rotate(90)">"All aboard"</text>
  </g>
}

view TourBlock(layout: Layout, leg: Leg, group: Group, booking: Booking) {
  (left, right) = (layout.x(booking.starts), layout.x(booking.ends()))
  rows = group.members.map(member => layout.y_on_tour(leg, member))

  <g class="tour wish-{booking.tour.wish.name}">
    for i, member in group.members {
      <text class="name" x={(left + right) / 2} y={rows[i] + 4}>{member.name}</text>
    }
    <Block title={booking.tour.title} left={left} right={right} rows={rows}/>
  </g>
}

// A titled box around the strands that run at the heights in `rows`.
view Block(title: Str, left: Int, right: Int, rows: [Int]) {
  top = (rows.min() else return) - 12

  <rect
    class="block"
    x={left}
    y={top}
    width={right - left}
    height={rows.size * strand_gap + 8}
    rx="8"
  />
  <text class="title" x={(left + right) / 2} y={top - 6}>{title}</text>
}
