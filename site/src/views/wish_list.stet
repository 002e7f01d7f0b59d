import icons { Icon }
import ../model/interview { Suggestion }
import ../model/reasons
import ./symbols { wish_icon }

pub view WishList(shown: Suggestion) {
  day = shown.day

  if day.trip.wishes_made() == 0 { return }
  <section class="panel wish-list">
    <h2>"Who gets their wish"</h2>
    <ul>
      for person in day.trip.ashore.filter(it => it.has_wish()) {
        wish = person.wish else continue
        tour = day.plan.tour_granting_wish(person)
        <li class="wish-{wish.name}" class.missed={tour is none}>
          <span class="token">
            <Icon name={if tour is none { icons.x } else { wish_icon(wish) }}/>
          </span>
          <p>
            <b>{person.name}</b>
            if tour is some(granting) {
              ": {granting.title}"
            } else {
              ": no {wish.name}. "
              <small class="muted">{reasons.why_not_granted(shown, person)}</small>
            }
          </p>
        </li>
      }
    </ul>
  </section>
}
