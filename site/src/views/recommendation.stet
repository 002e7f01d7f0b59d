import icons { Icon }
import widgets/tabs
import widgets/toasts
import ../desk { Arrangement }
import ../model/interview { Advice }
import ../model/itinerary
import ../model/prices { Budget }
import ../model/reasons
import ../model/rules { Day }
import ../model/timetable { lunch_fits }
import ../model/words
import ./agent { Says }
import ./schedule { Schedule }
import ./timeline { Timeline }

pub view Recommendation(advice: Advice) {
  day = desk.shown_day else return

  if advice.split is some(split) {
    <SplitVerdict split={split.day} together={advice.together.day}/>
    <Offers advice={advice}/>
    <tabs.Tabs
      id="days"
      aria-label="Days to compare"
      items={Arrangement.all}
      selected={desk.arrangement}
      on.select={desk.show(value)}
    >
      view label(arrangement) {
        if arrangement == :split { "Split up" } else { "Stay together" }
      }
    </tabs.Tabs>
    <tabs.Panel id="days"><DayInFull day={day}/></tabs.Panel>
  } else {
    <TogetherVerdict day={day}/>
    <Offers advice={advice}/>
    <DayInFull day={day}/>
  }
}

view SplitVerdict(split: Day, together: Day) {
  headline = match split.plan.legs {
    [_] => "Split up, and meet back at the pier."
    [morning, _] if morning.groups.size == 1 => "Stay together until lunch, and then split up."
    else => "Split up, and meet for lunch."
  }

  <Says headline={headline}>
    "That grants {split.wishes_granted()} of your {words.wishes(split.trip.wishes_made())}, "
    "where the best day together{words.within_budget(together.trip)} grants {together.wishes_granted()}. "
    "Here are both, to compare."
    if not lunch_fits(split.trip.call) { " The ship's hours leave no room for lunch." }
    if reasons.cannot_afford_lunch(together) {
      " Your budget leaves no room for lunch in the day together."
    }
  </Says>
}

view TogetherVerdict(day: Day) {
  is_solo = day.trip.ashore.size == 1
  reason = if desk.is_short_of_money { words.within_budget(day.trip) } else { "" }

  <Says headline={if is_solo { "Here's your day." } else { "You can all go together." }}>
    if day.trip.wishes_made() == 0 {
      "This is an easy day that fits your ship's hours."
    } else if day.wishes_granted() == day.trip.wishes_made() {
      "Every wish comes true, and you'll be back in good time."
    } else if is_solo {
      "I couldn't grant your wish{reason}, so I've picked what I'd do in your place."
    } else if desk.is_short_of_money {
      "I couldn't grant every wish{reason}."
    } else if day.trip.ashore.any(person => person.will_separate == false) {
      "I couldn't grant every wish. "
      "This is the most I can do without separating those who'd rather not."
    } else if lunch_fits(day.trip.call) {
      "I couldn't grant every wish, but from what you've told me, "
      "splitting up and meeting for lunch wouldn't grant more."
    } else {
      "I couldn't grant every wish, but from what you've told me, splitting up wouldn't grant more."
    }
    if reasons.cannot_afford_lunch(day) { " Your budget leaves no room for lunch." }
  </Says>
}

view Offers(advice: Advice) {
  if advice.for_less is some(offer) {
    <div class="offer less">
      <p>
        <b>"Spend less. "</b>
        "For {words.dollars(offer.dollars)}, I can grant as many wishes as in the recommended day."
      </p>
      <OfferButton dollars={offer.dollars}/>
    </div>
  }
  if advice.for_more is some(offer) {
    <div class="offer more">
      <p>
        <b>"Spend more. "</b>
        "With {words.dollars(offer.dollars)}, I might be able to grant more wishes."
      </p>
      <OfferButton dollars={offer.dollars}/>
    </div>
  }
}

view DayInFull(day: Day) {
  <div class="day">
    <dl class="figures">
      if day.trip.wishes_made() > 0 {
        <div>
          <dt>"Wishes granted"</dt><dd>"{day.wishes_granted()} of {day.trip.wishes_made()}"</dd>
        </div>
      }
      <div><dt>"Back before all aboard"</dt><dd>{itinerary.time_to_spare(day)}</dd></div>
      <div>
        <dt>"Total cost"</dt>
        <dd>{words.dollars(day.bill().total())}</dd>
        <dd class="parts">{words.parts_of(day.bill())}</dd>
      </div>
    </dl>
    <Timeline day={day}/>
    <Schedule day={day}/>
    <div class="row">
      <button class="primary" on.click={copy_day(itinerary.as_text(day))}>
        <Icon name={icons.copy_icon}/>"Copy for the family chat"
      </button>
      <button on.click={Window.print()}><Icon name={icons.printer}/>"Print"</button>
    </div>
  </div>
}

action copy_day(message: Text) {
  skip if running

  if await Clipboard.write(message) {
    toasts.show("The day is copied, with both clocks.", kind: :success)
  } else {
    toasts.show("This browser wouldn't copy it. You could print it instead.", kind: :error)
  }
}

pub view NoMoney(least: Budget) {
  <Says headline="I'm afraid no day fits that budget.">
    "There's time for one, but the least that any day costs is {words.dollars(least)}."
  </Says>
  <OfferButton dollars={least} class="primary"/>
}

const double_press_ms = 500.0

// When an offer was last taken.
var taken_at: F64? = none

// The next offer may appear under the pointer. Some devices don't count clicks, so the time between
// them tells too. It's the events' own time, since planning can hold up the second for longer.
fn press_offer(dollars: Budget, press: PointerEvent) {
  is_too_soon = @taken_at is some(earlier) and press.time_stamp - earlier < double_press_ms
  if press.click_count > 1 or is_too_soon { return }
  @taken_at = press.time_stamp
  desk.take_offer(dollars)
}

view OfferButton(dollars: Budget, ...button) {
  <button on.click={press_offer(dollars, event)} ...>
    "Make the budget {words.dollars(dollars)}"
  </button>
}

pub view NoTime() {
  <Says headline="I'm afraid nothing fits those hours.">
    "No tour or lunch would have you back with the margin that you chose. "
    "Have another look at the ship's times."
  </Says>
  <button class="primary" on.click={desk.open_revision(:hours)}>"Change the hours"</button>
}
