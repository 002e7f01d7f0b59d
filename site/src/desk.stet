// The page's state. Only the notes are saved, and what the agent says follows from them.
import storage
import ./model/interview
import ./model/notes { Answer, Notes }
import ./model/party { Person }
import ./model/prices { Budget }
import ./model/recap { Topic }
import ./model/rules { Day }
import ./model/tours { Tour }

pub type Arrangement = split | together

live saved = storage.slot("notes", Notes {}, on.outside_change: follow_replaced_notes())

pub live told = @saved.value
pub live step = interview.next_step(@told)

// What follows a review of the approved adults, which may have interrupted it.
pub live step_after_review = if interview.is_review_due(@told) {
  interview.next_step(Notes { ..@told, must_review_adults: false })
} else {
  @step
}

// The topic whose answers are being changed, if any.
pub var revisiting: Topic? = none

// Which day is shown, when there are two to compare.
pub var arrangement = Arrangement.split

pub live shown_day: Day? = match @step {
  :recommend(advice) if @arrangement == :split => advice.recommended()
  :recommend(advice) => advice.together
  else => none
}

pub live is_short_of_money = @step is :recommend(advice) and advice.for_more is not none

// No handler leaves a day on the page that was planned from other notes.
tested claim if @shown_day is some(day) { @told.trip() == day.trip }

// Nothing that one party chose is left for the next.
tested claim if @told.party.is_empty() { @arrangement == :split and @revisiting is none }

pub fn show(chosen: Arrangement) { @arrangement = chosen }

// How many new people this tab has introduced under each name.
var arrivals = Map<Text, Int>()

// What a waiting form keeps a person's picks under, so that they don't pass to a namesake. Only the
// age can tell of one who was introduced in another tab.
pub fn identity(person: Person) -> Text {
  "{person.name} {person.age} {@arrivals.get(person.name) else 0}"
}

pub fn answer(given: Answer) { answer_all([given]) }

// These are saved as one change, so that no day is planned from just some of them.
pub fn answer_all(answers: [Answer]) {
  for given in answers {
    :guests(guests) = given else continue
    for guest in guests {
      if guest.among(@told.party) is none { @arrivals.get_or_insert(guest.name, 0) += 1 }
    }
  }

  @saved.change(it => {
    for given in answers { it.record(given) }
  })

  revisit(none)
}

// An offer is about the recommended day, so that's the one to show once it's taken.
pub fn take_offer(dollars: Budget) {
  @arrangement = :split
  answer(:budget(dollars))
}

// The person is only taken back up to the desk if this changes their day.
pub fn set_skipped(tour: Tour, is_skipped: Bool) {
  before = copy @shown_day?.plan
  @saved.change(it => it.record(if is_skipped { :skip(tour) } else { :restore(tour) }))
  if @shown_day?.plan != before { turn_to_agent() }
}

pub fn revisit(topic: Topic?) {
  @revisiting = topic
  turn_to_agent()
}

pub fn start_over() {
  @saved.set(Notes {})
  follow_replaced_notes()
  turn_to_agent()
}

fn follow_replaced_notes() {
  // A revision starts from a copy of the notes, so it would undo whatever has replaced them since.
  @revisiting = none
  if @told.party.is_empty() { @arrangement = :split }
}

// The focus goes to what the agent says next, so that it's in view and a screen reader reads it.
fn turn_to_agent() { Window.focus("agent") }
