// The page's state. Only the notes and the choice of a day are saved, and what the agent says
// follows from them.
import json { Json }
import storage
import ./model/interview { Step }
import ./model/notes { Answer, Guest, Notes, SentAshore }
import ./model/party { Person }
import ./model/prices { Budget }
import ./model/recap { Topic }
import ./model/rules { Day }
import ./model/tours { Tour }

pub type Arrangement = split | together

Arrangement is Json

live saved = storage.slot("notes", Notes {}, on.outside_change: follow_replaced_notes())

pub live told = @saved.value
pub live step = interview.next_step(@told)

// What follows a review of the approved adults, which may have interrupted it.
pub live step_after_review = if interview.is_review_due(@told) {
  interview.next_step(Notes { ..@told, must_review_adults: false })
} else {
  @step
}

// The topic whose answers are being changed, if any.
pub var revisiting: Topic? = none

// The topic whose revision has something entered in it. It waits while the party's form is open,
// since that's the only way to correct an age.
pub var half_revised: Topic? = none

// The questions that were being asked when an age was corrected. They wait until the interview is
// over, since the new age may bring up others first.
pub var interrupted = Map<Topic, Step>()

// Those whom the last change to the notes sent ashore, if it was made in this tab.
pub var sent_ashore: SentAshore? = none

// This is saved apart from the notes, so that choosing a day doesn't plan it again.
live choice = storage.slot("arrangement", Arrangement.split)

// Which day is shown, when there are two to compare.
pub live arrangement = if @told.party.is_empty() { Arrangement.split } else { @choice.value }

pub live shown_day: Day? = match @step {
  :recommend(advice) if @arrangement == :split => advice.recommended()
  :recommend(advice) => advice.together
  else => none
}

pub live is_short_of_money = @step is :recommend(advice) and advice.for_more is not none

// No handler leaves a day on the page that was planned from other notes.
tested claim if @shown_day is some(day) { @told.trip() == day.trip }

// Nothing that one party chose is left for the next.
tested claim if @told.party.is_empty() {
  @arrangement == :split
    and @revisiting is none
    and @half_revised is none
    and @interrupted.is_empty()
}

pub fn show(chosen: Arrangement) { @choice.set(chosen) }

// How many new people this tab has introduced under each name.
var arrivals = Map<Text, Int>()

// What a waiting form keeps a person's picks under, so that they don't pass to a namesake. Of one
// who was introduced in another tab, this can only tell if they're on the other side of 18.
pub fn identity(person: Person) -> Text {
  "{person.name} {person.is_child()} {@arrivals.get(person.name) else 0}"
}

pub fn change_party(guests: [Guest]) {
  for guest in guests {
    if guest.among(@told.party) is none { @arrivals.get_or_insert(guest.name, 0) += 1 }
  }

  corrects_an_age = guests.any(guest => guest.has_another_age_in(@told.party))
  if corrects_an_age and recap.topic_of(@step_after_review) is some(topic) {
    @interrupted[topic] = @step_after_review
  }

  // Notes that were lost, or couldn't be read, may have left their choice behind.
  if @told.party.is_empty() { show(:split) }
  before = copy @told
  sent = @saved.change(it => it.change_party(guests))
  if @told != before { @sent_ashore = sent }
  drop_finished_questions()

  // The same change may have left no child to choose adults for.
  is_moot = @half_revised == Topic.adults and not @told.party.any(person => person.is_child())
  revisit(if corrects_an_age and not is_moot { @half_revised } else { none })
}

pub fn answer(given: Answer) { answer_all([given]) }

// These are saved as one change, so that no day is planned from just some of them.
pub fn answer_all(answers: [Answer]) {
  record(answers)
  revisit(none)
}

fn record(answers: [Answer]) {
  before = copy @told
  @saved.change(it => for given in answers { it.record(given) })
  if @told != before { @sent_ashore = none }
  drop_finished_questions()
}

fn drop_finished_questions() {
  if @step is :ask_party | :recommend(_) | :no_money(_) | :no_time { @interrupted.clear() }
}

// An offer is about the recommended day, so that's the one to show once it's taken.
pub fn take_offer(dollars: Budget) {
  show(:split)
  answer(:budget(dollars))
}

// The person is only taken back up to the desk if this changes their day.
pub fn set_skipped(tour: Tour, is_skipped: Bool) {
  before = copy @shown_day?.plan
  record([if is_skipped { :skip(tour) } else { :restore(tour) }])
  if @shown_day?.plan != before { turn_to_agent() }
}

pub fn revisit(topic: Topic?) {
  @revisiting = topic
  if topic != Topic.guests and topic != @half_revised { @half_revised = none }
  turn_to_agent()
}

// Something has been entered in the form that's showing.
pub fn note_entry() {
  if @revisiting != Topic.guests { @half_revised = @revisiting }
}

pub fn start_over() {
  @saved.set(Notes {})
  follow_replaced_notes()
  turn_to_agent()
}

fn follow_replaced_notes() {
  // A revision starts from a copy of the notes, so it would undo whatever has replaced them since.
  @revisiting = none
  @half_revised = none
  @sent_ashore = none
  drop_finished_questions()
  if @told.party.is_empty() { show(:split) }
}

// The focus goes to what the agent says next, so that it's in view and a screen reader reads it.
fn turn_to_agent() { Window.focus("agent") }
