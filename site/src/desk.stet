// The page's state. Only the notes and the choice of a day are saved, and what the agent says
// follows from them.
import json { Json }
import storage
import ./model/interview { Suggestion }
import ./model/notes { Answer, Guest, Notes, SentAshore }
import ./model/party { Person }
import ./model/prices { Budget }
import ./model/recap { Topic }
import ./model/rules { Day }
import ./model/tours { Tour }
import ./model/unsent { Identity, Unsent }

pub type Arrangement = split | together

Arrangement is Json

live saved = storage.slot("notes", Notes {}, on.outside_change: follow_replaced_notes())

pub live told = @saved.value
pub live step = interview.next_step(@told)

// What follows a review of the approved adults, which may have interrupted it.
live step_after_review = if interview.is_review_due(@told) {
  interview.next_step(Notes { ..@told, must_review_adults: false })
} else {
  @step
}

var unsent = Unsent()

// The first of these is showing, and the rest are waiting.
pub live forms = @unsent.forms([@step, @step_after_review])

// Those whom the last change to the notes sent ashore, if it was made in this tab.
pub var sent_ashore: SentAshore? = none

// This is saved apart from the notes, so that choosing a day doesn't plan it again.
live choice = storage.slot("arrangement", Arrangement.split)

// Which day is shown, when there are two to compare.
pub live arrangement = @choice.value

// The notes may have been started over, here or in another tab, or been lost since the last visit.
task forget_the_last_choice {
  run while @told.party.is_empty() and @arrangement != :split

  show(:split)
}

pub live shown: Suggestion? = match @step {
  :recommend(advice) if @arrangement == :split => advice.recommended()
  :recommend(advice) => advice.together
  else => none
}

pub live shown_day: Day? = @shown?.day

pub live is_short_of_money = @step is :recommend(advice) and advice.for_more is not none

// No handler leaves a day on the page that was planned from other notes.
tested claim if @shown_day is some(day) { @told.trip() == day.trip }

// Nothing that one party chose is left for the next.
tested claim if @told.party.is_empty() { @arrangement == :split and @unsent.is_empty() }

pub fn show(chosen: Arrangement) { @choice.set(chosen) }

pub fn identity(person: Person) -> Identity { @unsent.identity(person) }

pub fn change_party(guests: [Guest]) {
  before = copy @told
  @unsent.follow_party(before.party, guests, @step_after_review)
  sent = @saved.change(it => it.change_party(guests))
  if @told != before { follow_notes(sent) }
  turn_to_agent()
}

pub fn answer(given: Answer) { answer_all([given]) }

// These are saved as one change, so that no day is planned from just some of them.
pub fn answer_all(answers: [Answer]) {
  record(answers)
  close_revision()
}

fn record(answers: [Answer]) {
  before = copy @told
  @saved.change(it => for given in answers { it.record(given) })
  if @told != before { follow_notes(none) }
}

// The notes have changed, and `sent` has anyone whom that sent ashore.
fn follow_notes(sent: SentAshore?) {
  @sent_ashore = sent
  @unsent.follow_interview(@step)
}

// An offer is about the recommended day, so that's the one to show once it's taken.
pub fn take_offer(dollars: Budget) {
  show(:split)
  answer(:budget(dollars))
}

// The person is only taken back up to the desk if this changes their day.
pub fn set_skipped(tour: Tour, is_skipped: Bool) {
  before = copy @shown_day?.plan
  record([if is_skipped { :skip(tour) } else { :restore(tour) }])
  if @shown_day?.plan != before { turn_to_agent() }
}

pub fn open_revision(topic: Topic) {
  @unsent.open_revision(topic)
  turn_to_agent()
}

pub fn close_revision() {
  @unsent.close_revision()
  turn_to_agent()
}

pub fn note_entry() { @unsent.note_entry() }

pub fn start_over() {
  @saved.set(Notes {})
  follow_replaced_notes()
  turn_to_agent()
}

fn follow_replaced_notes() {
  // A revision starts from a copy of the notes, so it would undo whatever has replaced them since.
  @unsent.close_revision()
  follow_notes(none)
}

// The focus goes to what the agent says next, so that it's in view and a screen reader reads it.
fn turn_to_agent() { Window.focus("agent") }
