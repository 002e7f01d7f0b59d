// Says which forms are on the desk. One is showing, and the rest wait out of sight, so that they
// keep what was entered in them. A form that isn't listed here is dropped, along with its picks.
import ./interview { Step }
import ./notes { Guest }
import ./party { Person }
import ./recap { Topic }

// A change to one topic of the notes, or a step of the interview.
pub type Form = revision(Topic) | step(Step)

// Forms that have the same key are one form, even if its wording or its people have changed.
pub type FormKey = revision(Topic) | step(Topic?)

pub fn Form.key(self) -> FormKey {
  match self {
    :revision(topic) => :revision(topic)
    :step(step) => :step(recap.topic_of(step))
  }
}

// Whom a pick is for, so that it doesn't pass to a namesake. Of one who was introduced in another
// tab, this can only tell if they're on the other side of 18.
pub type Identity { name: Text, is_child: Bool, arrival: Int }

pub type Unsent {
  // The topic whose answers are being changed, if any.
  revising: Topic? = none,
  // The forms that wait even when nothing else calls for them: a revision that has something
  // entered in it, and the questions that were being asked when an age was corrected.
  held: Map<FormKey, Form> = Map(),
  // How many new people this tab has introduced under each name.
  arrivals: Map<Text, Int> = Map(),
}

pub fn Unsent.new() -> Unsent { Unsent {} }

pub fn Unsent.is_empty(self) -> Bool { @revising is none and @held.is_empty() }

// The first of these is showing. `due` has the interview's steps, in the order that they'll come.
pub fn Unsent.forms(self, due: [Step]) -> List<Form> {
  var found = List<Form>()
  if @revising is some(topic) { found.push(:revision(topic)) }
  for form in due.map(step => Form.step(step)) + @held.values() {
    if not found.any(other => other.key() == form.key()) { found.push(form) }
  }

  found
}

pub fn Unsent.identity(self, person: Person) -> Identity {
  arrival = @arrivals.get(person.name) else 0
  Identity { name: person.name, is_child: person.is_child(), arrival }
}

// A half-made revision waits behind the party's form, since that's the only way to correct an age.
// Any other takes its place.
pub fn Unsent.open_revision(edit self, topic: Topic) {
  if topic != :guests and topic != @half_revised() { @close_revision() }
  @revising = topic
}

// Something has been entered in the form that's showing.
pub fn Unsent.note_entry(edit self) {
  if @revising is some(topic) and topic != :guests { @hold(:revision(topic)) }
}

// An answer was sent, the revision was left, or the notes that it began from were replaced.
pub fn Unsent.close_revision(edit self) {
  @revising = none
  @held.retain((_, form) => form is :step(_))
}

// The party's form was sent while `asked` waited behind it. Only a corrected age holds that
// question, or brings back a half-made revision.
pub fn Unsent.follow_party(edit self, known: [Person], guests: [Guest], asked: Step) {
  for guest in guests {
    if guest.among(known) is none { @arrivals.get_or_insert(guest.name, 0) += 1 }
  }

  if not guests.any(guest => guest.has_another_age_in(known)) { return @close_revision() }

  // The new age may bring up other questions first.
  if asked is :ask_wishes(_) | :ask_skill(_) | :ask_who_would_separate(_, _) { @hold(:step(asked)) }

  // It may also leave no child to choose adults for.
  is_moot = @half_revised() == Topic.adults and not guests.any(guest => guest.is_child())
  if is_moot { @close_revision() } else { @revising = @half_revised() }
}

// The notes have changed, and `next` follows from them. Questions are held until the interview
// ends.
pub fn Unsent.follow_interview(edit self, next: Step) {
  if next is :ask_party | :recommend(_) | :no_money(_) | :no_time {
    @held.retain((_, form) => form is :revision(_))
  }
}

fn Unsent.hold(edit self, form: Form) { @held[form.key()] = form }

fn Unsent.half_revised(self) -> Topic? {
  for _, form in @held {
    if form is :revision(topic) { return topic }
  }

  none
}
