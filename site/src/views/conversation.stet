// Chooses what's on the desk: the next step of the interview, or an answer that's being changed.
import icons { Icon }
import ../desk
import ../model/interview { Step }
import ../model/recap { Topic }
import ./aboard_form { AboardForm, SentAshoreNotice }
import ./adults_form { AdultsForm }
import ./hours_form { HoursForm }
import ./party_form { PartyForm }
import ./questions
import ./recommendation { NoMoney, NoTime, Recommendation }

pub view Conversation() {
  <section class="panel desk" aria-label="The desk" on.input={desk.note_entry()}>
    if desk.sent_ashore is some(sent) { <SentAshoreNotice sent={sent}/> }
    if desk.revisiting is some(showing) {
      waiting = [desk.half_revised].filter_map(topic => topic).filter(topic => topic != showing)
      for topic in [showing] + waiting key topic {
        <Question is_waiting={topic != showing}><Revision topic={topic}/></Question>
      }
      <button class="ghost" on.click={desk.revisit(none)}>
        <Icon name={icons.undo_2}/>"Leave it as it was"
      </button>
    }
    <Question is_waiting={desk.revisiting is not none}>
      if desk.step is :ask_approved_adults { <AdultsForm told={desk.told}/> }
      <Question is_waiting={desk.step is :ask_approved_adults}><NextStep/></Question>
    </Question>
  </section>
}

// A question that's waiting is only hidden, so that it keeps what was entered. It has to come after
// the one that's showing, since both have a headline called "agent" and the focus goes to the
// first.
view Question(is_waiting: Bool, children: view()) {
  <div style.display={if is_waiting { "none" } else { "contents" }}>
    children()
  </div>
}

view NextStep() {
  showing = recap.topic_of(desk.step_after_review)
  waiting = desk.interrupted.values().filter(step => recap.topic_of(step) != showing)

  for i, step in [desk.step_after_review] + waiting key recap.topic_of(step) {
    <Question is_waiting={i > 0}><InterviewStep step={step}/></Question>
  }
}

view InterviewStep(step: Step) {
  match step {
    :ask_party => <PartyForm/>
    :ask_approved_adults => {}  // Conversation draws this one.
    :ask_hours => <HoursForm known={desk.told.call}/>
    :ask_wishes(trip) => <questions.WishesQuestion trip={trip}/>
    :ask_skill(check) => <questions.SkillQuestion check={check}/>
    :ask_who_would_separate(day, hope) => <questions.SeparationQuestion
      together={day}
      wishes_if_split={hope.wishes_granted()}
    />
    :recommend(advice) => <Recommendation advice={advice}/>
    :no_money(offer) => <NoMoney least={offer.dollars}/>
    :no_time => <NoTime/>
  }
}

view Revision(topic: Topic) {
  ashore = desk.told.ashore()

  match topic {
    :guests => <PartyForm/>
    :adults => <AdultsForm told={desk.told}/>
    :hours => <HoursForm known={desk.told.call}/>
    :aboard => <AboardForm told={desk.told}/>
    :wishes => if desk.told.trip() is some(trip) { <questions.WishesQuestion trip={trip}/> }
    :budget => <questions.BudgetRevision/>
    :swimming => <questions.SkillRevision everyone={ashore} skill={:swimming}/>
    :walking => <questions.SkillRevision everyone={ashore} skill={:walking}/>
    :separating => <questions.SeparationRevision everyone={ashore}/>
  }
}
