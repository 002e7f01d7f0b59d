// Draws the forms that are on the desk: steps of the interview, and answers that are being changed.
import icons { Icon }
import ../desk
import ../model/interview { Step }
import ../model/recap { Topic }
import ./aboard_form { AboardForm, SentAshoreNotice }
import ./adults_form { AdultsForm }
import ./hours_form { HoursForm }
import ./party_form { PartyForm }
import ./questions
import ./recommendation { NoMoney, NoTime, Recommendation }

pub view Conversation() {
  <section class="panel desk" aria-label="The desk" on.input={desk.note_entry()}>
    if desk.sent_ashore is some(sent) { <SentAshoreNotice sent={sent}/> }

    // A form that's waiting is only hidden, so that it keeps what was entered. It comes after the
    // one that's showing, since each has a headline called "agent" and the focus goes to the first.
    for i, form in desk.forms key form.key() {
      <div style.display={if i == 0 { "contents" } else { "none" }}>
        match form {
          :revision(topic) => <Revision topic={topic}/>
          :step(step) => <InterviewStep step={step}/>
        }
      </div>
    }
    if desk.forms.first() is some(:revision(_)) {
      <button class="ghost" on.click={desk.close_revision()}>
        <Icon name={icons.undo_2}/>"Leave it as it was"
      </button>
    }
  </section>
}

view InterviewStep(step: Step) {
  match step {
    :ask_party => <PartyForm/>
    :ask_approved_adults => <AdultsForm told={desk.told}/>
    :ask_hours => <HoursForm known={desk.told.call}/>
    :ask_wishes(trip) => <questions.WishesQuestion trip={trip}/>
    :ask_skill(check) => <questions.SkillQuestion check={check}/>
    :ask_who_would_separate(day, hope) => <questions.SeparationQuestion
      together={day}
      wishes_if_split={hope.wishes_granted()}
    />
    :recommend(advice) => <Recommendation advice={advice}/>
    :no_money(offer) => <NoMoney least={offer.dollars}/>
    :no_time => <NoTime/>
  }
}

view Revision(topic: Topic) {
  ashore = desk.told.ashore()

  match topic {
    :guests => <PartyForm/>
    :adults => <AdultsForm told={desk.told}/>
    :hours => <HoursForm known={desk.told.call}/>
    :aboard => <AboardForm told={desk.told}/>
    :wishes => if desk.told.trip() is some(trip) { <questions.WishesQuestion trip={trip}/> }
    :budget => <questions.BudgetRevision/>
    :swimming => <questions.SkillRevision ashore={ashore} skill={:swimming}/>
    :walking => <questions.SkillRevision ashore={ashore} skill={:walking}/>
    :separating => <questions.SeparationRevision ashore={ashore}/>
  }
}
