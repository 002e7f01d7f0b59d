// Only the notes open this form. Celeste never asks it herself.
import ../desk
import ../model/notes { Notes, Objection, SentAshore }
import ../model/party { Person }
import ../model/unsent { Identity }
import ../model/words
import ./agent { Says }

fn reason(objection: Objection, proposed: Notes) -> Text {
  match objection {
    :nobody_ashore => "Someone has to go ashore, or there's no day to plan."
    :only_children_ashore => "{words.names(proposed.ashore())} can't go ashore without an adult."
    :only_children_aboard => "{words.names(proposed.aboard())} can't stay aboard without an adult."
  }
}

pub view AboardForm(told: Notes) {
  var clicked = Map<Identity, Bool>()
  var problem: Text? = none
  live ticked = told.party.filter(person => {
    @clicked.get(desk.identity(person)) else told.staying_aboard.has(person.name)
  })

  fn tick(person: Person, is_ticked: Bool) {
    @clicked[desk.identity(person)] = is_ticked
    @problem = none
  }

  fn submit() {
    names = @ticked.map(person => person.name)
    if told.objection_to(names) is some(objection) {
      @problem = reason(objection, Notes { ..told, staying_aboard: names })
      return
    }

    desk.answer(:staying_aboard(names))
  }

  <Says headline="Who's staying aboard?">
    "Tick anyone who isn't going ashore, and I'll plan the day for the rest. "
    "I'll keep their answers, in case they change their mind."
  </Says>
  <form on.submit={submit()}>
    <div class="ticks">
      for person in told.party {
        <label>
          <input
            type="checkbox"
            aria-label="{person.name}: Staying aboard"
            checked={@ticked.has(person)}
            on.change={tick(person, checked)}
          />
          <span><b>{person.name}</b>" "<small class="muted">"{person.age}"</small></span>
        </label>
      }
    </div>
    if @problem is some(problem) { <p class="alert danger" role="alert">{problem}</p> }
    <footer><button class="primary">"Continue"</button></footer>
  </form>
}

pub view SentAshoreNotice(sent: SentAshore) {
  verb = if sent.names.size == 1 { "is" } else { "are" }
  why = match sent.objection {
    :nobody_ashore => "nobody would be left to go ashore"
    :only_children_ashore => "children can't go ashore without an adult"
    :only_children_aboard => "no adult would be left on the ship"
  }

  <p class="alert warning sent-ashore" role="alert">
    "{words.in_prose(sent.names)} {verb} no longer staying aboard, because {why}."
  </p>
}
