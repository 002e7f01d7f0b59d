// Only the notes open this form. Celeste never asks it herself.
import ../desk
import ../model/notes { Notes, Objection }
import ../model/words
import ./agent { Says }

fn reason(objection: Objection, proposed: Notes) -> Text {
  match objection {
    :nobody_ashore => "Someone has to go ashore, or there's no day to plan."
    :only_children_ashore => "{words.names(proposed.ashore())} can't go ashore without an adult."
    :only_children_aboard => "{words.names(proposed.aboard())} can't stay aboard without an adult."
  }
}

pub view AboardForm(told: Notes) {
  var ticked = Set.of(told.staying_aboard)
  var problem: Text? = none

  fn tick(name: Text, is_ticked: Bool) {
    if is_ticked { @ticked.add(name) } else { @ticked.swap_remove(name) }
    @problem = none
  }

  fn submit() {
    names = told.party.map(person => person.name).filter(name => @ticked.has(name))
    if told.objection_to(names) is some(objection) {
      @problem = reason(objection, Notes { ..told, staying_aboard: names })
      return
    }

    desk.answer(:staying_aboard(names))
  }

  <Says headline="Who's staying aboard?">
    "Tick anyone who isn't going ashore, and I'll plan the day for the rest. "
    "I'll keep their answers, in case they change their mind."
  </Says>
  <form on.submit={submit()}>
    <div class="ticks">
      for person in told.party {
        <label>
          <input
            type="checkbox"
            aria-label="{person.name}: Staying aboard"
            checked={@ticked.has(person.name)}
            on.change={tick(person.name, checked)}
          />
          <span><b>{person.name}</b>" "<small class="muted">"{person.age}"</small></span>
        </label>
      }
    </div>
    if @problem is some(problem) { <p class="alert danger" role="alert">{problem}</p> }
    <footer><button class="primary">"Continue"</button></footer>
  </form>
}
