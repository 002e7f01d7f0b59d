import icons { Icon }
import ../desk
import ../model/guest_list { Entry }
import ../model/party { Person, max_party_size }
import ./agent { Says }

const sample_family: List<Entry> = [
  Entry { id: 0, name: "Rose", age: "76" },
  Entry { id: 1, name: "Walter", age: "78" },
  Entry { id: 2, name: "Dana", age: "44" },
  Entry { id: 3, name: "Marcus", age: "46" },
  Entry { id: 4, name: "Theo", age: "14" },
  Entry { id: 5, name: "Ivy", age: "5" },
]

fn entries_for(people: [Person]) -> List<Entry> {
  if people.is_empty() { return List.filled_by(3, id => Entry { id }) }
  List.filled_by(people.size, id => {
    person = people[id]
    Entry { id, name: person.name, age: "{person.age}", noted_name: person.name }
  })
}

pub view PartyForm() {
  var entries = entries_for(desk.told.party)
  var problem: Text? = none

  fn add_row() {
    id = (@entries.map(entry => entry.id).max() else 0) + 1
    @entries.push(Entry { id })
    Window.focus("name-{id}")
  }

  fn fill_in_sample() {
    @entries = sample_family
    @problem = none
  }

  fn submit() {
    guests = guest_list.read_guests(@entries) catch refusal {
      @problem = refusal.message
      return
    }

    desk.change_party(guests)
  }

  <Says headline="Welcome to St. Odile! Who's coming ashore?">
    "I'm Celeste. Tell me your names and ages, and I'll look for a day you can all share. "
    "If your ideas of fun are too far apart, we can split you up and meet for lunch."
  </Says>
  <form on.submit={submit()} on.input={@problem = none}>
    <div class="entries" tabindex="-1">
      for i, entry in @entries {
        <div class="entry">
          <input
            id="name-{entry.id}"
            aria-label="Name {i + 1}"
            placeholder="Name"
            autocomplete="off"
            value={edit @entries[i].name}
          />
          <input
            aria-label="Age {i + 1}"
            placeholder="Age"
            inputmode="numeric"
            value={edit @entries[i].age}
          />
          <button
            type="button"
            class="ghost icon"
            aria-label="Remove person {i + 1}"
            disabled={@entries.size == 1}
            on.click={@entries.retain(other => other.id != entry.id)}
          >
            <Icon name={icons.x}/>
          </button>
        </div>
      }
    </div>
    <div class="row">
      if @entries.size < max_party_size {
        <button type="button" on.click={add_row()}><Icon name={icons.plus}/>"Add a person"</button>
      } else {
        <small class="muted">"I can plan for up to {max_party_size} people."</small>
      }
      if @entries.all(entry => entry.name.is_blank() and entry.age.is_blank()) {
        <button type="button" class="link" on.click={fill_in_sample()}>
          "Try a sample family"
        </button>
      }
    </div>
    if not desk.told.party.is_empty() {
      <small class="muted">
        "A new name, or an age changed between under 18 and 18 or over, means being asked again."
      </small>
    }
    if @problem is some(problem) { <p class="alert danger" role="alert">{problem}</p> }
    <footer><button class="primary">"That's all of us"</button></footer>
  </form>
}
