import avatar { Avatar }
import ../model/party { Person }

// One person's row in a form, with their choices as its children.
pub view PersonRow(person: Person, children: view()) {
  <div class="person-row" role="group" aria-label={person.name}>
    <div class="who">
      <Avatar name={person.name} aria-hidden="true"/>
      <span><b>{person.name}</b>" "<small class="muted">"{person.age}"</small></span>
    </div>
    <div class="pills">children()</div>
  </div>
}
