import ../desk
import ../model/notes { Fact, Notes }
import ../model/party { Person }
import ../model/unsent { Identity }
import ../model/words
import ./agent { Says }
import ./people { PersonRow }

fn box(child: Person, adult: Person) -> (Identity, Identity) {
  (desk.identity(child), desk.identity(adult))
}

fn request_for(unescorted: [Person], aboard: [Text]) -> Text {
  if aboard.is_empty() {
    return "Pick at least one adult for {words.names(unescorted)}."
  }

  var sentences = List<Text>()
  for (is_aboard, doing) in [(false, "going ashore"), (true, "staying aboard")] {
    minors = unescorted.filter(child => aboard.has(child.name) == is_aboard)
    if minors.is_empty() { continue }
    sentences.push("Pick at least one adult who's {doing} for {words.names(minors)}.")
  }

  sentences.join(" ")
}

// Those who are staying aboard are here too, since they keep their approvals.
pub view AdultsForm(told: Notes) {
  // The boxes that were clicked, by child and adult. Nothing is approved until the form is sent.
  var clicked = Map<(Identity, Identity), Bool>()
  var was_sent = false
  live adults = told.party.filter(person => not person.is_child())
  live minors = told.party.filter(person => person.is_child()).map(child => {
    approved =
      @adults.filter(adult => @clicked.get(box(child, adult)) else adult.may_look_after(child))
    Person { ..child, approved_adults: approved.map(adult => adult.name) }
  })

  live unescorted = @minors.filter(child => not told.is_looked_after(child))

  fn submit() {
    @was_sent = true
    if not @unescorted.is_empty() { return }
    facts = Map.of(@minors, child => (child.name, Fact.approved_adults(child.approved_adults)))
    desk.answer(:facts(facts))
  }

  <Says headline="Who may look after {words.names(@minors)}?">
    "Pick every adult you'd trust to be in charge. Whatever the day turns out to be, "
    "each child will be with at least one of theirs."
    if not told.staying_aboard.is_empty() {
      " With {words.names(told.aboard())} staying aboard, "
      "each needs one in the same place, on the ship or ashore."
    }
  </Says>
  <form on.submit={submit()}>
    <div>
      for child in @minors {
        <PersonRow person={child}>
          for adult in @adults {
            <label class="pill">
              <input
                type="checkbox"
                aria-label="{child.name}: {adult.name}"
                checked={child.approved_adults.has(adult.name)}
                on.change={@clicked[box(child, adult)] = checked}
              />
              {adult.name}
              if told.staying_aboard.has(adult.name) { " (aboard)" }
            </label>
          }
        </PersonRow>
      }
    </div>
    if @was_sent and not @unescorted.is_empty() {
      <p class="alert danger" role="alert">{request_for(@unescorted, told.staying_aboard)}</p>
    }
    <footer><button class="primary">"Continue"</button></footer>
  </form>
}
