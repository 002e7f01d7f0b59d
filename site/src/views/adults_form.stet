import ../desk
import ../model/notes { Fact }
import ../model/party { Person }
import ../model/words
import ./agent { Says }
import ./people { PersonRow }

pub view AdultsForm(everyone: [Person]) {
  // These are drafts, so nothing is approved until the form is sent.
  var minors = everyone.filter(person => person.is_child())
  var was_sent = false
  live unescorted = @minors.filter(child => not child.is_safe_with(everyone))

  fn set_approved(position: Int, adult: Str, is_approved: Bool) {
    @minors[position].approved_adults.retain(name => name != adult)
    if is_approved { @minors[position].approved_adults.push(adult) }
  }

  fn submit() {
    @was_sent = true
    if not @unescorted.is_empty() { return }
    facts = Map.of(@minors, child => (child.name, Fact.approved_adults(child.approved_adults)))
    desk.answer(:facts(facts))
  }

  <Says headline="Who may look after {words.names(@minors)}?">
    "Pick every adult you'd trust to be in charge. Whatever the day turns out to be, "
    "each child will be with at least one of theirs."
  </Says>
  <form on.submit={submit()}>
    <div>
      for position, child in @minors {
        <PersonRow person={child}>
          for adult in everyone.filter(person => not person.is_child()) {
            <label class="pill">
              <input
                type="checkbox"
                aria-label="{child.name}: {adult.name}"
                checked={child.approved_adults.has(adult.name)}
                on.change={set_approved(position, adult.name, checked)}
              />
              {adult.name}
            </label>
          }
        </PersonRow>
      }
    </div>
    if @was_sent and not @unescorted.is_empty() {
      <p class="alert danger" role="alert">
        "Pick at least one adult for {words.names(@unescorted)}."
      </p>
    }
    <footer><button class="primary">"Continue"</button></footer>
  </form>
}
