// A form that takes one answer from each of several people.
import icons { Icon }
import ../desk
import ../model/notes { Fact }
import ../model/party { Person }
import ../model/words
import ./people { PersonRow }
import ./symbols { wish_icon }

pub data Choice { key label: Text, fact: Fact }

// `known` is the answer that this person gave before, if they did.
pub data Prompt { person: Person, choices: List<Choice>, known: Fact? }

// The notes can change while a form waits. So a pick only counts while it's among the choices.
fn Prompt.answer(self, picked: Map<Text, Fact>) -> Fact? {
  fact = picked.get(desk.identity(@person)) else try @known
  @choices.first_where(choice => choice.fact == fact)?.fact
}

// Each of the `shortcuts` is a button that gives everyone the same answer.
pub view ChoiceForm(prompts: List<Prompt>, shortcuts: List<Choice> = []) {
  var picked = Map<Text, Fact>()
  var was_sent = false
  live unanswered = prompts.filter(prompt => prompt.answer(@picked) is none).map(it => it.person)

  fn pick(person: Person, fact: Fact) { @picked[desk.identity(person)] = fact }

  fn submit() {
    @was_sent = true
    var facts = Map<Text, Fact>()
    for prompt in prompts {
      facts[prompt.person.name] = prompt.answer(@picked) else return
    }

    desk.answer(:facts(facts))
  }

  <form on.submit={submit()}>
    <div>
      for position, prompt in prompts key prompt.person.name {
        <PersonRow person={prompt.person}>
          for choice in prompt.choices {
            <label class="pill">
              <input
                type="radio"
                name="answer-{position}"
                aria-label="{prompt.person.name}: {choice.label}"
                checked={prompt.answer(@picked) == choice.fact}
                on.change={pick(prompt.person, choice.fact)}
              />
              if choice.fact is :wish(wish) { <Icon name={wish_icon(wish)}/> }
              {choice.label}
            </label>
          }
        </PersonRow>
      }
    </div>
    if @was_sent and not @unanswered.is_empty() {
      <p class="alert danger" role="alert">
        "I still need to hear from {words.names(@unanswered)}."
      </p>
    }
    <footer>
      for shortcut in shortcuts {
        <button
          type="button"
          class="ghost"
          on.click={for prompt in prompts { pick(prompt.person, shortcut.fact) }}
        >
          {shortcut.label}
        </button>
      }
      <button class="primary">"Continue"</button>
    </footer>
  </form>
}
