// A form that takes one answer from each of several people, and perhaps the party's budget.
import icons { Icon }
import ../desk
import ../model/budget_text { read_budget }
import ../model/notes { Answer, Fact }
import ../model/party { Person }
import ../model/unsent { Identity }
import ../model/words
import ./people { PersonRow }
import ./symbols { wish_icon }

pub data Choice { key label: Text, fact: Fact }

// `known` is the answer that this person gave before, if they did.
pub data Prompt { person: Person, choices: List<Choice>, known: Fact? }

// The notes can change while a form waits. So a pick only counts while it's among the choices.
fn Prompt.answer(self, picked: Map<Identity, Fact>) -> Fact? {
  fact = picked.get(desk.identity(@person)) else try @known
  @choices.first_where(choice => choice.fact == fact)?.fact
}

// Each of the `shortcuts` is a button that gives everyone the same answer.
pub view ChoiceForm(prompts: List<Prompt>, shortcuts: List<Choice> = [], has_budget: Bool = false) {
  var picked = Map<Identity, Fact>()
  var was_sent = false
  var typed_budget: Text? = none
  var budget_problem: Text? = none
  live unanswered = prompts.filter(prompt => prompt.answer(@picked) is none).map(it => it.person)

  // A budget that's noted while this form waits is newer than the one that was typed here.
  task follow_noted_budget {
    restart on desk.told.budget

    @typed_budget = none
    @budget_problem = none
  }

  fn type_budget(text: Str) {
    @typed_budget = text
    @budget_problem = none
  }

  fn pick(person: Person, fact: Fact) { @picked[desk.identity(person)] = fact }

  fn pick_for_everyone(fact: Fact) {
    for prompt in prompts { pick(prompt.person, fact) }
    desk.note_entry()
  }

  fn submit() {
    @was_sent = true
    var answers = List<Answer>(), facts = Map<Text, Fact>()
    if @typed_budget is some(typed) {
      budget = read_budget(typed) catch refusal {
        @budget_problem = refusal.message
        return
      }

      answers.push(:budget(budget))
    }

    for prompt in prompts {
      facts[prompt.person.name] = prompt.answer(@picked) else return
    }

    // The same question may be put to others next, who keep any picks of their own.
    for prompt in prompts { @picked.swap_remove(desk.identity(prompt.person)) }
    @was_sent = false
    answers.push(:facts(facts))
    desk.answer_all(answers)
  }

  <form on.submit={submit()}>
    <div>
      for position, prompt in prompts key prompt.person.name {
        <PersonRow person={prompt.person}>
          for choice in prompt.choices {
            <label class="pill">
              <input
                type="radio"
                name="answer-{position}"
                aria-label="{prompt.person.name}: {choice.label}"
                checked={prompt.answer(@picked) == choice.fact}
                on.change={pick(prompt.person, choice.fact)}
              />
              if choice.fact is :wish(wish) { <Icon name={wish_icon(wish)}/> }
              {choice.label}
            </label>
          }
        </PersonRow>
      }
    </div>
    if @was_sent and not @unanswered.is_empty() {
      <p class="alert danger" role="alert">
        "I still need to hear from {words.names(@unanswered)}."
      </p>
    }
    if has_budget {
      <BudgetField
        text={@typed_budget else desk.told.budget.map(budget => "{budget}") else ""}
        problem={@budget_problem}
        on.type={type_budget(value)}
      />
    }
    <footer>
      for shortcut in shortcuts {
        <button type="button" class="ghost" on.click={pick_for_everyone(shortcut.fact)}>
          {shortcut.label}
        </button>
      }
      <button class="primary">"Continue"</button>
    </footer>
  </form>
}

view BudgetField(text: Str, problem: Text?, on.type: Text) {
  <label class="budget">
    "Budget"
    <span class="input">
      <span>"$"</span>
      <input
        aria-label="Budget in dollars"
        aria-invalid={problem is not none}
        inputmode="numeric"
        autocomplete="off"
        placeholder="No limit"
        value={text}
        on.input={on.type(value)}
      />
    </span>
    <small>"Optional, and for the whole party's tours, vans and lunch."</small>
  </label>
  if problem is some(message) { <p class="alert danger" role="alert">{message}</p> }
}
