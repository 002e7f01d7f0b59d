// The questions that are only asked when the day depends on them.
import ../model/interview { SkillCheck }
import ../model/notes { Fact }
import ../model/party { Level, Person, Skill }
import ../model/plan { Trip }
import ../model/rules { Day }
import ../model/words
import ./agent { Says }
import ./choice_form { Choice, ChoiceForm, Prompt }

fn wish_prompt(trip: Trip, person: Person) -> Prompt {
  offered = interview.wishes_to_choose_from(trip, person)
  choices = offered.map(wish => Choice { label: wish.label, fact: :wish(wish) })
  Prompt { person, choices, known: person.wish.map(wish => Fact.wish(wish)) }
}

pub view WishesQuestion(trip: Trip) {
  wishers = interview.wishers(trip)

  if wishers.is_empty() {
    <Says headline="I have no wishes to offer.">
      "Every tour that could grant one is skipped, or doesn't fit your ship's hours."
    </Says>
    return
  }

  <Says headline="What would make the day for each of you?">
    "One wish each. I'm only offering what suits your ages and fits your ship's hours."
  </Says>
  <ChoiceForm prompts={wishers.map(person => wish_prompt(trip, person))} has_budget={true}/>
}

// The budget is first given with the wishes, but it can be changed when there are none to offer.
pub view BudgetRevision() {
  <Says headline="What's the most you'd like to spend?">
    "I'll grant as many wishes as it allows."
  </Says>
  <ChoiceForm prompts={[]} has_budget={true}/>
}

fn skill_prompt(skill: Skill, person: Person) -> Prompt {
  choices = Level.all.map(level => Choice {
    label: words.ability(skill, level),
    fact: :level(skill, level),
  })

  Prompt { person, choices, known: person.level(skill).map(level => Fact.level(skill, level)) }
}

pub view SkillQuestion(check: SkillCheck) {
  (tour, skill) = (check.tour, check.skill)
  extent = if skill == :swimming { "well" } else { "far" }
  activity = if skill == :swimming { "swim" } else { "walk" }

  <Says headline="How {extent} can {words.names(check.people)} {activity}?">
    "I have my eye on the " <b>{tour.title}</b>
    ", but it calls for {words.demand(skill, tour.needs(skill)) else skill.name}. "
    "If that's too much, I'll look for something gentler."
  </Says>
  <ChoiceForm prompts={check.people.map(person => skill_prompt(skill, person))}/>
}

pub view SkillRevision(ashore: [Person], skill: Skill) {
  asked = ashore.filter(person => person.level(skill) is not none)

  if asked.is_empty() {
    <Says headline="There's no {skill.name} to go over.">
      "Everyone who told me about it is staying aboard."
    </Says>
    return
  }

  <Says headline="Let's go over the {skill.name} again.">
    "Answer for an ordinary day, and not for your best one."
  </Says>
  <ChoiceForm prompts={asked.map(person => skill_prompt(skill, person))}/>
}

const promise_to_stayers = "Those who'd rather not will stay in one group, "
  + "and each will have another adult with them while you're apart."

fn separation_prompt(person: Person) -> Prompt {
  choices = [true, false].map(is_willing => Choice {
    label: words.separation(is_willing),
    fact: :will_separate(is_willing),
  })

  Prompt { person, choices, known: person.will_separate.map(it => Fact.will_separate(it)) }
}

pub view SeparationQuestion(together: Day, wishes_if_split: Int) {
  <Says headline="Who would be willing to separate?">
    "I tried keeping you all together, and the best such day{words.within_budget(together.trip)} grants "
    <b>"{together.wishes_granted()} of your {words.wishes(together.trip.wishes_made())}"</b>
    ". In smaller groups I might manage " <b>"{wishes_if_split}"</b>
    ". {promise_to_stayers}"
  </Says>
  <SeparationForm ashore={together.trip.ashore}/>
}

pub view SeparationRevision(ashore: [Person]) {
  <Says headline="Who would be willing to separate?">{promise_to_stayers}</Says>
  <SeparationForm ashore={ashore}/>
}

view SeparationForm(ashore: [Person]) {
  <ChoiceForm
    prompts={ashore.map(separation_prompt)}
    shortcuts={[
      Choice { label: "None of us", fact: :will_separate(false) },
      Choice { label: "All of us", fact: :will_separate(true) },
    ]}
  />
}
