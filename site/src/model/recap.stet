// The notes read back by topic, so that the party can check them and change them.
import ./clock { PortCall }
import ./interview { Step }
import ./notes { Notes }
import ./party { Person, Skill }
import ./words

pub table Topic | label: Str {
  guests        | "Party"
  adults        | "Approved adults"
  hours         | "Ship's hours"
  aboard        | "Staying aboard"
  wishes        | "Wishes"
  budget        | "Budget"
  swimming      | "Swimming"
  walking       | "Walking"
  separating    | "Separating"
}

// This is none unless the step asks a question.
pub fn topic_of(step: Step) -> Topic? {
  match step {
    :ask_party => :guests
    :ask_approved_adults => :adults
    :ask_hours => :hours
    :ask_wishes(_) => :wishes
    :ask_skill(check) => if check.skill == :swimming { :swimming } else { :walking }
    :ask_who_would_separate(_, _) => :separating
    :recommend(_) | :no_money(_) | :no_time => none
  }
}

// This is empty for a topic that hasn't come up.
pub fn lines(told: Notes, topic: Topic) -> List<Text> {
  match topic {
    :guests if told.party.is_empty() => []
    :guests => [words.in_prose(told.party.map(words.name_and_age))]
    :adults => by_answer(told.party, approvals)
    :hours => hours(told.call else return [])
    :aboard if told.call is none or told.party.size < 2 => []
    :aboard if told.aboard().is_empty() => ["Nobody"]
    :aboard => [words.names(told.aboard())]
    :wishes => by_answer(told.party, person => person.wish.map(wish => "{wish.label}"))
    :budget if told.call is none => []
    :budget => [
      told.budget.map(limit => "{words.dollars(limit)} for the whole party") else "No limit",
    ]
    :swimming => abilities(told.party, :swimming)
    :walking => abilities(told.party, :walking)
    :separating => by_answer(told.party, person => "{words.separation(try person.will_separate)}")
  }
}

fn approvals(person: Person) -> Text? {
  if not person.is_child() or person.approved_adults.is_empty() { return none }
  "With {person.approved_adults.join(" or ")}"
}

fn hours(call: PortCall) -> List<Text> {
  [
    "{call.ashore_from.text()} to {call.all_aboard.text()}, ship time",
    "Island time is {words.clock_difference(call.hours_ahead)}",
    "At the pier {call.margin} minutes early",
  ]
}

fn abilities(people: [Person], skill: Skill) -> List<Text> {
  by_answer(people, person => "{words.ability(skill, try person.level(skill))}")
}

// One line for each answer, with everyone who gave it.
fn by_answer(people: [Person], answer_of: fn(Person) -> Text?) -> List<Text> {
  var answers = Map<Text, List<Person>>()
  for person in people {
    answer = answer_of(person) else continue
    answers.get_or_insert(answer, []).push(person)
  }

  answers.map((answer, givers) => "{words.names(givers)}: {answer}")
}
