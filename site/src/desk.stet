// The page's state. Only the notes are saved, and what the agent says follows from them.
import storage
import ./model/interview
import ./model/notes { Answer, Notes }
import ./model/rules { Day }

pub type Arrangement = split | together

live saved = storage.slot("notes", Notes {})

pub live told = @saved.value
pub live step = interview.next_step(@told)

// Which day is shown, when there are two to compare.
pub var arrangement = Arrangement.split

pub live shown_day: Day? = match @step {
  :recommend(advice) if @arrangement == :split => advice.split else advice.together
  :recommend(advice) => advice.together
  else => none
}

pub fn show(chosen: Arrangement) { @arrangement = chosen }

pub fn answer(given: Answer) {
  @saved.change(it => it.record(given))
  turn_to_agent()
}

// The focus goes to what the agent says next, so that it's in view and a screen reader reads it.
fn turn_to_agent() { Window.focus("agent") }
