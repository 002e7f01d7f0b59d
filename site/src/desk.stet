// The page's state. Only the notes are saved, and what the agent says follows from them.
import storage
import ./model/interview
import ./model/notes { Answer, Notes }

live saved = storage.slot("notes", Notes {})

pub live told = @saved.value
pub live step = interview.next_step(@told)

pub fn answer(given: Answer) {
  @saved.change(it => it.record(given))
  turn_to_agent()
}

// The focus goes to what the agent says next, so that it's in view and a screen reader reads it.
fn turn_to_agent() { Window.focus("agent") }
