import ../desk
import ../model/recap { Topic }

pub view Notebook() {
  <section class="panel notebook">
    <h2>"Celeste's notes"</h2>
    if desk.told.party.is_empty() {
      <p class="muted">
        "Your answers will be noted here, and you can change any of them. They stay in this browser."
      </p>
    }
    for topic in Topic.all {
      lines = recap.lines(desk.told, topic)
      if lines.is_empty() { continue }
      <div class="topic topic-{topic.name}">
        <h3>{topic.label}</h3>
        <button
          class="link"
          aria-label="Change {topic.label.lower_ascii()}"
          on.click={desk.open_revision(topic)}
        >
          "Change"
        </button>
        for i, line in lines key i { <p>{line}</p> }
      </div>
    }
  </section>
}
