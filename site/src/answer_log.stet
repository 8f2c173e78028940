// The answers so far, any of which can be changed when the caller thinks again.
import ./desk
import ./evidence { Observation, contradiction }
import ./questions { Answer }

pub view AnswerLog() {
  live clashing = contradiction(desk.current.observations)

  <section class="panel log" aria-label="Answers so far">
    <h2 class="eyebrow">"Answers so far"</h2>
    if desk.current.observations.is_empty() {
      <p class="muted">
        "Read the question to the caller, and pick their answer. Each one is listed here, where you can change it if they think again."
      </p>
    }
    <div class="scroller">
      <ul>
        for seen in desk.current.observations { <Entry seen={seen} clashes={@clashing.has(seen)}/> }
      </ul>
    </div>
    // This comes last, so that it doesn't push another row under a pointer that's still clicking.
    if not @clashing.is_empty() {
      <p role="alert">"The marked answers can't all be right. Ask those again."</p>
    }
  </section>
}

view Entry(seen: Observation, clashes: Bool) {
  <li class.clashing={clashes}>
    <span class="subject">
      if clashes { <mark>{seen.question.subject}</mark> } else { {seen.question.subject} }
    </span>
    <div class="choices">
      for answer in Answer.all {
        <button
          class="plain"
          aria-label="{seen.question.subject}: {answer.label}"
          aria-pressed={answer == seen.answer}
          on.click={desk.correct(seen.question, answer)}
        >
          {answer.label}
        </button>
      }
    </div>
  </li>
}
