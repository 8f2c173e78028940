// The one question that the dispatcher reads aloud, with a button for each answer.
import icons { Icon }
import ./call { Call }
import ./desk
import ./drawings/drawing { Drawing }
import ./evidence { Observation, remaining }
import ./keys { KeyHint }
import ./pointer
import ./questions { Answer, Place, Question, hint, second_look_words, wording }

pub view QuestionCard(question: Question) {
  live say_first = words_before_question(desk.current)

  <section class="panel question" class.safety={question.is_safety_check()} aria-label="Question">
    <div aria-live="polite">
      if not @say_first.is_empty() {
        <p class="directions"><b class="eyebrow">"Say first"</b><q>{@say_first}</q></p>
      } else {
        <p class="staying">"The caller should still be {question.place.label.lower_ascii()}."</p>
      }
      <div class="script">
        if desk.check_pause is some(pause) and pause.has_refused {
          <p class="eyebrow reminder">"Read this check aloud first"</p>
        } else {
          <p class="eyebrow">
            if question.is_safety_check() {
              "Safety check"
            } else if desk.is_second_look {
              "Second look"
            } else {
              {question.place.label}
            }
            " · Read aloud"
          </p>
        }
        <h2>{wording(question)}</h2>
      </div>
    </div>
    <figure>
      <Drawing question={question}/>
      <figcaption>
        <b class="eyebrow">"If they're unsure"</b>
        <q class="hint">{hint(question)}</q>
        <small>
          <Icon name={icons.eye}/>"Eyes only. Covers stay shut, and switches stay as they are."
        </small>
      </figcaption>
    </figure>
    <div class="answers">
      for answer in Answer.all { <AnswerButton choice={Observation { question, answer }}/> }
    </div>
    <footer>
      <button
        class="ghost small"
        disabled={not desk.current.can_go_back()}
        on.click={desk.go_back()}
      >
        <Icon name={icons.arrow_left}/>"Back"<KeyHint shortcut={:go_back}/>
      </button>
      if desk.current.place_to_skip() is some(place) { <SkipButton place={place}/> }
      <button class="ghost small" on.click={desk.cut_short()}>"End the call here"</button>
    </footer>
  </section>
}

fn words_before_question(call: Call) -> Text {
  var sentences: List<Str> = call.to_say().map(directions => directions.words)
  if call.is_second_look() { sentences.push(second_look_words) }
  sentences.join(" ")
}

view AnswerButton(choice: Observation) {
  <RemindingButton
    gives={choice.answer}
    class="answer-{choice.answer.name}"
    on.click={desk.answer(choice.answer)}
  >
    <b>{choice.answer.label}</b>
    <small>{effect_of(choice)}</small>
    <span class="corner"><KeyHint shortcut={:answer(choice.answer)}/></span>
  </RemindingButton>
}

view SkipButton(place: Place) {
  <RemindingButton gives={:cant_tell} class="ghost small" on.click={desk.skip_place()}>
    if place == :meter { "Skip the meter" } else { "Skip the garage" }
    <KeyHint shortcut={:skip_place}/>
  </RemindingButton>
}

// A later click of a run never reaches the pause at the garage's check, since pointer.stet drops
// it. It's hasty all the same, so its release brings up the pause's reminder.
view RemindingButton(gives: Answer, children: view(), ...button) {
  <button on.pointerup={if pointer.is_repeat { desk.remind_if_hasty(gives) }} ...>
    children()
  </button>
}

fn effect_of(choice: Observation) -> Text {
  if choice.question.is_safety_check() {
    return match choice.answer {
      :yes => "ends the questions"
      :no => "carry on"
      :cant_tell => "carry on with care"
    }
  }

  left = remaining(desk.current.observations_after(choice)).size
  if left > 1 and left == desk.possible.size { "keeps all {left}" } else { "leaves {left}" }
}
