const hands_on_words = [
  "open", "touch", "switch", "cover", "lid", "press", "push", "pull", "flip", "turn", "lift",
  "remove", "unscrew", "unplug", "unlock", "reset", "tap", "feel", "wipe", "climb", "inside",
]

fn is_hands_off(text: Str) -> Bool {
  lowered = text.lower_ascii()
  not hands_on_words.any(word => lowered.contains(word))
}

test "no question, hint or direction has a hands-on word" {
  for question in Question.all {
    expect is_hands_off(wording(question))
    expect is_hands_off(hint(question))
  }

  for directions in Directions.all { expect is_hands_off(directions.words) }
}

test "words that would put a hand on the equipment are caught" {
  expect not is_hands_off("Open the panel. What's there?")
  expect not is_hands_off("Does the light go out after flipping the breaker?")
  expect not is_hands_off("Does the case feel warm?")
}

test "each question is one sentence, short enough to say in a breath" {
  for question in Question.all {
    words = wording(question)
    expect words.find('?') == words.size - 1 and not words.has('.')
    expect words.words().list().size <= 18
  }
}
