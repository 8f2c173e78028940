const hands_on_words = [
  "open", "touch", "switch", "cover", "lid", "press", "push", "pull", "flip", "turn", "lift",
  "remove", "unscrew", "unplug", "unlock", "reset", "tap", "feel", "wipe", "climb", "inside",
]

fn is_hands_off(text: Str) -> Bool {
  lowered = text.lower_ascii()
  not hands_on_words.any(word => lowered.contains(word))
}

test "no question, hint or direction has a hands-on word" {
  for question in Question.all {
    expect is_hands_off(wording(question))
    expect is_hands_off(hint(question))
  }

  for directions in Directions.all { expect is_hands_off(directions.words) }
  expect is_hands_off(second_look_words)
}

test "words that would put a hand on the equipment are caught" {
  expect not is_hands_off("Open the panel. What's there?")
  expect not is_hands_off("Does the light go out after flipping the breaker?")
  expect not is_hands_off("Does the case feel warm?")
}

// The list above can't hold every way to say "open it", so the script also keeps to known words.
// These are all that a caller is asked to do, and none of them takes a hand.
const caller_actions =
  "answer come counting go look notice noticed read say see stand stay stop tell walk"

// These have words that could put a hand on the equipment, which are allowed nowhere else.
const careful_phrases: List<Str> = [
  "with a red handle",
  "leave the handle alone",
  "leave it shut",
  "main breaker panel",
  "don't go closer to check",
  "don't go in to check",
  "i'd like to check one answer again",
  "bulges or has split",
  "follow its thick cable with your eyes",
]

const describing_words = """
  a about all an and any are around as at back backup bands battery battery's be beside big biggest
  black bolt box boxes but by cabinet cable can can't case ceiling changes close coming could count
  counts dark do does doesn't down each electric ends entrance equipment essential eyes few fine
  floor for from front garage gas gateway generation glassy gray ground half has have hissing hybrid
  in into is it it's its joins just label large light lightning like lit live loads main maker
  marked may me means metal meter meter's microwave model's moment name near need next not now
  numbers of on one only or out outage outside own panel panels pipe please postcard print
  rectangles red roof row rows safe same screen second shoebox side size small smaller smoke so
  solar stays steps sticker still suitcase swelling that that's the there they're thick thin things
  to triangle two under vents wall warning warns water what when where whether wiring with word
  words would yellow you you'll you're your
  """

pub fn unknown_words(text: Str) -> List<Text> {
  var rest = text.lower_ascii()
  for phrase in careful_phrases { rest = rest.replace(phrase, " ") }
  for mark in [".", ",", "?"] { rest = rest.replace(mark, " ") }

  known = caller_actions.words().list() + describing_words.words().list()
  var unknown = List<Text>()
  for word in rest.words() {
    if not known.has(word) and word.to_int() is none { unknown.push(word) }
  }

  unknown
}

test "every question, hint and direction keeps to the known words" {
  for question in Question.all {
    expect unknown_words(wording(question)) == []
    expect unknown_words(hint(question)) == []
  }

  for directions in Directions.all { expect unknown_words(directions.words) == [] }
  expect unknown_words(second_look_words) == []
}

test "a hands-on sentence is caught even if it has no banned word" {
  expect unknown_words("Move the handle down to read the label.") == ["move", "handle"]
  expect unknown_words("Swing its door aside to read the words.") == ["swing", "door", "aside"]
  expect unknown_words("Shut the main breaker.") == ["shut", "breaker"]
  expect unknown_words("Is the light lit with the handle down?") == ["handle"]
  expect unknown_words("Go closer to check.") == ["closer", "check"]
}

test "each question is one sentence, short enough to say in a breath" {
  for question in Question.all {
    words = wording(question)
    expect words.find('?') == words.size - 1 and not words.has('.')
    expect words.words().list().size <= 18
  }
}
