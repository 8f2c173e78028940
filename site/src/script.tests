// A second copy of all that's read to a caller before the slip. Each sentence was checked by hand:
// it can be followed, or answered, without opening a cover or touching a switch. No list of words
// can tell that "Is there a label in the box?" breaks that rule, so check any new sentence in the
// same way before you copy it here. Check too that a yes still means that the sign is there.
import ./questions { Directions, Question, hint, second_look_words, wording }
import ./sentences

const reviewed_questions = """
  first_check
    Have you noticed any smoke, hissing or swelling from the battery or the equipment around it?
    Answer from where you are, and don't go closer to check. Swelling means a case that bulges or has split.
  solar_label
    Is there a red label near the meter with the word SOLAR on it?
    It's about the size of a postcard, on the meter's box or on the wall close by.
  gateway
    Is there a large cabinet beside the meter, marked GATEWAY?
    It's as big as a suitcase, and a thick pipe joins it to the meter. The word is on the front.
  outage_warning
    Is there a yellow warning sticker with the words STAYS LIVE?
    It has a black triangle with a lightning bolt, and warns that the wiring stays live in an outage.
  battery_box
    Is there a small gray box near the meter, marked BATTERY?
    It's the size of a shoebox, with a red handle on one side. Just read the label, and leave the handle alone.
  second_meter
    Is there a second, smaller meter next to the main one?
    It has its own row of numbers, and may say GENERATION. A gas or water meter doesn't count.
  roof_panels
    From the ground, can you see any solar panels on the roof?
    They're dark, glassy rectangles in rows. Stay on the ground, and go by the roof that you can see.
  garage_check
    From the entrance, do you notice any smoke, hissing or swelling in the garage?
    Don't go in to check. Swelling means a case that bulges or has split.
  shared_box
    Does the battery's cable go into the same box as a pipe marked SOLAR?
    The battery is the biggest case, on or near the floor. Follow its thick cable with your eyes.
  two_inverters
    Not counting the battery, are there two boxes on the wall that each have a screen?
    Each is about the size of a microwave, with vents. A dark screen still counts.
  backup_light
    On the front of the battery, is there a small light marked BACKUP?
    The battery is the biggest case, on or near the floor. The light counts whether it's lit or not.
  essentials_panel
    Is there a small metal panel on the wall, marked ESSENTIAL LOADS?
    It's like the main breaker panel, but half the size. The words are on the outside, so leave it shut.
  solar_pipe
    Is there a pipe marked SOLAR coming down from the ceiling?
    It's a thin metal pipe with red bands, and it ends at a box on the wall.
  hybrid_badge
    Does a box on the wall have the word HYBRID on its front?
    Look under the screen, where a maker would print the model's name.
  """

// sentences.tests has the words of these, since other tests expect them too.
table reviewed_words(directions: Directions) -> Str {
  :welcome             => sentences.welcome
  :to_meter            => sentences.to_meter
  :back_to_meter       => sentences.back_to_meter
  :to_garage           => sentences.to_garage
  :step_in             => sentences.step_in
  :back_in             => sentences.back_in
  :stay_out_and_look   => sentences.stay_out_and_look
  :back_but_stay_out   => sentences.back_but_stay_out
  :come_out            => sentences.come_out
  :stay_out_after_skip => sentences.stay_out_after_skip
}

test "every question and hint is worded as it was when it was reviewed" {
  script = Question.all.map(it => "{it.name}\n  {wording(it)}\n  {hint(it)}")
  expect script.join("\n") == reviewed_questions
}

test "every direction is worded as it was when it was reviewed" {
  for directions in Directions.all { expect directions.words == reviewed_words(directions) }
  expect second_look_words == sentences.one_answer_again
}
