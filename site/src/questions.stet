// Everything that the dispatcher asks, in the words that she reads aloud. The caller is only ever
// asked to walk, look and listen. questions.tests keeps every sentence here to words that are known
// to be safe, and script.tests has the copy that was checked by hand.
import json { Json }

// The places come in the order in which the caller gets to them.
pub table Place | label: Str {
  start         | "At the start"
  meter         | "At the meter"
  garage        | "At the garage"
}

// What's said before a question or the slip, when the caller has to move or take care.
pub table Directions  | words: Str {
  welcome             | "You'll only need your eyes, and it's fine to say that you can't tell."
  to_meter            | "Please walk out to your electric meter, and tell me when you're there."
  back_to_meter       | "That changes things. Could you go back to the meter for a moment?"
  to_garage           | "That's all at the meter. Please walk to the garage, and stop at the entrance."
  step_in             | "You can go in now. Stand a few steps back from the equipment."
  back_in             | "Please walk back into the garage, and stand a few steps from the equipment."
  stay_out_and_look   | "To be safe, stay out of the garage. Just tell me what you can see from there."
  back_but_stay_out   | "Please walk back, but stay out of the garage. Just look from the entrance."
  come_out            | "To be safe, please come out of the garage now, and stay out."
  stay_out_after_skip | "To be safe, stay out of the garage."
}

// A saved call has the latest directions, under the names that they had when they were first saved.
Directions is Json {
  stay_out_and_look as "stay_out"
  stay_out_after_skip as "keep_out"
}

// What's said after any directions, when a sign is asked about again.
pub const second_look_words = "I'd like to check one answer again."

pub table Answer | label: Str {
  yes            | "Yes"
  no             | "No"
  cant_tell      | "Can't tell"
}

// The key goes down this table, and skips whatever wouldn't help. In each place the signs that
// settle the most come first, and the rest stand in for those that the caller couldn't make out.
pub table Question | place: Place | subject: Str {
  first_check      | :start       | "Smoke, hissing or swelling"
  solar_label      | :meter       | "Red SOLAR label"
  gateway          | :meter       | "Cabinet marked GATEWAY"
  outage_warning   | :meter       | "Yellow STAYS LIVE warning"
  battery_box      | :meter       | "Gray box marked BATTERY"
  second_meter     | :meter       | "Second, smaller meter"
  roof_panels      | :meter       | "Solar panels on the roof"
  garage_check     | :garage      | "Smoke, hissing or swelling in the garage"
  shared_box       | :garage      | "Solar and battery into one box"
  two_inverters    | :garage      | "Two boxes with screens"
  backup_light     | :garage      | "BACKUP light on the battery"
  essentials_panel | :garage      | "Small ESSENTIAL LOADS panel"
  solar_pipe       | :garage      | "SOLAR pipe from the ceiling"
  hybrid_badge     | :garage      | "HYBRID badge"
}

pub fn Question.is_safety_check(self) -> Bool { self is :first_check | :garage_check }

pub table wording(question: Question) -> Str {
  :first_check      => "Have you noticed any smoke, hissing or swelling from the battery or the equipment around it?"
  :solar_label      => "Is there a red label near the meter with the word SOLAR on it?"
  :gateway          => "Is there a large cabinet beside the meter, marked GATEWAY?"
  :outage_warning   => "Is there a yellow warning sticker with the words STAYS LIVE?"
  :battery_box      => "Is there a small gray box near the meter, marked BATTERY?"
  :second_meter     => "Is there a second, smaller meter next to the main one?"
  :roof_panels      => "From the ground, can you see any solar panels on the roof?"
  :garage_check     => "From the entrance, do you notice any smoke, hissing or swelling in the garage?"
  :shared_box       => "Does the battery's cable go into the same box as a pipe marked SOLAR?"
  :two_inverters    => "Not counting the battery, are there two boxes on the wall that each have a screen?"
  :backup_light     => "On the front of the battery, is there a small light marked BACKUP?"
  :essentials_panel => "Is there a small metal panel on the wall, marked ESSENTIAL LOADS?"
  :solar_pipe       => "Is there a pipe marked SOLAR coming down from the ceiling?"
  :hybrid_badge     => "Does a box on the wall have the word HYBRID on its front?"
}

// What to add when the caller hesitates.
pub table hint(question: Question) -> Str {
  :first_check      => "Answer from where you are, and don't go closer to check. Swelling means a case that bulges or has split."
  :solar_label      => "It's about the size of a postcard, on the meter's box or on the wall close by."
  :gateway          => "It's as big as a suitcase, and a thick pipe joins it to the meter. The word is on the front."
  :outage_warning   => "It has a black triangle with a lightning bolt, and warns that the wiring stays live in an outage."
  :battery_box      => "It's the size of a shoebox, with a red handle on one side. Just read the label, and leave the handle alone."
  :second_meter     => "It has its own row of numbers, and may say GENERATION. A gas or water meter doesn't count."
  :roof_panels      => "They're dark, glassy rectangles in rows. Stay on the ground, and go by the roof that you can see."
  :garage_check     => "Don't go in to check. Swelling means a case that bulges or has split."
  :shared_box       => "The battery is the biggest case, on or near the floor. Follow its thick cable with your eyes."
  :two_inverters    => "Each is about the size of a microwave, with vents. A dark screen still counts."
  :backup_light     => "The battery is the biggest case, on or near the floor. The light counts whether it's lit or not."
  :essentials_panel => "It's like the main breaker panel, but half the size. The words are on the outside, so leave it shut."
  :solar_pipe       => "It's a thin metal pipe with red bands, and it ends at a box on the wall."
  :hybrid_badge     => "Look under the screen, where a maker would print the model's name."
}
