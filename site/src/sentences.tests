// The words that tests expect on the page. They're written out here, once, and never taken from the
// code, so that a slip in the code can't change both.

// These directions were checked by hand, as script.tests explains. Check any new one likewise.
pub const welcome = "You'll only need your eyes, and it's fine to say that you can't tell."
pub const to_meter = "Please walk out to your electric meter, and tell me when you're there."
pub const back_to_meter = "That changes things. Could you go back to the meter for a moment?"

pub const to_garage =
  "That's all at the meter. Please walk to the garage, and stop at the entrance."

pub const step_in = "You can go in now. Stand a few steps back from the equipment."
pub const back_in = "Please walk back into the garage, and stand a few steps from the equipment."

pub const stay_out_and_look =
  "To be safe, stay out of the garage. Just tell me what you can see from there."

pub const back_but_stay_out =
  "Please walk back, but stay out of the garage. Just look from the entrance."

pub const come_out = "To be safe, please come out of the garage now, and stay out."
pub const stay_out_after_skip = "To be safe, stay out of the garage."
pub const one_answer_again = "I'd like to check one answer again."

// The first line of the advice. emergency.tests has the rest.
pub const get_away = "Get away from the battery now."

pub const read_check_first = "Read this check aloud first"

// What the garage's safety check is called, under "Answers so far" and on the slip.
pub const garage_check = "Smoke, hissing or swelling in the garage"

// Notes for the van.
pub const keep_away = "Don't attend until emergency services have cleared the site."

pub const check_from_afar =
  "The caller didn't rule out smoke, hissing or swelling. Check from a distance first."

pub const stays_live = "Circuits may stay live with the grid supply off."
pub const hybrid_kit = "Bring the hybrid inverter kit and the DC string tester."
pub const coupling_kit = "Bring the AC coupling kit, and locks for two inverters."
pub const charger_kit = "Bring the grid charger kit."

pub const rests_on_box_and_light =
  "Rests on a single answer: Gray box marked BATTERY (no); BACKUP light on the battery (no)."
