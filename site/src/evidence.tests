fn saw(answers: [(Question, Answer)]) -> List<Observation> {
  answers.map(((question, answer)) => Observation { question, answer })
}

fn codes_left(answers: [(Question, Answer)]) -> Text {
  remaining(saw(answers)).map(system => system.code).join(" ")
}

const all_codes = "A1 A2 A3 B1 B2 B3 C1 C2 C3"

// The types that are left after a yes and after a no, worked out by hand.
table left_by(question: Question) -> (Str, Str) {
  :first_check or :garage_check => (all_codes, all_codes)
  :solar_label or :solar_pipe   => ("A1 A2 A3 B1 B2 B3", "C1 C2 C3")
  :gateway                      => ("A3 B3 C3", "A1 A2 B1 B2 C1 C2")
  :outage_warning               => ("A2 A3 B2 B3 C2 C3", "A1 A2 B1 B2 C1 C2")
  :battery_box                  => (all_codes, "A1 A2 A3")
  :second_meter                 => ("B1 B2 B3", all_codes)
  :roof_panels                  => ("A1 A2 A3 B1 B2 B3", all_codes)
  :shared_box                   => ("A1 A2 A3", "B1 B2 B3 C1 C2 C3")
  :two_inverters                => ("B1 B2 B3", "A1 A2 A3 C1 C2 C3")
  :backup_light                 => ("A2 A3 B2 B3 C2 C3", "A1 B1 C1")
  :essentials_panel             => ("A2 B2 C2", "A1 A3 B1 B3 C1 C3")
  :hybrid_badge                 => ("A1 A2 A3", all_codes)
}

test "each answer leaves the types that it should" {
  for question in Question.all {
    expect codes_left([(question, :yes)]) == left_by(question).0
    expect codes_left([(question, :no)]) == left_by(question).1
    expect codes_left([(question, :cant_tell)]) == all_codes
  }
}

test "a type is named only when it alone fits" {
  expect verdict([]) == :several_fit
  expect verdict(saw([(:solar_label, :yes), (:gateway, :yes)])) == :several_fit
  expect verdict(saw([(:solar_label, :no), (:gateway, :yes)])) == :identified(:c3)
  expect verdict(saw([(:solar_label, :no), (:roof_panels, :yes)])) == :none_fits
}

test "a question is useless once the remaining types agree on it" {
  expect is_useful_among(:fitting, :roof_panels, saw([(:solar_label, :cant_tell)]))
  expect not is_useful_among(:fitting, :roof_panels, saw([(:solar_label, :yes)]))
  expect not is_useful_among(:fitting, :roof_panels, saw([(:solar_label, :no)]))
}

test "it's still useful for telling them from a close type" {
  expect is_useful_among(:fitting_or_close, :roof_panels, saw([(:solar_label, :no)]))
  twice = saw([(:solar_label, :no), (:solar_pipe, :no)])
  expect not is_useful_among(:fitting_or_close, :roof_panels, twice)
}

test "a contradiction has no answer to spare" (observations: List<Observation>) {
  clashing = contradiction(observations)
  for needed in clashing {
    expect verdict(clashing.filter(seen => seen != needed)) != :none_fits
  }
}
