import ./helpers { call_with }
import ./sentences { charger_kit, check_from_afar, coupling_kit, hybrid_kit, stays_live }

fn notes_after(answers: Str) -> List<Text> { notes_for_van(Slip.of(call_with(answers))) }

test "the van is warned of live circuits unless backup has been ruled out twice" {
  var sure = call_with("nnnnncn")
  sure.correct(:backup_light, :no)
  expect notes_for_van(Slip.of(sure))
    == [charger_kit, "Rests on a single answer: Red SOLAR label (no)."]
  expect notes_after("nnnnnn") == [
    stays_live,
    charger_kit,
    "Rests on a single answer: Red SOLAR label (no); BACKUP light on the battery (no).",
  ]

  // The label isn't lone in these two, since their last answer rules out C3 as well.
  lone = "Rests on a single answer: Cabinet marked GATEWAY (yes)"
  expect notes_after("nyyn") == [stays_live, hybrid_kit, "{lone}; Gray box marked BATTERY (no)."]
  expect notes_after("nyyyy") == [stays_live, coupling_kit, "{lone}; Second, smaller meter (yes)."]
  expect notes_after("nnncncc").has(stays_live)

  var call = call_with("nyyn")
  call.correct(:solar_label, :no)
  expect notes_for_van(Slip.of(call)) == [stays_live, "Survey the whole system before any work."]
}

test "the van is told when a safety check was missed or uncertain" {
  expect notes_after(each("", "cny", "nnnncn"))[0] == check_from_afar
}

test "an unsettled slip lists the signs that would settle it either way" {
  expect notes_after("nnncncc").last()
    == "To settle it on site, look for: BACKUP light on the battery; Small ESSENTIAL LOADS panel."
}
