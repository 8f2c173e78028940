import ./helpers { call_with }

test "each ruled-out type is put down to the first answer that ruled it out" {
  slip = Slip.of(call_with("nyyn"))
  expect slip.outcome == :identified(:a3)
  expected: List<List<System>> = [[], [:c1, :c2, :c3], [:a1, :a2, :b1, :b2], [:b3]]
  expect slip.lines.map(line => line.ruled_out) == expected
}

test "the arrangement can be established while the backup is still open" {
  slip = Slip.of(call_with("nnncncc"))
  expect slip.outcome == :unsettled
  expect slip.arrangements().map(it => it.mark) == [:excluded, :excluded, :established]
  expect slip.backups().map(it => it.mark) == [:possible, :possible, :excluded]
}

test "no type is named in an emergency, even if one had been found" {
  var call = call_with("nny")
  call.report_danger()
  expect Slip.of(call).outcome == :emergency and not Slip.of(call).has_findings()
}
