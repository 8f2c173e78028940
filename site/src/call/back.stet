// Going back, and the order in which that undoes things.
part of call

// The position of the latest answer among the second looks, if it was one.
fn Call.latest_look(self) -> Int? {
  @second_looks.find_last_where(look => look.answer_count == @observations.size)
}

// The skip that gave the latest answer, if one did.
fn Call.latest_skip(self) -> Skip? {
  last = try @skips.last()
  if last.to == @observations.size and @latest_look() is none { last } else { none }
}

fn Call.last_answered(self) -> Question? {
  if @latest_look() is some(at) { return @second_looks[at].first.question }
  @observations.last()?.question
}

pub fn Call.can_go_back(self) -> Bool {
  not @has_danger() and (@is_cut_short or not @observations.is_empty())
}

// Resumes a call that was cut short, or else takes back the latest answer or skip.
pub fn Call.go_back(edit self) {
  claim if old @has_danger() { identical(self, old self) }
  claim @has_danger() == old @has_danger()
  claim @has_doubt() == old @has_doubt()
  claim old @has_danger() or not @is_cut_short
  claim @is_double_checking == old @is_double_checking
  claim if old @has_danger() or old @is_cut_short or old @observations.is_empty() {
    @observations == old @observations and @second_looks == old @second_looks
  } else if (old self).latest_look() is some(at) {
    @observations == with_replaced(old @observations, (old @second_looks)[at].first)
      and @second_looks == (old @second_looks)[..at] + (old @second_looks)[at + 1..]
  } else if (old self).latest_skip() is some(latest) {
    @observations == (old @observations)[..latest.from] and @second_looks == old @second_looks
  } else {
    @observations == (old @observations)[..old @observations.size - 1]
      and @second_looks == old @second_looks
  }

  claim every marked in @skipped { (old @skipped).has(marked) }
  claim if old @can_go_back() {
    not @is_called_out and @last_directions == (@directions() else old @last_directions)
  }

  if not @can_go_back() { return }
  spot_before = @spot()
  @is_called_out = false
  if @is_cut_short {
    @is_cut_short = false
  } else if @latest_look() is some(at) {
    @observations = with_replaced(@observations, @second_looks.remove(at).first)
  } else if @latest_skip() is some(latest) {
    if @observations[latest.from..].has(garage_doubt) { @is_doubt_taken_back = true }
    @observations.truncate(latest.from)
    _ = @skips.pop()
  } else {
    taken_back = @observations.pop()
    if taken_back == garage_doubt { @is_doubt_taken_back = true }
  }

  // A mark goes with its row on the slip, so a doubt that outlasts its answer keeps one.
  @skipped = @skipped.filter(
    question => @observations.has(Observation { question, answer: :cant_tell })
      or (question == :garage_check and @is_doubt_taken_back)
  )
  if @spot() != spot_before { @is_rerouted = true }
  @note_directions()
}
