// Going back. An early end is undone first, and then the answers, from the latest to the earliest.
part of call

// How the latest answer was given, which says how much Back takes with it.
type LatestAnswer =
  | none_yet
  | plain
  | second_look(at: Int)  // Its position among the second looks.
  | skip(from: Int)       // The position of the skip's first observation.

// A second look adds no observation, so one that was taken at the present count came after them
// all. Failing that, the latest answer is the last observation, which a skip may have added.
fn Call.latest_answer(self) -> LatestAnswer {
  count = @observations.size
  if @second_looks.find_last_where(look => look.answer_count == count) is some(at) {
    return :second_look(at)
  }

  if @skips.last() is some(run) and run.to == count { return :skip(run.from) }
  if count == 0 { :none_yet } else { :plain }
}

fn Call.last_answered(self) -> Question? {
  if @latest_answer() is :second_look(at) { return @second_looks[at].first.question }
  @observations.last()?.question
}

pub fn Call.can_go_back(self) -> Bool {
  not @has_danger() and (@is_cut_short or not @observations.is_empty())
}

// Resumes a call that was cut short, or else takes back the latest answer or skip.
pub fn Call.go_back(edit self) {
  claim if old @has_danger() { identical(self, old self) }
  claim @has_danger() == old @has_danger()
  claim @has_doubt() == old @has_doubt()
  claim old @has_danger() or not @is_cut_short
  claim @is_double_checking == old @is_double_checking
  claim if old @has_danger() or old @is_cut_short or old @observations.is_empty() {
    @observations == old @observations and @second_looks == old @second_looks
  } else if (old self).latest_answer() is :second_look(at) {
    @observations == with_replaced(old @observations, (old @second_looks)[at].first)
      and @second_looks == (old @second_looks)[..at] + (old @second_looks)[at + 1..]
  } else if (old self).latest_answer() is :skip(from) {
    @observations == (old @observations)[..from] and @second_looks == old @second_looks
  } else {
    @observations == (old @observations)[..old @observations.size - 1]
      and @second_looks == old @second_looks
  }

  claim every marked in @skipped { (old @skipped).has(marked) }
  claim if old @can_go_back() {
    not @is_called_out and @has_followed_card(old @last_directions)
  }

  if not @can_go_back() { return }
  wanted_before = @wanted_spot()
  listed_doubt = @observations.has(garage_doubt)
  @end_call_out()
  match @latest_answer() {
    _ if @is_cut_short => @is_cut_short = false
    :none_yet => {}
    :plain => _ = @observations.pop()
    :second_look(at) => @observations = with_replaced(@observations, @second_looks.remove(at).first)
    :skip(from) => {
      @observations.truncate(from)
      _ = @skips.pop()
    }
  }

  // A doubt about the garage outlasts its answer. It keeps its row on the slip, and so any mark.
  if listed_doubt and not @observations.has(garage_doubt) { @is_doubt_taken_back = true }
  @skipped = @skipped.filter(
    question => @observations.has(Observation { question, answer: :cant_tell })
      or (question == :garage_check and @is_doubt_taken_back)
  )
  @replan(wanted_before)
}
