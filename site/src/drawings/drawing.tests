import test_tabs { css }
import ../helpers { give, open_call, question_on }

fn words_in_capitals(sentence: Str) -> List<Text> {
  var found = List<Text>()
  plain = sentence.replace("?", "")
  for word in plain.words() {
    if word == word.upper_ascii() { found.push(word) }
  }

  found
}

test "each question's drawing shows the words that the caller is asked to find" with test_tabs {
  tab = open_call("")
  for question in Question.all {
    expect tab.attribute(css("figure > svg"), "aria-label") == "Drawing: {question.subject}"
    expect (tab.count(css("figure .spotlight")) == 0) == question.is_safety_check()
    lettering = tab.texts(css("figure text")).join(" ")
    for word in words_in_capitals(question_on(tab)) { expect lettering.contains(word) }
    expect lettering.contains(caption(question))
    give(tab, "c")
  }
}

// These tell apart the drawings whose questions have the same word in capitals, or none.
table caption(question: Question) -> Str {
  :first_check or :garage_check => "smoke hissing swelling"
  :solar_label                  => "main meter"
  :second_meter                 => "GENERATION"
  :roof_panels                  => "from the ground"
  :shared_box                   => "both go into one box"
  :two_inverters                => "box 1 box 2"
  :solar_pipe                   => "from the ceiling"
  else                          => ""
}
