import test_tabs { BrowserTab, css, open_tab }

// Clicks through answers such as "ny?", where "?" is "Can't tell".
pub fn give(tab: BrowserTab, answers: Str) {
  for letter in answers.bytes {
    label = match letter {
      'y' => "Yes"
      'n' => "No"
      else => "Can't tell"
    }

    tab.click(css(".answers b", text: label))
  }
}

pub fn open_call(answers: Str) -> BrowserTab {
  tab = open_tab("/")
  give(tab, answers)
  tab
}

pub fn question_on(tab: BrowserTab) -> Text { tab.texts(css(".question h2")).join("|") }

pub fn possible_on(tab: BrowserTab) -> Text { tab.texts(css(".tile:not(.out)")).join(" ") }
