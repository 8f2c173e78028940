// A question key that helps a dispatcher work out how a caller's home battery is arranged.
import widgets/toasts
import ./alarm { AlarmButton }
import ./answer_log { AnswerLog }
import ./desk
import ./double_check { DoubleCheckSwitch }
import ./emergency { Emergency }
import ./keys
import ./new_call { NewCallButton, NewCallDialog }
import ./pointer
import ./possibilities { Possibilities }
import ./question_card { QuestionCard }
import ./result { Result }
import ./route { Route }

// A call is never thrown away without asking.
claim before desk.clear() { new_call.confirm_clearing returned true }

// Whatever has to be read aloud next is at the top, however far down the page had been scrolled.
task show_each_step {
  restart on desk.step, desk.is_second_look, desk.current.to_say(), desk.alarm_count

  // `scroll_to` would also send the next Tab from a clicked answer to the red button.
  Window.scroll("html", 0, 0)
}

view Page() {
  <div class="page" on.mount={pointer.watch()} on.keydown={keys.press(event)}>
    <TopBar/>
    if desk.has_save_failed {
      <p class="alert warning screen-only" role="status">
        "This browser couldn't save the call, so don't reload the page."
      </p>
    }
    if desk.step == :get_away {
      <main class="alone"><div class="stage"><Emergency/><Result/></div></main>
    } else {
      <main>
        <div class="stage">
          <div class="above screen-only"><Route/><DoubleCheckSwitch/></div>
          if desk.step is :ask(question) { <QuestionCard question={question}/> } else { <Result/> }
        </div>
        <aside class="screen-only"><Possibilities/><AnswerLog/></aside>
      </main>
    }
    <NewCallDialog/>
    <toasts.ToastList/>
  </div>
}

view TopBar() {
  <header class="top-bar screen-only">
    <img src="/icon.svg" alt="" width="34" height="34"/>
    <hgroup>
      <h1>"Battery Key"</h1>
      <p>"Identify a home battery from what the caller can see"</p>
    </hgroup>
    <AlarmButton/>
    <NewCallButton/>
  </header>
}
