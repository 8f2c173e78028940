// A question key that helps a dispatcher work out how a caller's home battery is arranged.
import icons { Icon }
import widgets/dialog
import ./desk
import ./emergency { Emergency }
import ./question_card { QuestionCard }

// A call is never thrown away without asking.
claim before desk.clear() { dialog.confirm returned true }

action start_new_call() {
  skip if running

  detail = "This call's answers and its slip will be cleared."
  if await dialog.confirm("Start a new call?", detail: detail, accept: "Clear and start") {
    desk.clear()
  }
}

view Page() {
  <div class="page">
    <TopBar/>
    <main>
      <div class="stage">
        match desk.step {
          :ask(question) => <QuestionCard question={question}/>
          :conclude(:identified(system)) => <h2>{system.title}</h2>
          :conclude(_) => <h2>"Not identified"</h2>
          :get_away => <Emergency/>
        }
      </div>
    </main>
    <dialog.ConfirmDialog/>
  </div>
}

view TopBar() {
  <header class="top-bar">
    <img src="/icon.svg" alt="" width="34" height="34"/>
    <hgroup>
      <h1>"Battery Key"</h1>
      <p>"Identify a home battery from what the caller can see"</p>
    </hgroup>
    if desk.step != :get_away {
      <button class="alarm" on.click={desk.report_danger()}>
        <Icon name={icons.triangle_alert}/>"Smoke, hissing or swelling"
      </button>
    }
    <button disabled={desk.current.is_blank()} on.click={start_new_call()}>"New call"</button>
  </header>
}
