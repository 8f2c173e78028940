// The end of a call: the slip, and what the dispatcher can do with it.
import icons { Icon }
import locale
import widgets/toasts
import ./desk
import ./slip { Slip }
import ./slip_form { SlipForm }
import ./slip_text { slip_text }

action copy_slip() {
  skip if running

  text = slip_text(Slip.of(desk.current), desk.papers, locale.date_time(desk.papers.began_at))
  if await Clipboard.write(text) {
    toasts.show("The slip is copied.", kind: :success)
  } else {
    toasts.show("This browser wouldn't copy the slip. You can still print it.", kind: :error)
  }
}

pub view Result() {
  live slip = Slip.of(desk.current)

  for directions in desk.current.to_say() {
    <p class="directions screen-only" role="alert">
      <b class="eyebrow">"Read aloud now"</b><q>{directions.words}</q>
    </p>
  }
  <div class="row tools screen-only">
    if desk.current.can_go_back() {
      <button class="ghost" on.click={desk.go_back()}>
        <Icon name={icons.arrow_left}/>
        if desk.current.is_cut_short { "Resume the call" } else { "Undo last answer" }
      </button>
    }
    <button class="end copy" on.click={copy_slip()}>
      <Icon name={icons.clipboard}/>"Copy as text"
    </button>
    <button class="primary" on.click={Window.print()}><Icon name={icons.printer}/>"Print"</button>
  </div>
  <SlipForm slip={@slip}/>
}
