// The end of a call: the slip, and what the dispatcher can do with it.
import icons { Icon }
import ./desk
import ./slip { Slip }
import ./slip_form { SlipForm }

pub view Result() {
  live slip = Slip.of(desk.current)

  <div class="row tools">
    if desk.current.can_go_back() {
      <button class="ghost" on.click={desk.go_back()}>
        <Icon name={icons.arrow_left}/>"Back to the questions"
      </button>
    }
  </div>
  <SlipForm slip={@slip}/>
}
