// The red button that ends the questions. An open dialog shuts out the rest of the page and keeps
// its keys to itself, so each one draws this button too, and passes keys to `keys.press_in_dialog`.
import icons { Icon }
import ./desk
import ./keys { KeyHint }

pub view AlarmButton() {
  if desk.step == :get_away { return }

  <button class="alarm" on.click={desk.report_danger()}>
    <Icon name={icons.triangle_alert}/>"Smoke, hissing or swelling"
    <KeyHint shortcut={:alarm}/>
  </button>
}
