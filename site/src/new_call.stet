// The "New call" button, and the question that it asks first. That isn't a `dialog.confirm`, which
// has no room for the alarm and doesn't pass on its key.
import widgets/dialog
import ./alarm { AlarmButton }
import ./desk
import ./keys

type Reply = awaited | keep_call | clear_call

var reply = Reply.keep_call

// Whether the dispatcher picks "Clear and start". A report of danger meanwhile counts as a no, and
// takes the dialog away from in front of the advice.
pub fn confirm_clearing() -> Bool {
  alarms_before = desk.alarm_count
  @reply = :awaited
  await until @reply != :awaited or desk.alarm_count != alarms_before
  @reply == :clear_call
}

action start_new_call() {
  skip if running

  if await confirm_clearing() { desk.clear() }
}

pub view NewCallButton() {
  <button disabled={desk.is_clear} on.click={start_new_call()}>"New call"</button>
}

pub view NewCallDialog() {
  if not start_new_call.running { return }

  <dialog.AlertDialog
    class="confirm"
    aria-label="Start a new call?"
    aria-describedby="new-call-detail"
    on.close={@reply = :keep_call}
    on.keydown={keys.press_in_dialog(event)}
  >
    <h2>"Start a new call?"</h2>
    <p id="new-call-detail">"This call's answers and its slip will be cleared."</p>
    <div class="confirm-buttons">
      <AlarmButton/>
      <div class="row end">
        <button autofocus on.click={@reply = :keep_call}>"Cancel"</button>
        <button class="primary" on.click={@reply = :clear_call}>"Clear and start"</button>
      </div>
    </div>
  </dialog.AlertDialog>
}
