// One type's page in the field guide: how it's wired, what shows, and what has ruled it out.
import widgets/dialog
import ./alarm { AlarmButton }
import ./desk
import ./drawings/drawing { Drawing }
import ./drawings/wiring { Wiring }
import ./keys
import ./questions { Question }
import ./signs { Presence, presence }
import ./systems { System }

pub view SystemDetails(system: System, on.close) {
  live against = desk.current.observations.filter(seen => seen.rules_out(system))

  <dialog.Dialog
    class="details"
    aria-label="Type {system.code}"
    on.close={on.close()}
    on.keydown={keys.press_in_dialog(event)}
  >
    <header>
      <h2>"{system.code} · {system.title}"</h2>
      <AlarmButton/>
      // Without the focus here, a second press of Enter would raise the alarm.
      <button autofocus on.click={on.close()}>"Close"</button>
    </header>
    if @against.is_empty() {
      <p class="standing">"This type fits every answer so far."</p>
    } else {
      <p class="standing out">"Ruled out by: {@against.map(seen => seen.summary()).join("; ")}."</p>
    }
    <p>{system.description()}</p>
    <Wiring system={system}/>
    <Signs system={system} wanted={:present} heading="Always there"/>
    <Signs system={system} wanted={:varies} heading="Sometimes seen"/>
  </dialog.Dialog>
}

view Signs(system: System, wanted: Presence, heading: Str) {
  signs =
    Question.all.filter(sign => not sign.is_safety_check() and presence(sign, system) == wanted)

  if signs.is_empty() { return }
  <h3 class="eyebrow">{heading}</h3>
  <ul class="signs-{wanted.name}">
    for sign in signs {
      <li><Drawing question={sign}/><span>{sign.subject}</span></li>
    }
  </ul>
}
