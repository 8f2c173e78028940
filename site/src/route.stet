// Where the caller has got to, on the way from the first safety check to the slip.
import icons { Icon }
import ./desk
import ./questions { Place }

// A place is done once it has an answer, even a skip's, and unasked if the call ended with none.
type Progress = ahead | here | done | unasked

live place_now: Place? = if desk.step is :ask(question) { question.place } else { none }

fn progress_at(place: Place) -> Progress {
  if @place_now == place { return :here }
  if desk.current.observations.any(seen => seen.question.place == place) { return :done }
  if @place_now is none { :unasked } else { :ahead }
}

pub view Route() {
  <ol class="route" aria-label="The caller's route">
    <Stop progress={progress_at(:start)} label="Safety"><Icon name={icons.phone}/></Stop>
    <Stop progress={progress_at(:meter)} label="Meter"><Icon name={icons.gauge}/></Stop>
    <Stop progress={progress_at(:garage)} label="Garage"><Icon name={icons.warehouse}/></Stop>
    <Stop progress={if @place_now is none { :here } else { :ahead }} label="Slip">
      <Icon name={icons.clipboard_check}/>
    </Stop>
  </ol>
}

view Stop(progress: Progress, label: Str, children: view()) {
  <li class="is-{progress.name}" aria-current={if progress == :here { "step" }}>
    <span class="marker">
      if progress == :done { <Icon name={icons.check}/> } else { children() }
    </span>
    if progress == :unasked { <s>{label}</s> } else { {label} }
  </li>
}
