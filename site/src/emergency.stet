// What takes the place of the questions once a caller has reported danger.
import icons { Icon }

const advice: List<(Str, Str)> = [
  (
    "Get away from the battery now.",
    "Take everyone outside, well clear of the house and any smoke. Don't touch anything on the way.",
  ),
  (
    "Hang up and call emergency services.",
    "Tell them that it's a home battery, and what you saw or heard.",
  ),
  ("Don't go back for anything.", "Wait for the fire crew, even if it seems to have stopped."),
]

pub view Emergency() {
  <section class="emergency screen-only" role="alert">
    <header>
      <Icon name={icons.triangle_alert}/>
      <h2>"Stop the questions. Read this aloud now."</h2>
    </header>
    <ol>
      for i, (order, detail) in advice key i {
        <li><strong>{order}</strong><span>{detail}</span></li>
      }
    </ol>
    <p>"Let the caller go, and don't send a van. This call can't be resumed."</p>
  </section>
}
