// The inspection slip, laid out as a paper form.
import locale
import ./desk
import ./drawings/wiring { Wiring }
import ./observation_table { ObservationTable }
import ./paperwork { Blank }
import ./slip { Finding, Slip }
import ./slip_wording

pub view SlipForm(slip: Slip) {
  <article class="slip light" aria-label="Inspection slip">
    <header>
      <div>
        <p class="eyebrow">"Form BK-1 · Telephone survey"</p>
        <h2>"Home battery inspection slip"</h2>
      </div>
      <p class="serial">
        <b>"No. {desk.papers.number()}"</b><span>{locale.date_time(desk.papers.began_at)}</span>
      </p>
    </header>
    <div class="pair"><Entry blank={:caller}/><Entry blank={:address}/></div>
    <Part title="Finding"><Conclusion slip={slip}/></Part>
    <Part title="Observations"><ObservationTable rows={slip_wording.observation_rows(slip)}/></Part>
    <Part title="For the van">
      <ul class="notes">
        for note in slip_wording.notes_for_van(slip) { <li>{note}</li> }
      </ul>
    </Part>
    <footer class="pair">
      <Entry blank={:dispatcher}/><small>{slip_wording.small_print}</small>
    </footer>
  </article>
}

view Part(title: Str, children: view()) {
  <section><h3>{title}</h3>children()</section>
}

view Entry(blank: Blank) {
  <label>
    <span class="eyebrow">{blank.label}</span>
    <textarea
      rows="1"
      autocomplete="off"
      spellcheck="false"
      value={desk.papers.entry(blank)}
      on.input={desk.fill_in(blank, value)}
    ></textarea>
  </label>
}

view Conclusion(slip: Slip) {
  <div class="conclusion">
    <div>
      <p class="headline">{slip_wording.headline(slip)}</p>
      <p class="explanation">{slip_wording.explanation(slip)}</p>
    </div>
    <p class="stamp" class.passed={slip.outcome.named() is not none}>{slip.outcome.stamp}</p>
  </div>
  if slip.has_findings() {
    <div class="findings">
      <TickBoxes title="Arrangement" findings={slip.arrangements()}/>
      <TickBoxes title="Backup" findings={slip.backups()}/>
      if slip.outcome.named() is some(system) {
        <div class="diagram"><Wiring system={system}/></div>
      }
    </div>
  }
}

view TickBoxes(title: Str, findings: List<Finding>) {
  <div>
    <h4 class="eyebrow">{title}</h4>
    <ul class="boxes">
      for finding in findings key finding.label {
        <li class="is-{finding.mark.name}">
          <span class="box" role="img" aria-label={finding.mark.label}></span>
          <span class="option">{finding.label}</span>
        </li>
      }
    </ul>
  </div>
}
