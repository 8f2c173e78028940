// All nine types in a grid, with those that have been ruled out struck through.
import ./desk
import ./drawings/house { House }
import ./system_details { SystemDetails }
import ./systems { Arrangement, Backup, System }

pub view Possibilities() {
  <section class="panel possibilities" aria-label="Possibilities">
    <header>
      <h2 class="eyebrow">"Still possible"</h2>
      <p role="status"><b>"{desk.possible.size}"</b>" of {System.all.size}"</p>
    </header>
    <div class="grid">
      <span></span>
      for backup in Backup.all {
        <span class="heading column" class.out={desk.possible.all(it => it.backup != backup)}>
          {backup.short_label}
        </span>
      }
      for arrangement in Arrangement.all {
        <span class="heading" class.out={desk.possible.all(it => it.arrangement != arrangement)}>
          {arrangement.short_label}
        </span>
        for system in System.all if system.arrangement == arrangement { <Tile system={system}/> }
      }
    </div>
    <p class="legend">"Lit windows stay on in an outage. Pick a type to see its signs."</p>
  </section>
}

view Tile(system: System) {
  var shows_details = false
  live is_possible = desk.possible.has(system)

  <button
    class="plain tile"
    class.out={not @is_possible}
    class.named={desk.step == :conclude(:identified(system))}
    aria-label="{system.code}. {system.arrangement.label}. {system.backup.label}. {if @is_possible { "Possible" } else { "Ruled out" }}."
    on.click={@shows_details = true}
  >
    <span class="picture"><House system={system}/></span>
    <b>{system.code}</b>
  </button>
  if @shows_details {
    <SystemDetails system={system} on.close={@shows_details = false}/>
  }
}
