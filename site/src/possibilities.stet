// All nine types in a grid, with those that have been ruled out struck through.
import ./desk
import ./drawings/house { House }
import ./system_details { SystemDetails }
import ./systems { Arrangement, Backup, System }

pub view Possibilities() {
  <section class="panel possibilities" aria-label="Possibilities">
    <header>
      <h2 class="eyebrow">"Still possible"</h2>
      <p role="status"><b>"{desk.possible.size}"</b>" of {System.all.size}"</p>
    </header>
    <div class="grid">
      <span></span>
      for backup in Backup.all {
        <span class="heading column" class.out={desk.possible.all(it => it.backup != backup)}>
          {backup.short_label}
        </span>
      }
      for arrangement in Arrangement.all {
        <span class="heading" class.out={desk.possible.all(it => it.arrangement != arrangement)}>
          {arrangement.short_label}
        </span>
        for system in System.all if system.arrangement == arrangement { <Tile system={system}/> }
      }
    </div>
    <p class="legend">
      "Lit windows stay on in an outage. Pick a type to see its signs."
      if desk.current.is_double_checking { " A type is close if just one answer rules it out." }
    </p>
  </section>
}

view Tile(system: System) {
  var shows_details = false
  live is_possible = desk.possible.has(system)
  live is_close = desk.current.is_double_checking and desk.close.has(system)
  live standing = if @is_possible {
    "Possible"
  } else if @is_close {
    "Close, but ruled out by one answer"
  } else {
    "Ruled out"
  }

  <button
    class="plain tile"
    class.out={not @is_possible}
    class.close={@is_close}
    class.named={desk.step == :conclude(:identified(system))}
    aria-label="{system.code}. {system.arrangement.label}. {system.backup.label}. {@standing}."
    on.click={@shows_details = true}
  >
    <span class="picture"><House system={system}/></span>
    <span class="caption">
      <b>{system.code}</b>if @is_close { <small>" close"</small> }
    </span>
  </button>
  if @shows_details {
    <SystemDetails system={system} on.close={@shows_details = false}/>
  }
}
