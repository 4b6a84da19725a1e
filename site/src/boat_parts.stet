// A boat's name and where it stands, which more than one screen shows.
import ../../share/wording
import ../../src/board { BoatSummary }
import ./clock { TimeText }

// A retired boat may have the very name and mark of the one that replaced it.
pub view BoatName(boat: BoatSummary) {
  "{boat.name} "<span class="mark">{boat.mark}</span>
  if boat.is_retired { " "<span class="badge retired">"Retired"</span> }
}

// A table's first cell, which is a link with the boat's name, and a line under that. A row needs
// only the fields that its table sorts or searches by, and those are slower to read if nested.
pub view BoatCell(boat: BoatSummary, detail: Str, ...a) {
  <div class="two-lines typed">
    <a ...><BoatName boat={boat}/></a>
    <small class="muted">{detail}</small>
  </div>
}

pub fn title_of(boat: BoatSummary) -> Text {
  if boat.is_retired { "{boat.name} {boat.mark} Retired" } else { "{boat.name} {boat.mark}" }
}

pub view WhereItStands(boat: BoatSummary) {
  <div class="standing">
    <span class="state {boat.standing.name}">{boat.standing.label}</span>
    if boat.latest is some(latest) {
      silence = clock.now - latest.at
      if boat.standing.is_quiet_after(silence) {
        <span class="badge">"Quiet for {wording.length(silence)}"</span>
      }
      <small class="muted">"{latest.step.label} "<TimeText at={latest.at}/></small>
    }
  </div>
}
