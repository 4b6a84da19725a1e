// A boat's name and where it stands, which more than one screen shows.
import ../../share/wording
import ../../src/board { BoatSummary }
import ./clock { TimeText }

// A retired boat may have the very name and mark of the one that replaced it.
pub view BoatName(name: Str, mark: Str, is_retired: Bool) {
  "{name} "<span class="mark">{mark}</span>
  if is_retired { " "<span class="badge retired">"Retired"</span> }
}

pub fn title_of(boat: BoatSummary) -> Text {
  if boat.is_retired { "{boat.name} {boat.mark} Retired" } else { "{boat.name} {boat.mark}" }
}

pub view WhereItStands(boat: BoatSummary) {
  <div class="standing">
    <span class="state {boat.standing.name}">{boat.standing.label}</span>
    if boat.latest is some(latest) {
      silence = clock.now - latest.at
      if boat.standing.is_quiet_after(silence) {
        <span class="badge">"Quiet for {wording.length(silence)}"</span>
      }
      <small class="muted">"{latest.step.label} "<TimeText at={latest.at}/></small>
    }
  </div>
}
