// The pieces that tell of a trip in doubt, whose unloading was both excused and reported.
import ../../src/board { BoatSummary }
import ../../src/shown_entries { ShownDoubt }
import ./boat_buttons { RevokeButton }
import ./clock { moment_text }

pub const what_settles_it = "If the unloading was a later trip's, reporting that trip's departure settles it. Otherwise a clerk settles it, by revoking the excuse or withdrawing the unloading."

pub view DoubtCount(boat: BoatSummary) {
  if not boat.doubts.is_empty() {
    <span class="badge warning doubt-count">
      "{boat.doubts.size.with_noun("trip", "trips")} in doubt"
    </span>
  }
}

// A trip in doubt may be many pages back, so this leads to each.
pub view TripsInDoubt(boat: BoatSummary) {
  if boat.doubts.is_empty() { return }
  <div class="doubt row">
    <DoubtCount boat={boat}/>
    <span>"An unloading was both excused and reported."</span>
    for doubt in boat.doubts {
      <a href="/boats/{boat.id}?page={doubt.page}">"See trip {doubt.trip}"</a>
    }
  </div>
}

pub view DoubtDetails(boat: BoatSummary, doubt: ShownDoubt) {
  <div class="doubt stack tight">
    <p>
      "An unloading was reported for "<strong>{moment_text(doubt.unloaded_at)}</strong>
      ", but this trip's unloading was excused."
    </p>
    for excuse in doubt.excuses key excuse.signature.number {
      <p class="row">
        <strong>{excuse.reason}</strong>
        <small class="muted">"By {excuse.signature.author}"</small>
        <RevokeButton boat={boat} excuse={excuse}/>
      </p>
    }
    <small class="muted">{what_settles_it}</small>
  </div>
}
