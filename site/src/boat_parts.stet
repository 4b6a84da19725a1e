// The pieces that describe a boat on more than one screen.
import ../../share/steps { Gap }
import ../../share/wording
import ../../src/board { BoatSummary }
import ../../src/history { ShownExcuse }
import ../../src/trips { Hole }
import ./clock { moment_text, span_text }
import ./forms

pub view WhereItStands(boat: BoatSummary) {
  <div class="standing">
    <span class="state {boat.standing.name}">{boat.standing.label}</span>
    if boat.latest is some(latest) {
      silence = clock.now - latest.at
      if boat.standing.is_quiet_after(silence) {
        <span class="badge">"Quiet for {wording.length(silence)}"</span>
      }
      <small class="muted">"{latest.step.label} {moment_text(latest.at)}"</small>
    }
  </div>
}

// Says how the app knows that something was skipped.
pub fn evidence(hole: Hole) -> Text {
  next = hole.next
  previous = hole.previous else return "Its first report says that it {next.step.verb}."
  again = if previous.step == next.step { " again" } else { "" }
  "It {previous.step.verb}, and then {next.step.verb}{again}."
}

pub fn owed_count(boat: BoatSummary) -> Int { boat.holes.sum(hole => hole.gaps.size) }

pub view OwedReports(boat: BoatSummary) {
  if boat.holes.is_empty() { return }
  <div class="owed">
    <h3>"{owed_count(boat).with_noun("report", "reports")} owed"</h3>
    for hole in boat.holes key hole.next.number {
      <p>{evidence(hole)}</p>
      <ul>
        for gap in hole.gaps key gap.step {
          <li>
            <span><strong>{gap.step.label}</strong>" {span_text(gap.span)}"</span>
            <GapButtons boat={boat} gap={gap}/>
          </li>
        }
      </ul>
    }
    <small class="muted">
      if boat.may_excuse {
        "If a report was filed by mistake, withdraw it from its trip instead."
      } else {
        "If a report was filed by mistake, ask the office to withdraw it."
      }
    </small>
  </div>
}

pub view GapButtons(boat: BoatSummary, gap: Gap) {
  <div class="gap-buttons">
    <button
      class="small"
      aria-label="File {gap_name(boat, gap)}"
      on.click={forms.open(boat, :late_report(gap))}
    >
      "File"
    </button>
    <ExcuseButton boat={boat} gap={gap}/>
  </div>
}

pub view ExcuseButton(boat: BoatSummary, gap: Gap) {
  if boat.may_excuse and gap.can_be_excused() {
    <button
      class="small"
      aria-label="Excuse {gap_name(boat, gap)}"
      on.click={forms.open(boat, :excuse(gap))}
    >
      "Excuse"
    </button>
  }
}

pub view RevokeButton(boat: BoatSummary, excuse: ShownExcuse) {
  if boat.may_excuse {
    <button
      class="link revoke"
      aria-label="Revoke excuse no. {excuse.signature.number}"
      on.click={forms.open(boat, :revocation(excuse))}
    >
      "Revoke"
    </button>
  }
}

fn gap_name(boat: BoatSummary, gap: Gap) -> Text {
  "{boat.name}'s {gap.step.noun} {span_text(gap.span)}"
}
