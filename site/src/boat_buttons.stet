// The buttons that open one of a boat's forms. Each is drawn only for those who may use it.
import ../../share/steps { Gap }
import ../../src/board { BoatSummary }
import ../../src/shown_entries { ShownExcuse, ShownRequest }
import ./clock { span_text }
import ./forms

pub view GapButtons(boat: BoatSummary, gap: Gap, children: view()) {
  // A quiet boat's report isn't late, but simply its next.
  live filing: forms.Form = if gap.span.before is none { :report } else { :late_report(gap) }

  <div class="gap-buttons">
    <button
      class="small"
      aria-label="File {gap_name(boat, gap)}"
      on.click={forms.open(boat, @filing)}
    >
      "File"
    </button>
    <ExcuseButton boat={boat} gap={gap}/>
    children()
  </div>
}

pub view ExcuseButton(boat: BoatSummary, gap: Gap) {
  if boat.may_excuse and gap.can_be_excused() {
    <button
      class="small"
      aria-label="Excuse {gap_name(boat, gap)}"
      on.click={forms.open(boat, :excuse(gap))}
    >
      "Excuse"
    </button>
  }
}

pub view RevokeButton(boat: BoatSummary, excuse: ShownExcuse) {
  if boat.may_excuse {
    <button
      class="link revoke"
      aria-label="Revoke excuse no. {excuse.signature.number}"
      on.click={forms.open(boat, :revocation(excuse))}
    >
      "Revoke"
    </button>
  }
}

// This asks for all of the boat's wanted reports.
pub view AskButton(boat: BoatSummary, ...button) {
  if boat.may_ask and (not boat.holes.is_empty() or boat.quiet is not none) {
    <button aria-label="Ask {boat.name} {boat.mark}" on.click={forms.open(boat, :request)} ...>
      "Ask"
    </button>
  }
}

pub view CancelButton(boat: BoatSummary, request: ShownRequest) {
  if boat.may_ask {
    <button
      class="link revoke"
      aria-label="Cancel request no. {request.signature.number}"
      on.click={forms.open(boat, :cancellation(request))}
    >
      "Cancel request"
    </button>
  }
}

fn gap_name(boat: BoatSummary, gap: Gap) -> Text {
  "{boat.name}'s {gap.step.noun} {span_text(gap.span)}"
}
