// The pieces that describe a boat on more than one screen.
import ../../share/steps { Gap }
import ../../share/wording
import ../../src/board { BoatSummary }
import ../../src/history { ShownExcuse, ShownRequest }
import ../../src/trips { Hole }
import ../../src/wanted { Asked }
import ./clock { SpanText, TimeText, span_text }
import ./forms
import ./request_parts { DueBadge, asked_by_gap }

// A retired boat may have the very name and mark of the one that replaced it.
pub view BoatName(name: Str, mark: Str, is_retired: Bool) {
  "{name} "<span class="mark">{mark}</span>
  if is_retired { " "<span class="badge retired">"Retired"</span> }
}

pub fn title_of(boat: BoatSummary) -> Text {
  if boat.is_retired { "{boat.name} {boat.mark} Retired" } else { "{boat.name} {boat.mark}" }
}

pub view WhereItStands(boat: BoatSummary) {
  <div class="standing">
    <span class="state {boat.standing.name}">{boat.standing.label}</span>
    if boat.latest is some(latest) {
      silence = clock.now - latest.at
      if boat.standing.is_quiet_after(silence) {
        <span class="badge">"Quiet for {wording.length(silence)}"</span>
      }
      <small class="muted">"{latest.step.label} "<TimeText at={latest.at}/></small>
    }
  </div>
}

// Says how the app knows that something was skipped.
pub fn evidence(hole: Hole) -> Text {
  next = hole.next
  previous = hole.previous else return "Its first report says that it {next.step.verb}."
  again = if previous.step == next.step { " again" } else { "" }
  "It {previous.step.verb}, and then {next.step.verb}{again}."
}

pub fn owed_count(boat: BoatSummary) -> Int { boat.holes.sum(hole => hole.gaps.size) }

// The requests that cover anything, then the reports that the boat owes, and its next if it's
// quiet.
pub view WantedReports(boat: BoatSummary) {
  if not boat.requests.is_empty() {
    <ul class="list requests" aria-label="Requests">
      for request in boat.requests key request.signature.number {
        <li>
          <div class="typed">
            if not request.message.is_blank() { <q>{request.message}</q> }
            <small>"Asked "<HowMade request={request}/></small>
          </div>
          <CancelButton boat={boat} request={request}/>
        </li>
      }
    </ul>
  }
  <OwedReports boat={boat}/>
  if boat.quiet is some(gap) {
    <div class="quiet">
      <h3>"Quiet"</h3>
      <p>"This report comes next. It isn't owed, since no later one shows that it was skipped."</p>
      <ul>
        <WantedReport boat={boat} gap={gap} asked={boat.asked.first_where(it => it.gap == gap)}/>
      </ul>
    </div>
  }
}

pub view HowMade(request: ShownRequest) {
  "by {request.signature.author}, "
  <TimeText at={request.signature.written_at}/>
  ", {request.channel.adverb}"
}

view WantedReport(boat: BoatSummary, gap: Gap, asked: read Asked?) {
  <li>
    <span><strong>{gap.step.label}</strong>" "<SpanText span={gap.span}/></span>
    <DueBadge asked={asked}/>
    <GapButtons boat={boat} gap={gap}/>
  </li>
}

view OwedReports(boat: BoatSummary) {
  live asked = asked_by_gap(boat)

  if boat.holes.is_empty() { return }
  <div class="owed">
    <h3>"{owed_count(boat).with_noun("report", "reports")} owed"</h3>
    for hole in boat.holes key hole.next.number {
      <p>{evidence(hole)}</p>
      <ul>
        for gap in hole.gaps key gap.step {
          <WantedReport boat={boat} gap={gap} asked={@asked.get(gap)}/>
        }
      </ul>
    }
    <small class="muted">
      if boat.may_excuse {
        "If a report was filed by mistake, withdraw it from its trip instead."
      } else {
        "If a report was filed by mistake, ask the office to withdraw it."
      }
    </small>
  </div>
}

pub view GapButtons(boat: BoatSummary, gap: Gap, children: view()) {
  // A quiet boat's report isn't late, but simply its next.
  live filing: forms.Form = if gap.span.before is none { :report } else { :late_report(gap) }

  <div class="gap-buttons">
    <button
      class="small"
      aria-label="File {gap_name(boat, gap)}"
      on.click={forms.open(boat, @filing)}
    >
      "File"
    </button>
    <ExcuseButton boat={boat} gap={gap}/>
    children()
  </div>
}

pub view ExcuseButton(boat: BoatSummary, gap: Gap) {
  if boat.may_excuse and gap.can_be_excused() {
    <button
      class="small"
      aria-label="Excuse {gap_name(boat, gap)}"
      on.click={forms.open(boat, :excuse(gap))}
    >
      "Excuse"
    </button>
  }
}

pub view RevokeButton(boat: BoatSummary, excuse: ShownExcuse) {
  if boat.may_excuse {
    <button
      class="link revoke"
      aria-label="Revoke excuse no. {excuse.signature.number}"
      on.click={forms.open(boat, :revocation(excuse))}
    >
      "Revoke"
    </button>
  }
}

// This asks for all of the boat's wanted reports.
pub view AskButton(boat: BoatSummary, ...button) {
  if boat.may_ask and (not boat.holes.is_empty() or boat.quiet is not none) {
    <button aria-label="Ask {boat.name} {boat.mark}" on.click={forms.open(boat, :request)} ...>
      "Ask"
    </button>
  }
}

pub view CancelButton(boat: BoatSummary, request: ShownRequest) {
  if boat.may_ask {
    <button
      class="link revoke"
      aria-label="Cancel request no. {request.signature.number}"
      on.click={forms.open(boat, :cancellation(request))}
    >
      "Cancel request"
    </button>
  }
}

fn gap_name(boat: BoatSummary, gap: Gap) -> Text {
  "{boat.name}'s {gap.step.noun} {span_text(gap.span)}"
}
