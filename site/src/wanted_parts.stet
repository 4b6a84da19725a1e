// The reports that are wanted from one boat, as its card and its screen list them.
import ../../share/steps { Gap }
import ../../src/board { BoatSummary }
import ../../src/trips { Hole }
import ../../src/wanted { Asked }
import ./boat_buttons { GapButtons }
import ./clock { SpanText }
import ./request_parts { DueBadge, RequestList, asked_by_gap }

// Says how the app knows that something was skipped.
pub fn evidence(hole: Hole) -> Text {
  next = hole.next
  previous = hole.previous else return "Its first report says that it {next.step.verb}."
  again = if previous.step == next.step { " again" } else { "" }
  "It {previous.step.verb}, and then {next.step.verb}{again}."
}

pub fn owed_count(boat: BoatSummary) -> Int { boat.holes.sum(hole => hole.gaps.size) }

// Ask sends this list, and is refused unless it equals the server's own. So it has to have the same
// order as wanted_in in src/wanted.stet.
pub fn wanted_from(boat: BoatSummary) -> List<Gap> {
  var gaps = boat.holes.flat_map(hole => hole.gaps)
  if boat.quiet is some(gap) { gaps.push(gap) }
  gaps
}

// The requests that cover anything, then the reports that the boat owes, and its next if it's
// quiet.
pub view WantedReports(boat: BoatSummary) {
  <RequestList boat={boat}/>
  <OwedReports boat={boat}/>
  if boat.quiet is some(gap) {
    <div class="quiet">
      <h3>"Quiet"</h3>
      <p>"This report comes next. It isn't owed, since no later one shows that it was skipped."</p>
      <ul>
        <WantedReport boat={boat} gap={gap} asked={boat.asked.first_where(it => it.gap == gap)}/>
      </ul>
    </div>
  }
}

view WantedReport(boat: BoatSummary, gap: Gap, asked: read Asked?) {
  <li>
    <span><strong>{gap.step.label}</strong>" "<SpanText span={gap.span}/></span>
    <DueBadge asked={asked}/>
    <GapButtons boat={boat} gap={gap}/>
  </li>
}

view OwedReports(boat: BoatSummary) {
  live asked = asked_by_gap(boat)

  if boat.holes.is_empty() { return }
  <div class="owed">
    <h3>"{owed_count(boat).with_noun("report", "reports")} owed"</h3>
    for hole in boat.holes key hole.next.number {
      <p>{evidence(hole)}</p>
      <ul>
        for gap in hole.gaps key gap.step {
          <WantedReport boat={boat} gap={gap} asked={@asked.get(gap)}/>
        }
      </ul>
    }
    <small class="muted">
      if boat.may_excuse {
        "If a report was filed by mistake, withdraw it from its trip instead."
      } else {
        "If a report was filed by mistake, ask the office to withdraw it."
      }
    </small>
  </div>
}
