// One trip, drawn as a line with a stop for each of its four steps.
import icons { Icon }
import ../../share/steps { Step }
import ../../share/wording
import ../../src/board { BoatSummary }
import ../../src/history { ShownReport, ShownStage, ShownTrip }
import ./boat_buttons { ExcuseButton, GapButtons, RevokeButton }
import ./clock { SpanText, TimeText, moment_text }
import ./doubt_parts { DoubtDetails }
import ./forms
import ./request_parts { DueBadge }

// A report that took longer than this to come in says how long it took.
const usual_delay = 1h

pub view TripCard(boat: BoatSummary, trip: ShownTrip) {
  live missing = trip.stages.count(stage => stage is :missing(_))
  live doubt = boat.doubts.first_where(it => it.trip == trip.number)

  <article class="card trip" aria-label="Trip {trip.number}">
    <header class="row">
      <h3>"Trip {trip.number}"</h3>
      if @missing > 0 {
        <span class="badge warning">"{@missing} missing"</span>
      } else if trip.stages.any(stage => stage is :awaited(_)) {
        <span class="badge primary">"Under way"</span>
      } else if @doubt is none {
        <span class="badge">"Complete"</span>
      }
      if @doubt is not none { <span class="badge warning">"In doubt"</span> }
    </header>
    <ol>
      for i, stage in trip.stages key i { <StageStop boat={boat} stage={stage}/> }
    </ol>
    if @doubt is some(doubt) { <DoubtDetails boat={boat} doubt={doubt}/> }
  </article>
}

view StageStop(boat: BoatSummary, stage: ShownStage) {
  match stage {
    :reported(report) => {
      <Stop class="reported" step={report.step} icon={icons.check}>
        <ReportDetails report={report}/>
        <ReportButtons boat={boat} report={report}/>
      </Stop>
    }
    :missing(gap) => {
      <Stop class="missing" step={gap.step} icon={icons.triangle_alert}>
        <p class="verdict">"Missing"</p>
        <small>"Sometime "<SpanText span={gap.span}/></small>
        <DueBadge asked={boat.asked.first_where(it => it.gap == gap)}/>
        <GapButtons boat={boat} gap={gap}/>
      </Stop>
    }
    :excused(step, excuses) => {
      <Stop class="excused" step={step} icon={icons.stamp}>
        <p class="verdict">"Excused"</p>
        for excuse in excuses key excuse.signature.number {
          <p>{excuse.reason}</p>
          <small>"By {excuse.signature.author}"</small>
          <RevokeButton boat={boat} excuse={excuse}/>
        }
      </Stop>
    }
    :awaited(gap) => {
      <Stop class="awaited" step={gap.step} icon={icons.ellipsis}>
        <p class="verdict">"Comes next"</p>
        if boat.quiet == gap {
          <DueBadge asked={boat.asked.first_where(it => it.gap == gap)}/>
        }
        <ExcuseButton boat={boat} gap={gap}/>
      </Stop>
    }
    :ahead(step) => <Stop class="ahead" step={step} icon={icons.dot}></Stop>
  }
}

view Stop(step: Step, icon: icons.Drawing, children: view(), ...li) {
  <li ...>
    <span class="buoy"><Icon name={icon}/></span>
    <div><h4>{step.label}</h4>children()</div>
  </li>
}

view ReportDetails(report: ShownReport) {
  live delay = report.signature.written_at - report.at

  <p class="verdict">{moment_text(report.at)}</p>
  if not report.note.is_blank() { <p>{report.note}</p> }
  <small>
    "By {report.signature.author}"
    if @delay > usual_delay { ", {wording.length(@delay)} later" }
  </small>
  if report.corrected_from is some(first) { <small>"Corrected from "<TimeText at={first}/></small> }
}

view ReportButtons(boat: BoatSummary, report: ShownReport) {
  <div class="row">
    if report.may_correct {
      <button
        class="link"
        aria-label="Correct the report of {moment_text(report.at)}"
        on.click={forms.open(boat, :correction(report))}
      >
        "Correct"
      </button>
    }
    if report.may_withdraw {
      <button
        class="link"
        aria-label="Withdraw the report of {moment_text(report.at)}"
        on.click={forms.open(boat, :withdrawal(report))}
      >
        "Withdraw"
      </button>
    }
  </div>
}
