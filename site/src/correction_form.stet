// The form that corrects a report's time.
import editing { Draft }
import ../../share/steps { Gap }
import ../../src/board { BoatSummary }
import ../../src/corrections { Amendment, OwedChange }
import ../../src/history { ShownReport }
import ./clock { SpanText, TimeText }
import ./forms
import ./layout { Field }
import ./time_fields { moment_in, set_moment }

// `report` is as it was when the form was opened, so the server can tell if its time has changed.
pub view CorrectionForm(boat: BoatSummary, report: ShownReport) {
  var draft =
    Draft<Amendment>.blank().preset((edit it) => set_moment(edit it.day, edit it.time, report.at))
  live typed = moment_in(@draft.day, @draft.time)
  live preview = Server.corrections.preview(boat.id, report.signature.number, @typed)
  live shown = if @preview is some(some(change)) { change } else { OwedChange {} }

  <form
    edits={edit @draft}
    key="{boat.id} {report.signature.number} {report.at.ms()}"
    on.submit={
      await Server.corrections.correct(boat.id, report.signature.number, report.at, @shown, form)
      forms.finish("The report has been corrected.")
    }
  >
    <forms.Title boat={boat}>"Correct this report"</forms.Title>
    <p>
      "It says that the boat {report.step.verb} on "<strong><TimeText at={report.at}/></strong>
      ". The logbook will keep both times."
    </p>
    <div class="when">
      <Field label="Day" type="date" value={edit @draft.day} required/>
      <Field label="Time in Iceland" type="time" value={edit @draft.time} required autofocus/>
    </div>
    <Field
      label="Reason"
      placeholder="For example: I typed the wrong hour"
      autocomplete="off"
      value={edit @draft.reason}
    />
    <div role="status" class="stack tight">
      if @preview is some(some(change)) { <Forecast change={change}/> }
    </div>
    <forms.Buttons submit="Correct it"/>
  </form>
}

view Forecast(change: OwedChange) {
  if change == OwedChange {} {
    <p class="alert success">"This won't change what's owed."</p>
  }
  if not change.added.is_empty() {
    <Listed class="alert warning added" heading="Would be owed:" gaps={change.added}/>
  }
  if not change.removed.is_empty() {
    heading = if change.added.is_empty() { "Would no longer be owed:" } else { "In place of:" }
    <Listed class="alert removed" heading={heading} gaps={change.removed}/>
  }
}

view Listed(heading: Str, gaps: [Gap], ...div) {
  <div ...>
    <p>{heading}</p>
    <ul>
      for i, gap in gaps key i {
        <li><strong>{gap.step.label}</strong>" "<SpanText span={gap.span}/></li>
      }
    </ul>
  </div>
}
