// The forms that file a report. Their day and time start blank, so that the app never suggests a
// time for something that it didn't see.
import editing { Draft }
import ../../share/steps { Gap, Step }
import ../../share/wording
import ../../src/board { BoatSummary }
import ../../src/effects { Effect }
import ../../src/reports { Filing }
import ./clock { span_text }
import ./forms
import ./layout { Field }
import ./time_fields { moment_in, set_moment }

pub view ReportForm(boat: BoatSummary) {
  var step = boat.standing.next_step
  var draft = Draft<Filing>.blank()

  // The note is left out, so that typing it doesn't ask the server again.
  live effect = Server.reports.preview(boat.id, @step, moment_in(@draft.day, @draft.time))
  live warned_of: List<Gap> = if @effect is some(some(:leaves_missing(skipped))) {
    skipped
  } else {
    []
  }

  <form
    edits={edit @draft}
    key={boat.id}
    on.submit={
      await Server.reports.file(boat.id, @warned_of, form)
      forms.finish("Filed: {boat.name} {@step.verb}.")
    }
  >
    <forms.Title boat={boat}>"New report"</forms.Title>
    <fieldset class="step-choices">
      <legend>"What happened?"</legend>
      for choice in Step.all {
        <label>
          <input
            type="radio"
            name="step"
            value={choice.name}
            checked={@step == choice}
            on.change={@step = choice}
          />
          {choice.label}
        </label>
      }
    </fieldset>
    <div class="when">
      <WhenFields filing={edit @draft}/>
      <button type="button" on.click={set_to_now(edit @draft)}>"Just now"</button>
    </div>
    <NoteField filing={edit @draft}/>
    <div role="status">
      if @effect is some(some(known)) { <Forecast step={@step} effect={known}/> }
    </div>
    <forms.Buttons submit={if @warned_of.is_empty() { "File report" } else { "File it anyway" }}/>
  </form>
}

// This goes by the device's clock.
fn set_to_now(edit filing: Draft<Filing>) {
  set_moment(edit filing.day, edit filing.time, Clock.now())
}

view Forecast(step: Step, effect: Effect) {
  match effect {
    :follows => <p class="alert success">"This is the next step, and skips nothing."</p>
    :fills(trip) => <p class="alert success">
      "This is the {step.noun} that's missing from trip {trip}."
    </p>
    :replaces_excuse(trip) => {
      <p class="alert">
        "The {step.noun} of trip {trip} was excused. This report will take the excuse's place."
      </p>
    }
    :leaves_missing(skipped) => {
      <p class="alert warning">
        "This will leave {wording.missing(skipped, clock.now)}. Check the step and the time."
      </p>
    }
  }
}

pub view LateReportForm(boat: BoatSummary, gap: Gap) {
  var draft = Draft<Filing>.blank()

  <form
    edits={edit @draft}
    key={forms.gap_key(boat, gap)}
    on.submit={
      await Server.reports.fill(boat.id, gap, form)
      forms.finish("Filed: {boat.name} {gap.step.verb}.")
    }
  >
    <forms.Title boat={boat}>"The missing {gap.step.noun}"</forms.Title>
    <p>"It must have {gap.step.verb} "<strong>{span_text(gap.span)}</strong>". When was that?"</p>
    <div class="when"><WhenFields filing={edit @draft}/></div>
    <NoteField filing={edit @draft}/>
    <forms.Buttons submit="File report"/>
  </form>
}

view WhenFields(edit filing: Draft<Filing>) {
  <Field label="Day" type="date" value={edit @filing.day} required/>
  <Field label="Time in Iceland" type="time" value={edit @filing.time} required/>
}

view NoteField(edit filing: Draft<Filing>) {
  <Field label="Note (optional)" placeholder="Harbor, catch or weather" value={edit @filing.note}/>
}
