// The forms that ask one boat for its reports, or all of them.
import editing { Draft }
import widgets/dialog { AlertDialog }
import ../../share/asking { Channel }
import ../../src/board { BoatSummary }
import ../../src/history
import ../../src/requests { Round, Terms }
import ./clock { SpanText }
import ./forms
import ./layout { Field }
import ./request_parts { DueBadge, asked_by_gap }
import ./time_fields { set_moment }
import ./wanted_parts { wanted_from }

const usual_notice = 48h

fn suggest_due(edit terms: Draft<Terms>, now: Moment) {
  set_moment(edit terms.day, edit terms.time, now + usual_notice)
}

// `boat` is as it was when the form was opened, so the server can tell if the list has changed.
pub view AskForm(boat: BoatSummary) {
  var opened_at = Clock.now()
  var draft = Draft<Terms>.blank().preset((edit terms) => suggest_due(edit terms, @opened_at))
  var channel = Channel.mail
  live wanted = wanted_from(boat)

  // A report may become overdue while this is open.
  live latest = Server.history.trip_page(boat.id, 1)
  live asked = if @latest is some(page) and wanted_from(page.boat) == @wanted {
    asked_by_gap(page.boat)
  } else {
    asked_by_gap(boat)
  }

  <form
    edits={edit @draft}
    key={boat.id}
    on.submit={
      await Server.requests.ask(boat.id, @wanted, form)
      forms.finish("Asked: {boat.name}, {@channel.adverb}.")
    }
  >
    <forms.Title boat={boat}>"Ask for {@wanted.size.with_noun("report", "reports")}"</forms.Title>
    <ul class="list wanted" tabindex="0" aria-label="Wanted reports">
      for gap in @wanted key forms.gap_key(boat, gap) {
        <li>
          <div>{gap.step.label}<small><SpanText span={gap.span}/></small></div>
          <DueBadge asked={@asked.get(gap)}/>
        </li>
      }
    </ul>
    <TermsFields terms={edit @draft}/>
    <fieldset class="step-choices">
      <legend>"How?"</legend>
      for choice in Channel.all {
        <label>
          <input
            type="radio"
            name="channel"
            value={choice.name}
            checked={@channel == choice}
            on.change={@channel = choice}
          />
          {choice.label}
        </label>
      }
    </fieldset>
    <small class="muted">
      if @channel is :mail {
        "Each of its skippers will get a mail."
      } else {
        "Nothing will be sent."
      }
      if not boat.asked.is_empty() {
        " Asking again doesn't postpone a report that's already asked for."
      }
    </small>
    <forms.Buttons submit="Make the request"/>
  </form>
}

// This stays open afterward, since the clerk has to phone the boats that were skipped.
pub view AskAllDialog(on.close) {
  var done: Round? = none

  <AlertDialog aria-label="Ask all" on.close={on.close()}>
    if @done is some(round) {
      <div class="stack">
        <h2>"Asked {round.asked.with_noun("boat", "boats")}"</h2>
        if not round.skipped.is_empty() {
          <p>"These were skipped, since they have nobody to mail:"</p>
          <ul class="list wanted" tabindex="0" aria-label="Skipped boats">
            for i, name in round.skipped key i { <li>{name}</li> }
          </ul>
        } else if round.asked == 0 {
          <p>"No boat has a report that isn't asked for."</p>
        }
        <div class="row">
          <button class="primary end" autofocus on.click={on.close()}>"Done"</button>
        </div>
      </div>
    } else {
      <AskAllForm on.done={@done = value} on.close={on.close()}/>
    }
  </AlertDialog>
}

view AskAllForm(on.done: Round, on.close) {
  var opened_at = Clock.now()
  var draft = Draft<Terms>.blank().preset((edit terms) => suggest_due(edit terms, @opened_at))

  <form edits={edit @draft} key={1} on.submit={on.done(await Server.requests.ask_all(form))}>
    <h2>"Ask all"</h2>
    <p>
      "Each boat that has a report not asked for will be asked by mail for all that's wanted from it, whatever the filter shows."
    </p>
    <TermsFields terms={edit @draft}/>
    <footer>
      <button type="button" on.click={on.close()}>"Cancel"</button>
      <button class="primary">"Make the requests"</button>
    </footer>
  </form>
}

view TermsFields(edit terms: Draft<Terms>) {
  <div class="when">
    <Field label="Due on" type="date" value={edit @terms.day} required/>
    <Field label="Time in Iceland" type="time" value={edit @terms.time} required/>
  </div>
  <Field label="Message (optional)" autocomplete="off" value={edit @terms.message} autofocus/>
}
