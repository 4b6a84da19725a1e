// The forms for the decisions that need a reason.
import ../../share/steps { Gap }
import ../../src/board { BoatSummary }
import ../../src/excuses
import ../../src/history { ShownReport }
import ../../src/reports
import ../../src/requests
import ../../src/shown_entries { ShownExcuse, ShownRequest }
import ./clock { moment_text, span_text }
import ./forms
import ./layout { Field }
import ./request_parts { HowMade }

pub view ExcuseForm(boat: BoatSummary, gap: Gap) {
  <form
    key={forms.gap_key(boat, gap)}
    on.submit={
      // allow(unchecked-edit): The one field starts blank, and the server checks the gap.
      await Server.excuses.grant(boat.id, gap, form)
      forms.finish("Excused: {boat.name}'s {gap.step.noun}.")
    }
  >
    <forms.Title boat={boat}>"Excuse the {gap.step.noun}"</forms.Title>
    <p>
      "No report will be needed for the {gap.step.noun} "<strong>{span_text(gap.span)}</strong>
      ". The skipper will see your name and your reason."
    </p>
    <ReasonField
      example={if gap.step is :unloading { "Came home empty" } else { "The radio was out" }}
    />
    <forms.Buttons submit="Excuse it"/>
  </form>
}

pub view RevocationForm(boat: BoatSummary, excuse: ShownExcuse) {
  <form
    key="{boat.id} {excuse.signature.number}"
    on.submit={
      // allow(unchecked-edit): The one field starts blank, and an excuse never changes.
      await Server.excuses.revoke(boat.id, excuse.signature.number, form)
      forms.finish("The excuse has been revoked.")
    }
  >
    <forms.Title boat={boat}>"Revoke this excuse"</forms.Title>
    <p>
      "{excuse.signature.author} excused the {excuse.step.noun}: “{excuse.reason}”. Once that's revoked, it can never apply again. Only a report or another excuse will settle the step."
    </p>
    <ReasonField example="The harbor scales show a catch"/>
    <forms.Buttons submit="Revoke it"/>
  </form>
}

pub view WithdrawalForm(boat: BoatSummary, report: ShownReport) {
  <form
    key="{boat.id} {report.signature.number}"
    on.submit={
      // allow(unchecked-edit): The one field starts blank, and replaces nothing that's saved.
      await Server.reports.withdraw(boat.id, report.signature.number, form)
      forms.finish("The report has been withdrawn.")
    }
  >
    <forms.Title boat={boat}>"Withdraw this report"</forms.Title>
    <p>
      <strong>"{report.step.label} {moment_text(report.at)}"</strong>
      " will no longer count, but will stay in the logbook. If only its time is wrong, use Correct instead."
    </p>
    <ReasonField example="I typed the wrong day"/>
    <forms.Buttons submit="Withdraw it"/>
  </form>
}

pub view CancellationForm(boat: BoatSummary, request: ShownRequest) {
  <form
    key="{boat.id} {request.signature.number}"
    on.submit={
      // allow(unchecked-edit): The one field starts blank, and a request never changes.
      await Server.requests.cancel(boat.id, request.signature.number, form)
      forms.finish("The request has been cancelled.")
    }
  >
    <forms.Title boat={boat}>"Cancel this request"</forms.Title>
    <p>
      "It was made "<HowMade request={request}/>", for "<strong>{moment_text(request.due)}</strong>
      ". Whatever is owed will still be owed. The skipper will see your reason in the logbook."
    </p>
    <ReasonField example="The skipper is in hospital"/>
    <forms.Buttons submit="Cancel the request" dismiss="Keep it"/>
  </form>
}

view ReasonField(example: Str) {
  <Field
    label="Reason"
    name="reason"
    placeholder="For example: {example}"
    autocomplete="off"
    autofocus
  />
}
