// The forms that write in a logbook. The open one is drawn by the layout, and not by the row that
// opened it, so it keeps what's been typed if someone else's change takes that row away.
import widgets/dialog { AlertDialog }
import widgets/toasts
import ../../share/steps { Gap }
import ../../src/board { BoatSummary }
import ../../src/history { ShownReport }
import ../../src/shown_entries { ShownExcuse, ShownRequest }
import ./boat_parts { BoatName }
import ./correction_form { CorrectionForm }
import ./reason_forms { CancellationForm, ExcuseForm, RevocationForm, WithdrawalForm }
import ./report_forms { LateReportForm, ReportForm }
import ./request_forms { AskForm }

pub type Form =
  | report
  | late_report(Gap)
  | correction(ShownReport)
  | withdrawal(ShownReport)
  | excuse(Gap)
  | revocation(ShownExcuse)
  | request
  | cancellation(ShownRequest)

var opened: (BoatSummary, Form)? = none

pub action open(boat: BoatSummary, chosen: Form) { @opened = (boat, chosen) }

pub action finish(news: Text) {
  @opened = none
  toasts.show(news, kind: :success)
}

pub view OpenForm() {
  (boat, chosen) = @opened else return

  <AlertDialog aria-labelledby="form-title" on.close={@opened = none}>
    match chosen {
      :report => <ReportForm key={boat.id} boat={boat}/>
      :late_report(gap) => <LateReportForm boat={boat} gap={gap}/>
      :correction(report) => <CorrectionForm boat={boat} report={report}/>
      :withdrawal(report) => <WithdrawalForm boat={boat} report={report}/>
      :excuse(gap) => <ExcuseForm boat={boat} gap={gap}/>
      :revocation(excuse) => <RevocationForm boat={boat} excuse={excuse}/>
      :request => <AskForm key={boat.id} boat={boat}/>
      :cancellation(request) => <CancellationForm boat={boat} request={request}/>
    }
  </AlertDialog>
}

pub view Title(boat: BoatSummary, children: view()) {
  <hgroup class="typed">
    <h2 id="form-title">children()</h2>
    <p><BoatName boat={boat}/></p>
  </hgroup>
}

pub view Buttons(submit: Str, dismiss: Str = "Cancel") {
  <footer>
    <button type="button" on.click={@opened = none}>{dismiss}</button>
    <button class="primary">{submit}</button>
  </footer>
}

// A form's key, so that what was typed for one gap is never put back in another's form.
pub fn gap_key(boat: BoatSummary, gap: Gap) -> Text {
  "{boat.id} {gap.step.name} {gap.span.after?.ms() else 0}"
}
