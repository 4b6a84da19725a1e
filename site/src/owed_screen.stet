// Every report that's owed by the boats that the person may see, then the next reports of those
// that are quiet, and then their trips in doubt.
import ../../src/board { BoatSummary }
import ./doubt_table { DoubtTable }
import ./layout { Shell }
import ./request_forms { AskAllDialog }
import ./request_parts { overdue_count }
import ./wanted_table { Status, WantedRow, WantedTable, owed_rows, quiet_row }

view OwedScreen(edit status: Status? = none) at "/owed" in Shell {
  live boats = await Server.board.boats()
  var is_asking_all = false
  live owed = @boats.flat_map(owed_rows)
  live quiet = @boats.filter_map(quiet_row)
  live shown_owed = with_status(@owed, @status)
  live shown_quiet = with_status(@quiet, @status)

  <title>"Reports owed"</title>
  <header>
    <hgroup>
      <h1>"Reports owed"</h1><p>"A later report shows that each of these was skipped."</p>
    </hgroup>
    if not (@owed.is_empty() and @quiet.is_empty()) {
      <StatusFilter chosen={edit @status}/>
      if @boats.any(boat => boat.may_ask) {
        <button class="primary" on.click={@is_asking_all = true}>"Ask all"</button>
      }
    }
  </header>
  if @is_asking_all { <AskAllDialog on.close={@is_asking_all = false}/> }
  <div class="owed-list">
    if @owed.is_empty() {
      <p>{none_owed(@boats)}</p>
    } else if @shown_owed.is_empty() {
      <p>"The filter hides {@owed.size.with_noun("report that's", "reports that are")} owed."</p>
    } else {
      <WantedTable boats={@boats} rows={@shown_owed} label="Owed reports" heading="Missing report"/>
    }
  </div>
  <section class="quiet-list">
    <hgroup>
      <h2>"Quiet"</h2>
      <p>
        if @quiet.is_empty() {
          "No boat is quiet."
        } else if @shown_quiet.is_empty() {
          "The filter hides {@quiet.size.with_noun("quiet boat", "quiet boats")}."
        } else {
          "These boats have been heading home or unloading for over 24 hours. Their next reports are wanted, but aren't owed."
        }
      </p>
    </hgroup>
    if not @shown_quiet.is_empty() {
      <WantedTable boats={@boats} rows={@shown_quiet} label="Quiet boats" heading="Next report"/>
    }
  </section>
  if @boats.any(boat => not boat.doubts.is_empty()) { <DoubtTable boats={@boats}/> }
}

fn with_status(rows: [WantedRow], status: Status?) -> List<WantedRow> {
  rows.filter(row => status is none or row.status == status)
}

// This is above both tables, and not in either's toolbar, since it filters both.
view StatusFilter(edit chosen: Status?) {
  <div class="segmented" role="group" aria-label="Show">
    <button aria-pressed={@chosen is none} on.click={@chosen = none}>"All"</button>
    for status in Status.all {
      <button aria-pressed={@chosen == status} on.click={@chosen = status}>{status.label}</button>
    }
  </div>
}

// This mustn't say that all is well while a quiet boat's report is overdue or a trip is in doubt.
fn none_owed(boats: [BoatSummary]) -> Text {
  (overdue, in_doubt) = (boats.sum(overdue_count), boats.sum(boat => boat.doubts.size))
  var worries = List<Text>()
  if overdue > 0 {
    worries.push("{overdue.with_noun("report is", "reports are")} overdue")
  }

  if in_doubt > 0 {
    worries.push("{in_doubt.with_noun("trip is", "trips are")} in doubt")
  }

  if worries.is_empty() { return "No reports are owed." }
  "No report is known to be missing, but {worries.join(" and ")}."
}
