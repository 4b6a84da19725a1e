// Every report that's owed by the boats that the person may see, oldest first, and then their
// trips in doubt.
import fields
import extra/data_table { FilterOption, column }
import ../../share/steps { Gap, Span, Step }
import ../../src/board { BoatSummary }
import ./boat_parts { GapButtons, evidence }
import ./clock { span_text }
import ./doubt_table { DoubtTable }
import ./forms
import ./layout { Shell }

// `before` is the end of `span`, which the table sorts by.
data OwedRow {
  id: Text,
  boat_id: Text,
  name: Text,
  mark: Text,
  skippers: Text,
  step: Step,
  evidence: Text,
  span: Span,
  before: Moment,
}

OwedRow is fields.Fields

fn rows_of(boat: BoatSummary) -> List<OwedRow> {
  boat.holes.flat_map(hole => hole.gaps.map(gap => OwedRow {
    id: forms.gap_key(boat, gap),
    boat_id: boat.id,
    name: boat.name,
    mark: boat.mark,
    skippers: boat.skippers.join(", "),
    step: gap.step,
    evidence: evidence(hole),
    span: gap.span,
    before: hole.next.at,
  }))
}

view OwedScreen() at "/owed" in Shell {
  live boats = await Server.board.boats()
  live in_doubt = @boats.sum(boat => boat.doubts.size)
  live none_owed = if @in_doubt == 0 {
    "No reports are owed."
  } else {
    "No report is known to be missing, but {@in_doubt.with_noun("trip is", "trips are")} in doubt."
  }

  live step_options = Step.all.map(it => FilterOption { value: it.name, label: it.label })
  live columns = [
    column("name", "Boat", also_shows: ["mark", "skippers"]),
    column("step", "Missing report", options: @step_options, cell_class: "wrap"),
    column("before", "When", cell_class: "wrap", searchable: false),
    data_table.actions_column("Actions", width: 150),
  ]
  live table =
    data_table.table(@boats.flat_map(rows_of), row => row.id, @columns, default_sort: "before")

  <title>"Reports owed"</title>
  <header>
    <hgroup>
      <h1>"Reports owed"</h1><p>"A later report shows that each of these was skipped."</p>
    </hgroup>
  </header>
  <data_table.DataTable table={@table} label="Owed reports" empty={@none_owed}>
    view cell(row, field) {
      match field {
        "name" => {
          <div class="two-lines">
            <a href="/boats/{row.boat_id}">"{row.name} "<span class="mark">{row.mark}</span></a>
            <small class="muted">{row.skippers}</small>
          </div>
        }
        "step" => <div class="two-lines">
          <strong>{row.step.label}</strong><small class="muted">{row.evidence}</small>
        </div>
        "before" => "Sometime {span_text(row.span)}"
        else => {
          boat = @boats.first_where(it => it.id == row.boat_id) else return
          <GapButtons boat={boat} gap={Gap { step: row.step, span: row.span }}/>
        }
      }
    }
  </data_table.DataTable>
  if @in_doubt > 0 { <DoubtTable boats={@boats}/> }
}
