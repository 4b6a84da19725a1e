// A table of wanted reports, oldest first, with who has asked for each.
import fields
import extra/data_table { FilterOption, column }
import ../../share/steps { Gap, Step }
import ../../src/board { BoatSummary }
import ../../src/shown_entries { ShownRequest }
import ../../src/wanted { Asked }
import ./boat_buttons { AskButton, GapButtons }
import ./boat_parts { BoatCell }
import ./clock { span_text }
import ./forms
import ./request_parts { DueBadge, HowMade, asked_by_gap }
import ./wanted_parts { evidence }

pub table Status | label: Str {
  not_asked      | "Not asked"
  due            | "Due"
  overdue        | "Overdue"
}

// `since` is when the report came to be wanted, which the table sorts by.
pub data WantedRow {
  id: Text,
  boat_id: Text,
  name: Text,
  mark: Text,
  skippers: Text,
  step: Step,
  evidence: Text,
  gap: Gap,
  since: Moment,
  status: Status = :not_asked,
  asked: Asked? = none,
  latest: ShownRequest? = none,
}

pub WantedRow is fields.Fields

pub fn owed_rows(boat: BoatSummary) -> List<WantedRow> {
  asked = asked_by_gap(boat)
  boat.holes.flat_map(hole => hole.gaps.map(gap => {
    row_of(boat, gap, asked.get(gap), evidence(hole), hole.next.at)
  }))
}

pub fn quiet_row(boat: BoatSummary) -> WantedRow? {
  (gap, latest) = (try boat.quiet, try boat.latest)
  asked: read Asked? = boat.asked.first_where(it => it.gap == gap)
  row_of(boat, gap, asked, "It {latest.step.verb}, and has said nothing since.", latest.at)
}

fn row_of(boat: BoatSummary, gap: Gap, asked: read Asked?, why: Str, since: Moment) -> WantedRow {
  row = WantedRow {
    id: forms.gap_key(boat, gap),
    boat_id: boat.id,
    name: boat.name,
    mark: boat.mark,
    skippers: boat.skippers.join(", "),
    step: gap.step,
    evidence: why,
    gap,
    since,
  }

  covered = asked else return row
  WantedRow {
    ..row,
    status: if covered.is_overdue { :overdue } else { :due },
    asked,
    latest: boat.requests.last_where(it => it.signature.number == covered.requests.last()),
  }
}

// `heading` is for the column of steps.
pub view WantedTable(boats: [BoatSummary], rows: List<WantedRow>, label: Str, heading: Str) {
  live step_options = Step.all.map(it => FilterOption { value: it.name, label: it.label })
  live columns = [
    column("name", "Boat", also_shows: ["mark", "skippers"]),
    column("step", heading, options: @step_options),
    column("since", "When", searchable: false),
    column("status", "Asked", searchable: false),
    data_table.actions_column("Actions", width: 200),
  ]
  live table = data_table.table(rows, row => row.id, @columns, default_sort: "since")

  // The table's own way of saying that nothing matches would fill the window.
  <data_table.Toolbar table={@table}/>
  if @table.total == 0 {
    <p class="no-match">"Nothing here matches your search."</p>
    return
  }
  <data_table.Table table={@table} label={label} class="fitted">
    view cell(row, field) {
      boat = boats.first_where(it => it.id == row.boat_id) else return
      match field {
        "name" => <BoatCell boat={boat} detail={row.skippers} href="/boats/{boat.id}"/>
        "step" => <div class="two-lines">
          <strong>{row.step.label}</strong><small class="muted">{row.evidence}</small>
        </div>
        "since" if row.gap.span.before is none => "Expected {span_text(row.gap.span)}"
        "since" => "Sometime {span_text(row.gap.span)}"
        "status" => <WhoAsked row={row}/>
        else => {
          <GapButtons boat={boat} gap={row.gap}><AskButton boat={boat} class="small"/></GapButtons>
        }
      }
    }
  </data_table.Table>
  <data_table.Footer table={@table}/>
}

view WhoAsked(row: WantedRow) {
  <div class="two-lines who-asked">
    <DueBadge asked={row.asked}/>
    if row.asked is some(asked) and row.latest is some(latest) {
      count = if asked.requests.size == 1 {
        "1 request,"
      } else {
        "{asked.requests.size} requests, the latest"
      }
      <small class="muted typed">"{count} "<HowMade request={latest}/></small>
    }
  </div>
}
