// Everything that has been written about a boat, including what was taken back.
import calls
import extra/data_table { Query, column }
import ../../share/steps { Gap }
import ../../src/board { BoatSummary }
import ../../src/log_lines
import ./boat_buttons { CancelButton, RevokeButton }
import ./clock { moment_text, span_text }

pub view LogbookTable(boat: BoatSummary) {
  var query = Query {}
  live latest = Server.log_lines.list(boat.id, @query)
  live found = calls.keep_previous(@latest)
  live columns = [
    column("text", "Entry", sortable: false, cell_class: "wrap"),
    column("remark", "Note or reason", sortable: false, cell_class: "wrap"),
    column("author", "By", sortable: false),
    column("written_at", "Received", sortable: false),
    column("number", "No.", sortable: false),
  ]
  live table = data_table.table(
    @found.value?.rows,
    line => "{line.number}",
    @columns,
    @query,
    server_total: @found.value?.total else 0,
    is_loading: @found.is_stale,
    on.query: @query = value,
  )

  <data_table.DataTable table={@table} label="Entries" empty="Nothing has been written yet.">
    view cell(line, field) {
      match field {
        "text" => <div><EntryText boat={boat} line={line}/></div>
        "written_at" => "{moment_text(line.written_at)}"
        else => "{@table.cell_text(line, field)}"
      }
    }
  </data_table.DataTable>
}

// An excuse or a request that covers nothing may do so again, and this is the only place to end it.
view EntryText(boat: BoatSummary, line: log_lines.Line) {
  <span>
    if line.status is :stands {
      {line.text}
    } else if line.status is :corrected {
      "{line.text} "<span class="badge">{line.status.label}</span>
    } else {
      <s>{line.text}</s>" "<span class="badge">{line.status.label}</span>
    }
    if line.excuse is some(excuse) { " "<RevokeButton boat={boat} excuse={excuse}/> }
    if line.request is some(request) { " "<CancelButton boat={boat} request={request}/> }
  </span>
  if not line.listed.is_empty() { <ListedReports gaps={line.listed}/> }
}

// A request may list a great many, so they're drawn only once this is opened.
view ListedReports(gaps: [Gap]) {
  var is_open = false

  <div class="stack tight listed">
    <button class="link" aria-expanded={@is_open} on.click={@is_open = not @is_open}>
      "Which reports?"
    </button>
    if @is_open {
      for i, gap in gaps key i { <small>"{gap.step.label} {span_text(gap.span)}"</small> }
    }
  </div>
}
