// Everything that has been written about a boat, including what was taken back.
import calls
import extra/data_table { Query, column }
import ../../src/board { BoatSummary }
import ../../src/log_lines
import ./boat_parts { RevokeButton }
import ./clock { moment_text }

pub view LogbookTable(boat: BoatSummary) {
  var query = Query {}
  live latest = Server.log_lines.list(boat.id, @query)
  live found = calls.keep_previous(@latest)
  live columns = [
    column("text", "Entry", sortable: false, cell_class: "wrap"),
    column("remark", "Note or reason", sortable: false, cell_class: "wrap"),
    column("author", "By", sortable: false),
    column("written_at", "Received", sortable: false),
    column("number", "No.", sortable: false),
  ]
  live table = data_table.table(
    @found.value?.rows,
    line => "{line.number}",
    @columns,
    @query,
    server_total: @found.value?.total else 0,
    is_loading: @found.is_stale,
    on.query: @query = value,
  )

  <data_table.DataTable table={@table} label="Entries" empty="Nothing has been written yet.">
    view cell(line, field) {
      match field {
        "text" => <EntryText boat={boat} line={line}/>
        "written_at" => "{moment_text(line.written_at)}"
        else => "{@table.cell_text(line, field)}"
      }
    }
  </data_table.DataTable>
}

// An excuse that no longer applies may apply again, and this is the only place to revoke it.
view EntryText(boat: BoatSummary, line: log_lines.Line) {
  <span>
    if line.status is :stands {
      {line.text}
    } else {
      <s>{line.text}</s>" "<span class="badge">{line.status.label}</span>
    }
    if line.excuse is some(excuse) { " "<RevokeButton boat={boat} excuse={excuse}/> }
  </span>
}
