// Everything that has been written about a boat, including what was taken back.
import calls
import extra/data_table { Query, column }
import ../../src/log_lines
import ./clock { moment_text }

pub view LogbookTable(boat_id: Text) {
  var query = Query {}
  live latest = Server.log_lines.list(boat_id, @query)
  live found = calls.keep_previous(@latest)
  live columns = [
    column("text", "Entry", sortable: false, cell_class: "wrap"),
    column("remark", "Note or reason", sortable: false, cell_class: "wrap"),
    column("author", "By", sortable: false),
    column("written_at", "Received", sortable: false),
    column("number", "No.", sortable: false),
  ]
  live table = data_table.table(
    @found.value?.rows,
    line => "{line.number}",
    @columns,
    @query,
    server_total: @found.value?.total else 0,
    is_loading: @found.is_stale,
    on.query: @query = value,
  )

  <data_table.DataTable table={@table} label="Entries" empty="Nothing has been written yet.">
    view cell(line, field) {
      match field {
        "text" if line.status is not :stands => {
          <span><s>{line.text}</s>" "<span class="badge">{line.status.label}</span></span>
        }
        "written_at" => "{moment_text(line.written_at)}"
        else => "{@table.cell_text(line, field)}"
      }
    }
  </data_table.DataTable>
}
