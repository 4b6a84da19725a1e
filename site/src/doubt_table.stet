// Every trip in doubt among the boats that the person may see, oldest first.
import fields
import extra/data_table { column }
import ../../src/board { BoatSummary }
import ../../src/shown_entries { ShownExcuse }
import ./boat_parts { BoatCell }
import ./clock { moment_text }
import ./doubt_parts { what_settles_it }

data DoubtRow {
  boat_id: Text,
  name: Text,
  trip: Int,
  page: Int,
  unloaded_at: Moment,
  excuses: List<ShownExcuse>,
}

DoubtRow is fields.Fields

fn rows_of(boat: BoatSummary) -> List<DoubtRow> {
  boat.doubts.map(doubt => DoubtRow {
    boat_id: boat.id,
    name: boat.name,
    trip: doubt.trip,
    page: doubt.page,
    unloaded_at: doubt.unloaded_at,
    excuses: doubt.excuses,
  })
}

pub view DoubtTable(boats: [BoatSummary]) {
  live columns = [
    column("name", "Boat"),
    column("unloaded_at", "Finished unloading"),
    column("excuses", "Excused", sortable: false, searchable: false),
  ]
  live table = data_table.table(
    boats.flat_map(rows_of),
    row => "{row.boat_id} {row.trip}",
    @columns,
    default_sort: "unloaded_at",
  )

  <section class="in-doubt">
    <hgroup>
      <h2>"In doubt"</h2>
      <p>
        "Each of these trips has an unloading that was both excused and reported. {what_settles_it}"
      </p>
    </hgroup>
    <data_table.Table table={@table} label="Trips in doubt" class="fitted">
      view cell(row, field) {
        boat = boats.first_where(it => it.id == row.boat_id) else return
        match field {
          "name" => <BoatCell
            boat={boat}
            detail="Trip {row.trip}"
            href="/boats/{boat.id}?page={row.page}"
          />
          "unloaded_at" => "{moment_text(row.unloaded_at)}"
          else => {
            <div class="two-lines typed">
              for excuse in row.excuses key excuse.signature.number {
                <span>{excuse.reason}</span>
                <small class="muted">"By {excuse.signature.author}"</small>
              }
            </div>
          }
        }
      }
    </data_table.Table>
    <data_table.Footer table={@table}/>
  </section>
}
