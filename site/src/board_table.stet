// The clerks' table of boats. Those that owe the most come first.
import fields
import extra/data_table { FilterOption, column }
import ../../share/steps { Standing, Step }
import ../../share/wording
import ../../src/board { BoatSummary }
import ./boat_parts { BoatCell, WhereItStands }
import ./doubt_parts { DoubtCount }
import ./request_parts { OverdueCount, overdue_count }
import ./wanted_parts { owed_count }
import ./week_strip { WeekStrip }

// What the table sorts and searches by. `position` is the boat's place in the list.
data BoardRow {
  id: Text,
  position: Int,
  name: Text,
  mark: Text,
  home_port: Text,
  skippers: Text,
  standing: Standing,
  owed: Int,
}

BoardRow is fields.Fields

fn row_of(boat: BoatSummary, position: Int) -> BoardRow {
  BoatSummary { id, name, mark, home_port, standing, .. } = boat
  BoardRow {
    id,
    position,
    name,
    mark,
    home_port,
    skippers: boat.skippers.join(", "),
    standing,
    owed: owed_count(boat),
  }
}

pub view BoardTable(boats: [BoatSummary]) {
  live standings = Standing.all.map(it => FilterOption { value: it.name, label: it.label })
  live columns = [
    column("name", "Boat", also_shows: ["mark", "skippers"]),
    column("home_port", "Home port", filter: true, cell_class: "wide-only"),
    column("standing", "Stands", options: @standings),
    column("recent", "Last seven days", has_data: false),
    column("owed", "Reports", cell_class: "card-top"),
  ]
  live rows = List.filled_by(boats.size, i => row_of(boats[i], i))
  live table = data_table.table(@rows, row => row.id, @columns, default_sort: "-owed,name")

  <data_table.DataTable table={@table} label="Boats" class="fitted">
    view cell(row, field) {
      boat = boats.get(row.position) else return
      match field {
        "name" => <BoatCell
          boat={boat}
          detail={row.skippers}
          class="row-link"
          href="/boats/{boat.id}"
        />
        "home_port" => <div class="port">{row.home_port}</div>
        "standing" => <WhereItStands boat={boat}/>
        "recent" => <WeekStrip recent={boat.recent}/>
        "owed" if row.owed > 0 => {
          <div class="two-lines owed-cell">
            <span class="badge warning">"{row.owed} owed"</span>
            <small class="muted wide-only">{wording.steps_list(owed_steps(boat))}</small>
            <OverdueCount boat={boat}/>
            <DoubtCount boat={boat}/>
          </div>
        }
        "owed" if overdue_count(boat) > 0 or not boat.doubts.is_empty() => {
          <div class="two-lines owed-cell">
            <OverdueCount boat={boat}/><DoubtCount boat={boat}/>
          </div>
        }
        "owed" => <span class="muted">"None owed"</span>
        else => "{@table.cell_text(row, field)}"
      }
    }
  </data_table.DataTable>
}

fn owed_steps(boat: BoatSummary) -> List<Step> {
  Step.all.filter(step => boat.holes.any(hole => hole.gaps.any(gap => gap.step == step)))
}
