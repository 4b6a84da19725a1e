// The clerks' register of boats.
import fields
import icons { Icon }
import extra/data_table { column }
import ../../src/fleet { Registration }
import ../../src/people
import ./boat_dialogs { EditBoatDialog, NewBoatDialog }
import ./layout { Shell }

data FleetRow {
  id: Text,
  name: Text,
  mark: Text,
  home_port: Text,
  skippers: Text,
  is_retired: Bool,
}

FleetRow is fields.Fields

fn row_of(boat: Registration) -> FleetRow {
  FleetRow {
    id: boat.id,
    name: boat.details.name,
    mark: boat.details.mark,
    home_port: boat.details.home_port,
    skippers: boat.skippers.join(", "),
    is_retired: boat.details.is_retired,
  }
}

view FleetScreen() at "/fleet" in Shell {
  live boats = await Server.fleet.list()
  live everyone = await Server.people.list()
  live columns = [
    column("name", "Boat"),
    column("mark", "Mark"),
    column("home_port", "Home port", filter: true),
    column("skippers", "Skippers", cell_class: "wrap"),
    data_table.actions_column("Actions", width: 160),
  ]
  live table = data_table.table(@boats.map(row_of), row => row.id, @columns, default_sort: "name")
  var is_adding = false
  var edited_id: Text? = none

  <title>"Fleet"</title>
  <header>
    <hgroup><h1>"Fleet"</h1><p>"A skipper sees only the boats that they're given here."</p></hgroup>
    <button class="primary" on.click={@is_adding = true}>
      <Icon name={icons.plus}/>"Register a boat"
    </button>
  </header>
  <data_table.DataTable table={@table} label="Boats" empty="No boats have been registered yet.">
    view cell(row, field) {
      match field {
        "name" => {
          <span class="row">
            <a href="/boats/{row.id}">{row.name}</a>
            if row.is_retired { <span class="badge">"Retired"</span> }
          </span>
        }
        "skippers" if row.skippers.is_empty() => <span class="muted">"No skipper"</span>
        "actions" => {
          <button class="ghost small" aria-label="Edit {row.mark}" on.click={@edited_id = row.id}>
            "Edit"
          </button>
        }
        else => "{@table.cell_text(row, field)}"
      }
    }
  </data_table.DataTable>

  if @is_adding {
    <NewBoatDialog everyone={@everyone} on.close={@is_adding = false}/>
  }
  if @boats.first_where(boat => boat.id == @edited_id) is some(boat) {
    <EditBoatDialog key={boat.id} boat={boat} everyone={@everyone} on.close={@edited_id = none}/>
  }
}
