// What the crew has to do, with the most urgent first.
import fields
import messages
import extra/data_table { DataTable, actions_column, column }
import ../../share/laying { Task }
import ../../share/spot { LineSpot }
import ../../share/survey { Distance }
import ./sensor_form { SensorButton }
import ./task { TaskLabel }
import ./words

table Say  | text: Literal? {
  sensors  | `Sensors`
  no_tasks | `No sensor is in the ground, and no spot is usable yet.`
  distance | `Distance`
  place    | `Place`
  owner    | `Owner`
  serial   | `Serial`
  to_do    | `What to do`
  record   | `Record`
}

Say is translated

data Row { id: Text, distance: Distance, place: Text, owner: Text, serial: Text, to_do: Text }

Row is fields.Fields

fn rows_in_order(spots: [LineSpot], tasks: Map<Distance, Task>) -> List<Row> {
  spots
    .filter_map(spot => tasks.get(spot.distance).map(it => (spot, it)))
    .sorted_by(((spot, it)) => (urgency(it), spot.distance))
    .map(((spot, it)) => Row {
      id: spot.id,
      distance: spot.distance,
      place: spot.place,
      owner: spot.owner_name,
      serial: it.serial(),
      to_do: task.describe(it),
    })
}

fn urgency(wanted: Task) -> (Int, Int) {
  match wanted {
    :collect(_, :now(_)) => (0, 0)
    :collect(_, :by(last)) => (1, last.day_number())
    :lay => (2, 0)
    :spare => (3, 0)
  }
}

// `on.open` and `on.lay` get a spot's id.
pub view SensorTable(
  survey_id: Text,
  spots: List<LineSpot>,
  tasks: Map<Distance, Task>,
  on.open: Text,
  on.lay: Text,
) {
  live columns = [
    column("distance", say(:distance)),
    column("place", say(:place), cell_class: "wrap"),
    column("owner", say(:owner)),
    column("serial", say(:serial)),
    column("to_do", say(:to_do), sortable: false, cell_class: "wrap"),
    actions_column(say(:record), width: 220),
  ]
  live rows = rows_in_order(spots, tasks)
  live table = data_table.table(@rows, row => row.id, @columns)

  <DataTable table={@table} label={say(:sensors)} empty={say(:no_tasks)}>
    view cell(row, field) {
      match field {
        "distance" => <button class="link" on.click={on.open(row.id)}>
          {words.meters(row.distance)}
        </button>
        "to_do" => if tasks.get(row.distance) is some(wanted) { <TaskLabel task={wanted}/> }
        "actions" => <SensorButton
          survey_id={survey_id}
          distance={row.distance}
          wanted={tasks.get(row.distance)}
          on.lay={on.lay(row.id)}
        />
        else => "{@table.cell_text(row, field)}"
      }
    }
  </DataTable>
}
