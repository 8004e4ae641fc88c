// A spreadsheet of every sensor that has been laid in a survey.
import icons { Icon }
import messages
import ../../src/sensors { LogRow }
import ./sheet { Column, column, serial_column }

table Say      | text: Literal? {
  download     | `Sensor log`
  tip          | `Every sensor that has been laid, and who laid and collected it`
  serial       | `Serial`
  distance     | `Distance (m)`
  place        | `Place`
  owner        | `Owner`
  laid_by      | `Laid by`
  laid_at      | `Laid (Chile time)`
  collected_by | `Collected by`
  collected_at | `Collected (Chile time)`
}

Say is translated

pub view SensorLogButton(survey_id: Text, survey_name: Text) {
  <button
    class="ghost"
    data-tip={say(:tip)}
    on.click={
      logged = await Server.sensors.log(survey_id)
      sheet.download("{survey_name} {say(:download)}.csv", columns(), logged.map(cells))
    }
  >
    <Icon name={icons.download}/>{say(:download)}
  </button>
}

fn columns() -> List<Column> {
  [
    serial_column(say(:serial)),
    column(say(:distance)),
    column(say(:place)),
    column(say(:owner)),
    column(say(:laid_by)),
    column(say(:laid_at)),
    column(say(:collected_by)),
    column(say(:collected_at)),
  ]
}

fn cells(row: LogRow) -> List<Text> {
  [
    row.serial,
    "{row.distance}",
    row.place,
    row.owner_name,
    row.laid_by,
    row.laid_at,
    row.collected_by,
    row.collected_at,
  ]
}
