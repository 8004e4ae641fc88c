// A spreadsheet of every sensor that has been laid in a survey.
import icons { Icon }
import messages
import ../../src/sensors { LogRow }
import ./sheet

table Say      | text: Literal? {
  download     | `Sensor log`
  tip          | `Every sensor that has been laid, and who laid and collected it`
  serial       | `Serial`
  distance     | `Distance (m)`
  place        | `Place`
  owner        | `Owner`
  laid_by      | `Laid by`
  laid_at      | `Laid (Chile time)`
  collected_by | `Collected by`
  collected_at | `Collected (Chile time)`
}

Say is translated

pub view SensorLogButton(survey_id: Text, survey_name: Text) {
  <button
    class="ghost"
    data-tip={say(:tip)}
    on.click={
      logged = await Server.sensors.log(survey_id)
      sheet.download("{survey_name} {say(:download)}.csv", rows_for(logged), serial_column: 0)
    }
  >
    <Icon name={icons.download}/>{say(:download)}
  </button>
}

fn rows_for(logged: [LogRow]) -> List<List<Text>> {
  var rows = List<List<Text>>()
  rows.push([
    say(:serial), say(:distance), say(:place), say(:owner), say(:laid_by), say(:laid_at),
    say(:collected_by), say(:collected_at),
  ])
  for row in logged {
    rows.push([
      row.serial, "{row.distance}", row.place, row.owner_name, row.laid_by, row.laid_at,
      row.collected_by, row.collected_at,
    ])
  }

  rows
}
