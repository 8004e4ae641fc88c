// A spreadsheet for the crew, of the spots that are usable or have a sensor.
import icons { Icon }
import messages
import ../../share/laying { Task }
import ../../share/spot { LineSpot }
import ../../share/survey { Distance, Survey }
import ../../src/owners { Owner }
import ./sheet { Column, column, serial_column }
import ./task
import ./words

table Say    | text: Literal? {
  download   | `Field sheet`
  tip        | `The spots that have a sensor or are usable for the survey's saved dates, with their owners' notes`
  distance   | `Distance (m)`
  place      | `Place`
  owner      | `Owner`
  email      | `Email`
  available  | `Available`
  note       | `Their note`
  refused_by | `Refused earlier by`
  serial     | `Serial`
  to_do      | `What to do`
}

Say is translated

// Pass this what's saved, and never a trial, since a crew will go by it.
pub view FieldSheetButton(
  survey: Survey,
  spots: List<LineSpot>,
  landowners: List<Owner>,
  tasks: Map<Distance, Task>,
) {
  <button
    class="ghost"
    data-tip={say(:tip)}
    on.click={
      name = "{survey.name} {survey.period.first} {survey.period.last}.csv"
      sheet.download(name, columns(), rows_for(spots, landowners, tasks))
    }
  >
    <Icon name={icons.download}/>{say(:download)}
  </button>
}

fn columns() -> List<Column> {
  [
    column(say(:distance)),
    column(say(:place)),
    column(say(:owner)),
    column(say(:email)),
    column(say(:available)),
    column(say(:note)),
    column(say(:refused_by)),
    serial_column(say(:serial)),
    column(say(:to_do)),
  ]
}

fn rows_for(
  spots: [LineSpot],
  landowners: [Owner],
  tasks: Map<Distance, Task>,
) -> List<List<Text>> {
  var rows = List<List<Text>>()
  for spot in spots {
    wanted = tasks.get(spot.distance) else continue
    email = landowners.first_where(owner => owner.id == spot.owner_id)?.email else ""
    (available, note) = (words.allowed_dates(spot.answer), spot.answer?.note else "")
    refused_by = words.refusals(spot.refused_by_others)
    rows.push([
      "{spot.distance}",
      spot.place,
      spot.owner_name,
      email,
      available,
      note,
      refused_by,
      wanted.serial(),
      task.describe(wanted),
    ])
  }

  rows
}
