// A spreadsheet of the usable spots, for the crew that lays the sensors.
import browser
import csv
import icons { Icon }
import locale
import messages
import ../../share/spot { LineSpot }
import ../../share/survey { Survey }
import ../../src/owners { Owner }
import ./words

table Say    | text: Literal? {
  download   | `Field sheet`
  tip        | `The spots that are usable for the survey's saved dates, with their owners' notes`
  distance   | `Distance (m)`
  place      | `Place`
  owner      | `Owner`
  email      | `Email`
  available  | `Available`
  note       | `Their note`
  refused_by | `Refused earlier by`
}

Say is translated

// Pass this what's saved, and never a trial, since a crew will go by it.
pub view FieldSheetButton(survey: Survey, spots: List<LineSpot>, landowners: List<Owner>) {
  <button
    class="ghost"
    data-tip={say(:tip)}
    on.click={
      name = "{survey.name} {survey.period.first} {survey.period.last}.csv"
      Files.download(File([write_sheet(survey, spots, landowners)], name))
    }
  >
    <Icon name={icons.download}/>{say(:download)}
  </button>
}

fn write_sheet(survey: Survey, spots: [LineSpot], landowners: [Owner]) -> Text {
  // Where numbers have a decimal comma, as in Chile, spreadsheets expect semicolons.
  var sheet = csv.Writer.for_people(if locale.decimal_mark() == "," { ';' } else { ',' })
  sheet.write_row([
    say(:distance), say(:place), say(:owner), say(:email), say(:available), say(:note),
    say(:refused_by),
  ])
  for spot in spots.filter(it => it.standing(survey.period) is :usable) {
    email = landowners.first_where(owner => owner.id == spot.owner_id)?.email else ""
    (available, note) = (words.allowed_dates(spot.answer), spot.answer?.note else "")
    refused_by = words.refusals(spot.refused_by_others)
    sheet.write_row([
      "{spot.distance}",
      spot.place,
      spot.owner_name,
      email,
      available,
      note,
      refused_by,
    ])
  }

  // Excel needs the byte-order mark to read accents.
  "\u{feff}{sheet.take_text()}"
}
