// Downloading rows as a spreadsheet.
import browser
import csv { ColumnFormat }
import locale

pub type Column { heading: Text, format: ColumnFormat }

pub fn column(heading: Str) -> Column { Column { heading, format: :general } }

// A spreadsheet would turn a serial such as 007 or 1E5 into another number.
pub fn serial_column(heading: Str) -> Column { Column { heading, format: :words } }

pub fn download(name: Str, columns: [Column], rows: [List<Text>]) {
  // Where numbers have a decimal comma, as in Chile, spreadsheets expect semicolons.
  separator: csv.Separator = if locale.decimal_mark() == "," { ';' } else { ',' }
  var sheet = csv.Writer.for_people(separator, columns.map(it => it.format))
  sheet.write_row(columns.map(it => it.heading))
  for row in rows { sheet.write_row(row) }

  // Excel needs the byte-order mark to read accents.
  Files.download(File(["\u{feff}{sheet.take_text()}"], name))
}
