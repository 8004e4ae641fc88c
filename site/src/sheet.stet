// Downloading rows as a spreadsheet.
import browser
import csv { ColumnFormat }
import locale

pub fn download(name: Str, rows: [List<Text>], serial_column: Size) {
  // A spreadsheet would turn a serial such as 007 or 1E5 into another number.
  var formats = List.filled(serial_column, ColumnFormat.general)
  formats.push(:words)

  // Where numbers have a decimal comma, as in Chile, spreadsheets expect semicolons.
  var sheet = csv.Writer.for_people(if locale.decimal_mark() == "," { ';' } else { ',' }, formats)
  for row in rows { sheet.write_row(row) }

  // Excel needs the byte-order mark to read accents.
  Files.download(File(["\u{feff}{sheet.take_text()}"], name))
}
