// Adding many spots at once, from rows that are pasted out of a spreadsheet.
import calls
import csv
import email { Email }
import text_search
import unicode
import server/backend { After, Staff, Tx }
import server/members { Members }
import ../share/spot { Place }
import ../share/survey { Distance, Name }
import ./account
import ./mail_settings
import ./spots { SpotDetails }
import ./state { State }

// Adds every row or none, and returns how many.
export mutation add_spots(_: Staff, survey_id: Text, rows: Text) -> After<Paste, Int> {
  mail_settings.check_can_send()
  After(Paste { survey_id, rows: read_rows(rows) })
}

// `name` is as it was pasted, since `details` leaves out one that's too long for an account.
data Row { number: Text, name: Text, details: SpotDetails }

data Paste { survey_id: Text, rows: List<Row> }

Paste is backend.Change {
  fn save(self, staff: Staff, edit db: State, edit tx: Tx) -> Int {
    addition_id = tx.new_id()
    for row in @rows {
      // An earlier row's new owner has an account by now.
      check_owner(db, tx.members, row)
      spots.insert(staff, edit db, edit tx, addition_id, @survey_id, row.details)
    }

    @rows.size
  }
}

fn check_owner(db: State, accounts: Members, row: Row) {
  address = row.details.owner_email
  if accounts.by_name(address) is some(member) {
    known = account.name_of(db, member.id)
    if not row.name.is_empty() and plain_words(row.name) != plain_words(known) {
      fail calls.invalid(
        `Row {row} has the name “{name}”, but {email} belongs to “{known}”. Correct the row, or leave its name blank.`
      )
        .with_value("row", row.number)
        .with_value("name", row.name)
        .with_value("email", address)
        .with_value("known", known)
    }
  } else if address.is_empty() {
    fail calls.invalid(`Row {row} needs an email address.`).with_value("row", row.number)
  } else if Email.read(address) is none {
    fail calls.invalid(`Row {row} has “{email}”, which isn't an email address.`)
      .with_value("row", row.number)
      .with_value("email", address)
  }
}

// A name without its case, accents, tildes or extra spaces.
fn plain_words(name: Str) -> Text { unicode.words(text_search.fold(name)).join(" ") }

fn read_rows(text: Str) -> List<Row> {
  var listed = List<Row>(), is_first = true
  for index, line in text.lines() {
    cells = split_cells(line, index + 1)
    if cells.all(cell => cell.is_empty()) { continue }
    if not (is_first and is_heading(cells)) { listed.push(read_row(cells, "{index + 1}")) }
    is_first = false
  }

  if listed.is_empty() { fail calls.invalid("Paste at least one row.") }
  listed
}

// A heading names all four columns, and has nothing that could be a distance or an email.
fn is_heading(cells: [Text]) -> Bool {
  cells.size == 4
    and not cells.any(
      cell => cell.is_empty() or cell.has('@') or cell.bytes.any(it => it.is_digit())
    )
}

// A spreadsheet copies cells with tabs between them, and doesn't escape a quote in one.
fn split_cells(line: Str, row: Int) -> List<Text> {
  if line.has('\t') {
    return line.split('\t').list().map(cell => Text(unicode.trim(cell)))
  }

  // A place or a name may have any of these marks in it, but the last one is just before the email.
  separator: csv.Separator = match line.bytes.last_where(it => it is ',' | ';' | '|') {
    some(';') => ';'
    some('|') => '|'
    else => ','
  }

  parsed = csv.rows(line, separator) catch _ {
    fail calls.invalid(`Row {row} has a quotation mark out of place.`).with_value("row", "{row}")
  }

  parsed.flat_map(cells => cells.map(cell => Text(unicode.trim(cell))))
}

fn read_row(cells: [Text], row: Str) -> Row {
  [meters, described, name, owner_email] = cells
    else fail calls.invalid(`Row {row} needs four cells: distance, place, owner and email.`)
      .with_value("row", row)

  // 1.200 means different things in Spanish and in English, so it isn't guessed at.
  distance = Distance.of(meters.to_int() else -1)
    else fail calls.invalid(`Row {row} needs a distance in whole meters, such as 1200.`)
      .with_value("row", row)

  place = Place.of(described)
    else fail calls.invalid(`Row {row} needs a place, of up to 200 characters.`)
      .with_value("row", row)

  details = SpotDetails { distance, place, owner_email, owner_name: Name.of(name) }
  Row { number: row, name, details }
}
