// Adding many spots at once, from rows that are pasted out of a spreadsheet.
import calls
import csv
import text_search
import unicode
import server/backend { After, Staff, Tx }
import ../share/spot { Place }
import ../share/survey { Distance, Name }
import ./account
import ./mail_settings
import ./people { Addressee }
import ./spots { Listing }
import ./state { State }

// Adds every row or none, and returns how many. Only the first fault is reported, in this order:
// 1. `read_rows` goes through all the rows, for a stray quotation mark, four cells, a distance and
//    a place.
// 2. Each row in turn is then checked by `check_name_and_address`, and added by `spots.insert`.
//    That refuses a distance that's past the end or taken, then a new owner with no name, and last
//    a researcher's own spot where someone else has refused.
export mutation add_spots(_: Staff, survey_id: Text, rows: Text) -> After<Paste, Int> {
  mail_settings.check_can_send()
  After(Paste { survey_id, rows: read_rows(rows) })
}

// `name` may be blank, or too long for an account.
data Row { number: Int, distance: Distance, place: Place, name: Text, email: Text }

data Paste { survey_id: Text, rows: List<Row> }

Paste is backend.Change {
  fn save(self, staff: Staff, edit db: State, edit tx: Tx) -> Int {
    addition_id = tx.new_id()
    for row in @rows {
      // An earlier row's new owner has an account by now.
      owner = people.look_up(tx.members, row.email, Name.of(row.name))
      check_name_and_address(db, row, owner)
      listing = Listing { distance: row.distance, place: row.place, owner }
      spots.insert(staff, edit db, edit tx, addition_id, @survey_id, listing)
    }

    @rows.size
  }
}

// Refuses a row whose address is nobody's, or belongs to someone with another name.
fn check_name_and_address(db: State, row: Row, owner: Addressee) {
  match owner {
    :known(id) => {
      known = account.name_of(db, id)
      if not row.name.is_empty() and plain_words(row.name) != plain_words(known) {
        fail calls.invalid(
          `Row {row} has the name “{name}”, but {email} belongs to “{known}”. Correct the row, or leave its name blank.`
        )
          .with_value("row", "{row.number}")
          .with_value("name", row.name)
          .with_value("email", row.email)
          .with_value("known", known)
      }
    }
    :malformed("") =>
      fail calls.invalid(`Row {row} needs an email address.`).with_value("row", "{row.number}")
    :malformed(address) => fail calls.invalid(
      `Row {row} has “{email}”, which isn't an email address.`
    )
      .with_value("row", "{row.number}")
      .with_value("email", address)
    :new(_, _) => {}
  }
}

// A name without its case, accents, tildes or extra spaces.
fn plain_words(name: Str) -> Text { unicode.words(text_search.fold(name)).join(" ") }

fn read_rows(text: Str) -> List<Row> {
  var listed = List<Row>(), is_first = true
  for index, line in text.lines() {
    number = index + 1
    cells = split_cells(line, number)
    if cells.all(cell => cell.is_empty()) { continue }
    if not (is_first and is_heading(cells)) { listed.push(read_row(cells, number)) }
    is_first = false
  }

  if listed.is_empty() { fail calls.invalid("Paste at least one row.") }
  listed
}

// A heading names all four columns, and has nothing that could be a distance or an email.
fn is_heading(cells: [Text]) -> Bool {
  cells.size == 4
    and not cells.any(
      cell => cell.is_empty() or cell.has('@') or cell.bytes.any(it => it.is_digit())
    )
}

// A spreadsheet copies cells with tabs between them, and doesn't escape a quote in one.
fn split_cells(line: Str, row: Int) -> List<Text> {
  if line.has('\t') {
    return line.split('\t').list().map(cell => Text(unicode.trim(cell)))
  }

  // A place or a name may have any of these marks in it, but the last one is just before the email.
  separator: csv.Separator = match line.bytes.last_where(it => it is ',' | ';' | '|') {
    some(';') => ';'
    some('|') => '|'
    else => ','
  }

  parsed = csv.rows(line, separator) catch _ {
    fail calls.invalid(`Row {row} has a quotation mark out of place.`).with_value("row", "{row}")
  }

  parsed.flat_map(cells => cells.map(cell => Text(unicode.trim(cell))))
}

fn read_row(cells: [Text], row: Int) -> Row {
  [meters, described, name, email] = cells
    else fail calls.invalid(`Row {row} needs four cells: distance, place, owner and email.`)
      .with_value("row", "{row}")

  // 1.200 means different things in Spanish and in English, so it isn't guessed at.
  distance = Distance.of(meters.to_int() else -1)
    else fail calls.invalid(`Row {row} needs a distance in whole meters, such as 1200.`)
      .with_value("row", "{row}")

  place = Place.of(described)
    else fail calls.invalid(`Row {row} needs a place, of up to 200 characters.`)
      .with_value("row", "{row}")

  Row { number: row, distance, place, name, email }
}
