import test_tabs { css }
import server/scenarios { checkpoint, wait }
import ./account { joined, signed_in }
import ./field_work { Field }
import ./main { play }
import ./people
import ./races { Delays, race }
import ./samples { add_valley, spot_of, spots_in }
import ./spots { SpotDetails }

fn spots_read(text: Str) -> List<SpotDetails> {
  read_rows(text).map(row => SpotDetails {
    distance: row.distance,
    place: row.place,
    owner_email: row.email,
    owner_name: Name.of(row.name),
  })
}

test "rows may have tabs, commas or semicolons, a heading and blank lines" {
  text = each(
    "400\tWell, north side\tAnn\tann@example.com",
    "Distancia;Lugar;Dueño;Correo\r\n400;Well, north side;Ann;ann@example.com\r\n;;;\r\n",
    "\n 400 ,\"Well, north side\", Ann , ann@example.com\n\n",
  )
  expect spots_read(text) == [spot_of("Ann", 400, "Well, north side")]
}

expect spots_read("5\tFundo \"El Sauce\"\tAnn\tann@example.com")[0].place == `Fundo "El Sauce"`

test "the no-break spaces that come with text from a web page are trimmed too" {
  cells = ["400\u{a0}", "\u{a0}Well", "Ann\u{a0}", "ann@example.com\u{a0}"]
  expect spots_read(cells.join(each("\t", ";"))) == [spot_of("Ann", 400, "Well")]
}

test "a row with semicolons may have more commas than that in its cells" {
  row = "400;Parcela 3, lote B, norte, junto al canal;Tapia, Rosa;rosa@example.com"
  expect spots_read(row)[0].place == "Parcela 3, lote B, norte, junto al canal"
}

table Piece | text: Str {
  word      | "canal"
  number    | "3"
  space     | " "
  comma     | ","
  semicolon | ";"
  bar       | "|"
  quote     | "\""
}

type Pieces = List<Piece> where it.size <= 16

fn wording(pieces: Pieces) -> Text { "A{pieces.map(it => it.text).join("")}z" }

test "a row of a CSV file reads back as it was written, whatever its punctuation" (
  place: Pieces,
  name: Pieces,
) {
  var file = csv.Writer.for_programs(each(',', ';', '|'))
  file.write_row(["400", wording(place), wording(name), "ann@example.com"])
  expect spots_read(file.take_text())
    == [SpotDetails { ..spot_of("ann", 400, wording(place)), owner_name: wording(name) }]
}

test "a mistake is reported with its row, and is never taken for a heading" {
  (text, reason) = each(
    ("1.200,Well,Ann,a@example.com", "Row 1 needs a distance"),
    ("far,Well,Ann,a@example.com", "Row 1 needs a distance"),
    ("5,Well,Ann,a@example.com\n\n-5,Well,Ann,a@example.com", "Row 3 needs a distance"),
    ("5,Well,Ann", "Row 1 needs four cells"),
    ("5,,Ann,a@example.com", "Row 1 needs a place"),
    ("5,\"Well,Ann,a@example.com", "Row 1 has a quotation mark"),
    (",Well,Ann,\n5,Barn,Bo,b@example.com", "Row 1 needs a distance"),
    (
      "Distance,Place,Owner,Email\nTBD,Well,Ann,TBD\n5,Barn,Bo,b@example.com",
      "Row 2 needs a distance",
    ),
    (" ", "Paste at least one row."),
  )
  expect spots_read(text) fails e and e.message.starts_with(reason)
}

test "whichever cells are left blank, no row is skipped without a word" (
  sheet: List<[Bool; 4]>,
  has_heading: Bool,
) {
  cells: [Str] = ["5", "Well", "Ann", "ann@example.com"]
  var text = if has_heading { "Distance\tPlace\tOwner\tEmail\n" } else { "" }
  for is_filled in sheet {
    text.add(List.filled_by(4, i => if is_filled[i] { cells[i] } else { "" }).join("\t") + "\n")
  }

  text.add(cells.join("\t"))
  begun = sheet.filter(is_filled => is_filled.has(true))
  if begun.all(is_filled => is_filled[0] and is_filled[1]) {
    expect spots_read(text).size == begun.size + 1
  } else {
    expect spots_read(text) fails _
  }
}

test "a paste adds all of its rows or none, and invites each owner once" with scenarios, test_tabs {
  play(() => {
    admin = signed_in("admin")
    id = add_valley(admin, [])
    tab = admin.open_tab("/surveys/{id}")
    tab.click("Paste spots")
    tab.type("Rows", "400,Well,Ann,ann@example.com\n400,Barn,,ann@example.com")
    tab.click("Add spots")
    expect tab.has_text(css("dialog"), "Two spots can't both be at 400 m.")
    expect spots_in(admin, id).is_empty() and admin.send(Server.people.list()).size == 1

    tab.type("Rows", "400,Well,Ann,ann@example.com\n800,Barn,,ann@example.com")
    tab.click("Add spots")
    expect tab.has_text(css("body"), "Added 2 spots.") and tab.is_visible("Owners (1)")
  })
}

fn owners_along(field: Field) -> List<Text> {
  field.line().spots.map(it => "{it.distance} {it.owner_name}")
}

test "a row with Bo's name and Ann's address is refused" with scenarios, test_tabs {
  (language, refusal) = each(
    (
      "en",
      "Row 2 has the name “Bo”, but ann@example.com belongs to “Ann”. Correct the row, or leave its name blank.",
    ),
    (
      "es",
      "La fila 2 tiene el nombre «Bo», pero ann@example.com es de «Ann». Corrija la fila o deje su nombre en blanco.",
    ),
  )
  play(() => {
    field = Field()
    tab = field.ines.open_tab("/surveys/{field.id}?lang={language}")
    tab.click(if language == "en" { "Paste spots" } else { "Pegar puntos" })
    tab.type(css("textarea"), "100,Well,Ann,ann@example.com\n900,Barn,Bo,ann@example.com")
    tab.click(css("dialog .primary"))
    expect tab.has_text(css("dialog"), refusal)
    expect owners_along(field) == ["300 Ann", "350 Ann", "600 Bo", "650 Cy"]
  })
}

test "a known address may have its name in another case, or no name" with scenarios {
  name = each("ANN", "")
  play(() => {
    field = Field()
    expect field.paste(["100,Well,Ann,ann@example.com", "900,Barn,{name},ann@example.com"]) == 2
    expect owners_along(field) == ["100 Ann", "300 Ann", "350 Ann", "600 Bo", "650 Cy", "900 Ann"]
  })
}

test "a new address keeps its first row's name, and a bad one is refused by row" with scenarios {
  play(() => {
    (field, since) = (Field(), checkpoint())
    rows: List<Str> = [
      "Distance,Place,Owner,Email",
      "100,Well,José Muñoz,jm@example.com",
      "200,Barn,jose  munoz,jm@example.com",
    ]
    for (address, refusal) in [
      (
        "jm@example.com",
        "Row 4 has the name “Eva Rojas”, but jm@example.com belongs to “José Muñoz”.",
      ),
      ("", "Row 4 needs an email address."),
      ("eva@", "Row 4 has “eva@”, which isn't an email address."),
    ] {
      last: Text = "900,Gate,Eva Rojas,{address}"
      expect field.paste(rows + [last[..]]) fails e and e.message.starts_with(refusal)
    }

    wait(1m)
    expect since.outgoing_calls("MAIL").is_empty() and owners_along(field).size == 4

    expect field.paste(rows) == 2
      and owners_along(field)[..2] == ["100 José Muñoz", "200 José Muñoz"]
    wait(1m)
    expect since.outgoing_calls("MAIL").size == 1
    expect since.outgoing_calls("MAIL jm@example.com").size == 1
  })
}

test "of two faults in a paste, the one that's checked first is reported" with scenarios {
  play(() => {
    field = Field()
    for (rows, refusal) in [
      (
        "100,Well,,di@example.com\n200,Barn,Bo,ann@example.com",
        "di@example.com is new here, so give their name too.",
      ),
      (
        "100,Well,Bo,ann@example.com\nfar,Barn,Bo,bo@example.com",
        "Row 2 needs a distance in whole meters, such as 1200.",
      ),
      ("1200,Well,Di,di@", "Row 1 has “di@”, which isn't an email address."),
      ("1200,Well,,di@example.com", "1200 m is past the end of the line, which is 1000 m long."),
      ("600,Well,,di@example.com", "Two spots can't both be at 600 m."),
      ("600,Well,Di,", "Row 1 needs an email address."),
    ] {
      expect field.paste([rows]) fails e and e.message == refusal
    }

    expect field.paste(["1200,Well,Bo,ann@example.com"]) fails e
      and e.message.starts_with("Row 1 has the name “Bo”")
    expect field.line().spots.size == 4
  })
}

test "of two pastes at once that give a new address different names, just one is added" (
  delays: Delays,
) with scenarios {
  set_time_limit(2m)
  play(() => {
    admin = signed_in("admin")
    id = add_valley(admin, [])
    replies = race(delays, [
      admin.new_call(Server.pasting.add_spots(id, "100,Well,Di,new@example.com")),
      admin.new_call(Server.pasting.add_spots(id, "200,Barn,Eva,new@example.com")),
    ])
    expect replies.map(reply => reply.status()).sorted() == [200, 400]
    [added] = spots_in(admin, id) else never
    expect added.owner_name == if added.distance == 100 { "Di" } else { "Eva" }
  })
}

// Spellings of one name have the same `person`, and a blank has 0. `:too_long` can't be an
// account's.
table Written | person: Int | text: Text {
  blank       | 0           | ""
  spaces      | 0           | " \u{a0}"
  ann         | 1           | "Ann"
  capitals    | 1           | "ÁNN"
  anne        | 2           | "Anne"
  jose        | 3           | "José Muñoz"
  plain       | 3           | "jose  munoz"
  decomposed  | 3           | "JOSE\u{301}\u{a0}MUN\u{303}OZ"
  first_only  | 4           | "José"
  joined_up   | 5           | "JoséMuñoz"
  too_long    | 6           | "Ann".repeat(40)
}

// Spellings of one address have the same `mailbox`, and one that's no address has 0.
table Address | mailbox: Int | text: Str {
  ann         | 1            | "ann@example.com"
  ann_upper   | 1            | "Ann@Example.com"
  jm          | 2            | "jm@example.com"
  jm_upper    | 2            | "JM@example.com"
  eva         | 3            | "eva@example.com"
  missing     | 0            | ""
  malformed   | 0            | "eva@"
}

type Sheet = List<(Written, Address)> where it.size <= 8

// Each row that should be refused is blanked in turn, until the rest can be added.
test "every pasted row goes to the person whom it names, or the first that can't is refused" (
  sheet: Sheet,
) with scenarios {
  set_time_limit(2m)
  play(() => {
    (admin, _) = (signed_in("admin"), joined("Ann"))
    (id, since) = (add_valley(admin, []), checkpoint())
    var lines =
      List.filled_by(sheet.size, i => Text("{i},Well,{sheet[i].0.text},{sheet[i].1.text}"))
    lines.push("100,Barn,,ann@example.com")

    var holders = Map<Int, Written>(), owners = List<Text>()
    holders[1] = :ann
    for i, (name, address) in sheet {
      holder = copy holders.get(address.mailbox)
      var told = List<Text>()
      if address.mailbox == 0 {
        told = ["Row {i + 1} ", "email address"]
      } else if holder is some(known) {
        if name.person != 0 and name.person != known.person {
          told = ["Row {i + 1} ", address.text, "“{name.text}”", "“{known.text}”"]
        }
      } else if name.person == 0 or name is :too_long {
        told = ["{address.text} is new here"]
      }

      if told.is_empty() {
        owners.push(holders.get_or_insert(address.mailbox, name).text)
        continue
      }

      expect admin.send(Server.pasting.add_spots(id, lines.join("\n"))) fails e
        and told.all(words => e.message.contains(words))
      expect spots_in(admin, id).is_empty()
      lines[i] = ""
    }

    _ = admin.send(Server.pasting.add_spots(id, lines.join("\n")))
    expect spots_in(admin, id).map(it => it.owner_name) == owners + [Text("Ann")]
    wait(1m)
    expect since.outgoing_calls("MAIL").size == holders.size - 1
  })
}
