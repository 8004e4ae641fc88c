// What researchers are shown of mail that the relay didn't take. field_work.tests has the line.
import test_tabs { BrowserTab, css }
import server/scenarios {
  PeerResponse, anonymous, becomes_true, checkpoint, kill, set_peer, start, wait,
}
import ./account { joined, signed_in }
import ./field_work { Field, answer }
import ./main { play }
import ./owners
import ./pasting
import ./reset
import ./samples { add_valley, all_april, spot_of, spots_in }

with scenarios, test_tabs

const rejecting: PeerResponse = :status(550)

// Di is invited, and Ann is asked for an answer.
fn mail_di_and_ann(field: Field) {
  field.add(spot_of("Di", 900))
  field.add(spot_of("Ann", 100))
  field.email_owner(100)
  wait(1m)
}

// The names in the rows that have these words.
fn rows_saying(tab: BrowserTab, words: Str = "Email not delivered") -> List<Text> {
  var names = List<Text>()
  for i, row in tab.texts(css("tbody tr")) {
    if row.contains(words) { names.push(tab.texts(css("tbody b"))[i]) }
  }

  names.sorted()
}

fn undelivered(field: Field) -> List<Text> {
  tab = field.raul.open_tab("/surveys/{field.id}?tab=owners")
  names = rows_saying(tab)
  tab.close()
  names
}

test "a rejected email shows in its owner's row, until another one is delivered" {
  set_time_limit(2m)
  play(() => {
    field = Field()
    set_peer("smtp", rejecting)
    mail_di_and_ann(field)
    expect undelivered(field) == ["Ann", "Di"]
    kill()
    start([])
    expect undelivered(field) == ["Ann", "Di"]

    set_peer("smtp", :ok)
    field.email_owner(900)
    expect field.email_owner(100) fails e and e.message.contains("in the last 24 hours")
    wait(1m)
    expect undelivered(field) == ["Ann"]
    wait(24h * 2)
    expect undelivered(field) == ["Ann"]
    field.email_owner(100)
    wait(1m)
    expect undelivered(field).is_empty()
  })
}

test "a rejected email still shows after its owner has signed in and answered" {
  play(() => {
    field = Field()
    set_peer("smtp", rejecting)
    field.add(spot_of("Ann", 100))
    field.email_owner(100)
    wait(1m)
    set_peer("smtp", :ok)
    answer(signed_in("Ann"), [100], all_april())
    wait(24h * 2)
    tab = field.open("owners")
    expect rows_saying(tab) == ["Ann"] and rows_saying(tab, "Send email").is_empty()
  })
}

test "an outage shows while it lasts, and afterward if the emails were given up" {
  set_time_limit(2m)
  (outage, is_given_up) = each((24h * 4, true), (1h, false))
  play(() => {
    (field, since) = (Field(), checkpoint())
    set_peer("smtp", :down)
    mail_di_and_ann(field)
    expect undelivered(field) == ["Ann", "Di"]
    wait(outage)
    expect undelivered(field) == ["Ann", "Di"]

    set_peer("smtp", :ok)
    wait(2h)
    expect undelivered(field) == if is_given_up { ["Ann", "Di"] } else { [] }
    for name in ["ann", "di"] {
      expect since.outgoing_calls("MAIL {name}@").size == if is_given_up { 0 } else { 1 }
    }
  })
}

test "an open page follows the tries, in Spanish too" {
  play(() => {
    field = Field()
    tab = field.raul.open_tab("/surveys/{field.id}?tab=owners&lang=es")
    set_peer("smtp", :down)
    mail_di_and_ann(field)
    expect rows_saying(tab, "Correo no entregado") == ["Ann", "Di"]
    set_peer("smtp", :ok)
    expect becomes_true(10m, () => rows_saying(tab, "Correo no entregado").is_empty())
  })
}

test "every owner in a long paste is marked while the relay is down" {
  play(() => {
    admin = signed_in("admin")
    id = add_valley(admin, [])
    set_peer("smtp", :down)
    rows = List.filled_by(40, i => Text("{i},Well,Owner,owner{i}@example.com"))
    _ = admin.send(Server.pasting.add_spots(id, rows.join("\n")))
    wait(10m)
    expect admin.send(Server.owners.list(id)).count(it => it.is_undelivered) == 40
    set_peer("smtp", :ok)
    wait(2h)
    expect admin.send(Server.owners.list(id)).count(it => it.is_undelivered) == 0
  })
}

test "a try that ends after a newer one doesn't count" {
  (first, second, expected) = each<(PeerResponse, PeerResponse, List<Text>)>(
    (:stall, :ok, []),
    (:slow(5m), rejecting, ["Di"]),
  )
  play(() => {
    field = Field()
    set_peer("smtp", first)
    field.add(spot_of("Di", 900))
    wait(1m)
    set_peer("smtp", second)
    field.email_owner(900)
    wait(1h)
    expect undelivered(field) == expected
  })
}

test "a researcher's email about collecting sooner doesn't count for their land" {
  play(() => {
    field = Field()
    field.lay("S2", 600)
    set_peer("smtp", rejecting)
    field.add(spot_of("Ines", 100))
    field.add(spot_of("Raul", 200))
    field.email_owner(100)
    answer(field.bo, [600], :refuse)
    wait(1m)
    expect undelivered(field) == ["Ines"]

    since = checkpoint()
    set_peer("smtp", :ok)
    wait(1h)
    expect since.outgoing_calls("MAIL ines@").size == 1 and undelivered(field) == ["Ines"]
  })
}

table Relay | response: PeerResponse | takes_mail: Bool {
  working   | :ok                    | true
  slow      | :slow(2m)              | true
  rejecting | :status(550)           | false
  deferring | :status(451)           | false
  down      | :down                  | false
  hanging   | :stall                 | false
  dropping  | :drop                  | false
}

// Di hasn't accepted her invitation, so she's sent another for either reason. Ann has an account.
type Mailing = ask_di | reset_di | ask_ann | reset_ann

type Rounds = List<(Mailing, Relay, Bool)> where it.size <= 4

// In each round the relay is mended after a while, so only a rejection lasts until the next day.
test "however a try ends, a row says so just while its owner's latest one has failed" (
  rounds: Rounds,
) {
  set_time_limit(5m)
  play(() => {
    (admin, _) = (signed_in("admin"), joined("ann"))
    ids = [0, 1].map(_ => add_valley(admin, [spot_of("ann", 100), spot_of("di", 200)]))
    listed = spots_in(admin, ids[0])
    var has_failed = [false, false]
    wait(1h)

    for (mailing, relay, is_restarted) in rounds {
      set_peer("smtp", relay.response, optional: true)
      at = if mailing is :ask_ann | :reset_ann { 0 } else { 1 }
      if mailing is :ask_ann | :ask_di {
        admin.send(Server.owners.ask(ids[0], listed[at].owner_id))
      } else {
        anonymous().send(Server.reset.send_link("{listed[at].owner_name}@example.com"))
      }

      for is_mended in [false, true] {
        if is_mended { set_peer("smtp", :ok, optional: true) }
        wait(if is_mended { 24h } else { 20m })
        if is_restarted and is_mended {
          kill()
          start([])
        }

        if mailing is not :reset_ann {
          has_failed[at] = if is_mended { relay is :rejecting } else { not relay.takes_mail }
        }

        expect admin.send(Server.owners.list(ids[1])).map(it => it.is_undelivered) == has_failed
      }
    }
  })
}
