// What researchers are shown of mail that the relay didn't take. field_work.tests has the line.
import test_tabs { BrowserTab, css }
import server/scenarios { PeerResponse, checkpoint, kill, set_peer, start, wait }
import ./field_work { Field }
import ./main { play }
import ./owners
import ./samples { spot_of }
import ./spots
import ../share/survey { Distance }

with scenarios, test_tabs

const rejecting: PeerResponse = :status(550)

fn Field.list(self, owner: Str, distance: Distance) {
  _ = @ines.send(Server.spots.add(@id, spot_of(owner, distance)))
}

// Emails the owner of this spot.
fn Field.email(self, distance: Int) { @ines.send(Server.owners.ask(@id, @spot(distance).owner_id)) }

// Di is invited, and Ann is asked for an answer.
fn Field.mail_di_and_ann(self) {
  @list("Di", 900)
  @list("Ann", 100)
  @email(100)
  wait(1m)
}

// The names in the rows that have these words.
fn rows_saying(tab: BrowserTab, words: Str = "Email not delivered") -> List<Text> {
  var names = List<Text>()
  for i, row in tab.texts(css("tbody tr")) {
    if row.contains(words) { names.push(tab.texts(css("tbody b"))[i]) }
  }

  names.sorted()
}

fn Field.undelivered(self) -> List<Text> {
  tab = @raul.open_tab("/surveys/{@id}?tab=owners")
  names = rows_saying(tab)
  tab.close()
  names
}

test "a rejected email shows in its owner's row, until another one is delivered" {
  set_time_limit(2m)
  play(() => {
    field = Field()
    set_peer("smtp", rejecting)
    field.mail_di_and_ann()
    expect field.undelivered() == ["Ann", "Di"]
    kill()
    start([])
    expect field.undelivered() == ["Ann", "Di"]

    set_peer("smtp", :ok)
    field.email(900)
    expect field.email(100) fails e and e.message.contains("in the last 24 hours")
    wait(1m)
    expect field.undelivered() == ["Ann"]
    wait(24h * 2)
    expect field.undelivered() == ["Ann"]
    field.email(100)
    wait(1m)
    expect field.undelivered().is_empty()
  })
}

test "an outage shows while it lasts, and afterward if the emails were given up" {
  set_time_limit(2m)
  (outage, is_given_up) = each((24h * 4, true), (1h, false))
  play(() => {
    (field, since) = (Field(), checkpoint())
    set_peer("smtp", :down)
    field.mail_di_and_ann()
    expect field.undelivered() == ["Ann", "Di"]
    wait(outage)
    expect field.undelivered() == ["Ann", "Di"]

    set_peer("smtp", :ok)
    wait(2h)
    expect field.undelivered() == if is_given_up { ["Ann", "Di"] } else { [] }
    for name in ["ann", "di"] {
      expect since.outgoing_calls("MAIL {name}@").size == if is_given_up { 0 } else { 1 }
    }
  })
}
