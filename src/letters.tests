// A letter can wait for days while the mail relay is down, and much can change meanwhile.
import server/scenarios { checkpoint, set_peer, wait }
import ./account { joined, signed_in }
import ./main { play }
import ./owners
import ./samples { add_valley, answering, spot_of, spots_in }

with scenarios

test "an owner who refuses while their letter is waiting isn't sent it" {
  play(() => {
    (admin, ann) = (signed_in("admin"), joined("ann"))
    id = add_valley(admin, [spot_of("ann", 400)])
    set_peer("smtp", :down)
    since = checkpoint()
    admin.send(Server.owners.ask(id, spots_in(admin, id)[0].owner_id))
    wait(1s)
    ann.send(answering(ann, [400], :refuse))
    set_peer("smtp", :ok)
    wait(30m)
    expect since.outgoing_calls("MAIL ann@example.com").size == 0
  })
}
