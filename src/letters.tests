// A letter can wait for days while the mail relay is down, and much can change meanwhile.
import calls { Edit, Seen }
import server/scenarios { checkpoint, set_peer, wait }
import ../share/period { days }
import ./account { joined, signed_in }
import ./main { play }
import ./owners
import ./people
import ./samples { add_valley, answering, spot_of, spots_in, valley }
import ./spots
import ./surveys

with scenarios

test "an owner who refuses while their letter is waiting isn't sent it" {
  play(() => {
    (admin, ann) = (signed_in("admin"), joined("ann"))
    id = add_valley(admin, [spot_of("ann", 400)])
    set_peer("smtp", :down)
    since = checkpoint()
    admin.send(Server.owners.ask(id, spots_in(admin, id)[0].owner_id))
    wait(1s)
    ann.send(answering(ann, [400], :refuse))
    set_peer("smtp", :ok)
    wait(30m)
    expect since.outgoing_calls("MAIL ann@example.com").size == 0
  })
}

test "an owner isn't sent a waiting letter about a spot that has moved back to their refusal" {
  play(() => {
    (admin, ann) = (signed_in("admin"), joined("ann"))
    id = add_valley(admin, [spot_of("ann", 400)])
    ann.send(answering(ann, [400], :refuse))
    admin.send(Server.spots.change(Seen.of(spots_in(admin, id)[0]), spot_of("ann", 401)))
    set_peer("smtp", :down)
    since = checkpoint()
    admin.send(Server.owners.ask(id, spots_in(admin, id)[0].owner_id))
    wait(1s)
    admin.send(Server.spots.change(Seen.of(spots_in(admin, id)[0]), spot_of("ann", 400)))
    set_peer("smtp", :ok)
    wait(30m)
    expect since.outgoing_calls("MAIL ann@example.com").size == 0
  })
}

type Reaction = silence | refusal | permission | other_dates
type Obstacle = nothing | spot_given_away | account_disabled | survey_over

test "after an outage, an owner gets one letter if they could still be asked, and otherwise none" {
  set_time_limit(5m)
  (reaction, obstacle, is_asked_again) = (each(Reaction.all), each(Obstacle.all), each(false, true))
  play(() => {
    (admin, ann, _) = (signed_in("admin"), joined("ann"), joined("bo"))
    id = add_valley(admin, [spot_of("ann", 400), spot_of("bo", 800)])
    _ = add_valley(admin, [spot_of("ann", 900)])
    soon = Survey { ..valley(), period: days("03-01", "03-02") }
    _ = admin.send(Server.surveys.update(id, Edit.of(valley(), soon)))
    ann_id = copy spots_in(admin, id)[0].owner_id

    set_peer("smtp", :down)
    since = checkpoint()
    admin.send(Server.owners.ask(id, ann_id))
    wait(24h)
    if is_asked_again { admin.send(Server.owners.ask(id, ann_id)) }
    match reaction {
      :silence => {}
      :refusal => ann.send(answering(ann, [400], :refuse))
      :permission => ann.send(answering(ann, [400], :allow([soon.period])))
      :other_dates => ann.send(answering(ann, [400], :allow([days("03-02", "03-09")])))
    }

    match obstacle {
      :nothing => {}
      :spot_given_away =>
        admin.send(Server.spots.change(Seen.of(spots_in(admin, id)[0]), spot_of("bo", 400)))
      :account_disabled => admin.send(Server.people.set_disabled(ann_id, true))
      :survey_over => wait(24h)
    }

    set_peer("smtp", :ok)
    wait(30m)

    is_wanted = reaction is :silence | :other_dates and obstacle is :nothing
    expect since.outgoing_calls("MAIL ann@example.com").size == if is_wanted { 1 } else { 0 }
  })
}
