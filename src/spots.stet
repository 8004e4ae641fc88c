// Researchers list the spots along a line. Naming a new owner invites them by mail, and a
// transaction can't check the mail settings, so such a mutation returns its change in `After`.
import calls { Seen }
import codec
import sha256
import server/backend { After, Staff, Tx }
import server/members { Members }
import ../share/spot { LineSpot, Place }
import ../share/survey { Distance, Name }
import ./access
import ./mail_settings
import ./people { Addressee }
import ./sensors
import ./state { Spot, State }

// The email says who the owner is. `owner_name` is only used to invite one who has no account.
pub data SpotDetails {
  distance: Distance,
  place: Place,
  owner_email: Text,
  owner_name: Name? = none,
}

// A spot's details, once its owner's address has been looked up.
pub data Listing { distance: Distance, place: Place, owner: Addressee }

fn SpotDetails.listing(self, accounts: Members) -> Listing {
  owner = people.look_up(accounts, @owner_email, @owner_name)
  Listing { distance: @distance, place: @place, owner }
}

export mutation add(_: Staff, survey_id: Text, details: SpotDetails) -> After<Addition, Int> {
  mail_settings.check_can_send()
  After(Addition { survey_id, details })
}

// Saving this returns how many spots it added.
data Addition { survey_id: Text, details: SpotDetails }

Addition is backend.Change {
  fn save(self, staff: Staff, edit db: State, edit tx: Tx) -> Int {
    addition_id = tx.new_id()
    listing = @details.listing(tx.members)
    insert(staff, edit db, edit tx, addition_id, @survey_id, listing)
    1
  }
}

// The spots that one change adds share an `addition_id`, from `tx.new_id`.
pub fn insert(
  staff: Staff,
  edit db: State,
  edit tx: Tx,
  addition_id: Str,
  survey_id: Str,
  listing: Listing,
) {
  spot = prepare(staff, edit db, edit tx, none, survey_id, listing)
  access.check_may_place(db, tx.user_id, spot)
  db.add_spot(new_spot_id(addition_id, listing.distance), spot)
}

// Owners are sent their spots' ids, and those from `tx.new_id` count up, which would tell an owner
// how many spots were pasted between two of theirs. This doesn't depend on the other rows.
fn new_spot_id(addition_id: Str, distance: Distance) -> Text {
  codec.hex(sha256.sha256("{addition_id} {distance}")[..16])
}

// A change can erase the owner's answer, so it's refused if one has come since `seen`.
// allow(mass-assignment): the answer in `seen` is only compared.
export mutation change(
  _: Staff,
  seen: Seen<LineSpot>,
  details: SpotDetails,
) -> After<Revision, ()> {
  mail_settings.check_can_send()
  After(Revision { seen, details })
}

data Revision { seen: Seen<LineSpot>, details: SpotDetails }

Revision is backend.Change {
  fn save(self, staff: Staff, edit db: State, edit tx: Tx) {
    id = @seen.value.id
    @seen.check_unchanged(access.line_spot(db, tx.members, staff, id))
    saved = access.spot(db, staff, id)
    if @details.distance != saved.distance { sensors.check_none_at(db, saved) }
    listing = @details.listing(tx.members)
    spot = prepare(staff, edit db, edit tx, id, saved.survey_id, listing)
    db.change_spot(id, spot, access.is_refused(db, staff, id))

    // This comes last, so that it sees a refusal that has just been taken off the spot.
    if spot.ground() != saved.ground() { access.check_may_place(db, tx.user_id, spot) }
  }
}

// allow(mass-assignment): the answer in `seen` is only compared.
export mutation remove(staff: Staff, edit db: State, edit tx: Tx, seen: Seen<LineSpot>) {
  id = seen.value.id
  seen.check_unchanged(access.line_spot(db, tx.members, staff, id))
  sensors.check_none_at(db, access.spot(db, staff, id))
  db.remove_spot(id, access.is_refused(db, staff, id))
}

// Checks a spot's distance and then its owner, who is invited if they're new. `id` is none for a
// new spot.
fn prepare(
  staff: Staff,
  edit db: State,
  edit tx: Tx,
  id: Str?,
  survey_id: Str,
  listing: Listing,
) -> Spot {
  check_position(staff, db, id, survey_id, listing.distance)
  owner_id = people.id_or_invite(staff, edit db, edit tx, listing.owner)
  Spot { survey_id, distance: listing.distance, place: listing.place, owner_id }
}

fn check_position(staff: Staff, db: State, id: Str?, survey_id: Str, distance: Distance) {
  length = access.survey(db, staff, survey_id).length
  if distance > length {
    fail calls.invalid(`{distance} m is past the end of the line, which is {length} m long.`)
      .with_value("distance", "{distance}")
      .with_value("length", "{length}")
  }

  if db.spots.find(it => it.position, (survey_id, distance)) is some((other_id, _))
      and other_id != id {
    fail calls.invalid(`Two spots can't both be at {distance} m.`)
      .with_value("distance", "{distance}")
  }
}
