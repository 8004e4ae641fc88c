// Proves that owners learn nothing about other people's land, even from a count or an order.
// Nothing calls this code, and `stet prove` proves it.
part of land

// Whether two states agree on which spots are this person's, on those spots' details and answers,
// on the day that each one's sensor was laid, on the days of those that were collected from them
// there, and on the surveys that they're in. They may differ in anything else, including a serial
// and what was collected from another owner at the same spot.
spec fn have_same_land(one: State, other: State, user_id: Str) -> Bool {
  every id: Text {
    if one.spots.row(id)?.owner_id == user_id or other.spots.row(id)?.owner_id == user_id {
      one.spots.row(id) is some(spot)
        and other.spots.row(id) == spot
        and identical(one.answers.row(id), other.answers.row(id))
        and identical(one.refusals.row(spot.ground()), other.refusals.row(spot.ground()))
        and one.sensors.row(spot.position())?.laid.day
          == other.sensors.row(spot.position())?.laid.day
        and identical(access.logged_days(one, spot), access.logged_days(other, spot))
        and one.surveys.row(spot.survey_id) == other.surveys.row(spot.survey_id)
    }
  }
}

// Whatever else is saved, an owner is sent the same reply.
pub proof fn only_own_land_is_sent(user: User, now: Now, one: State, other: State) {
  require have_same_land(one, other, user.id)
  require mine(user, one, now) returns _ and mine(user, other, now) returns _
  claim mine(user, one, now) == mine(user, other, now)

  access.same_spots_make_same_holdings(one, other, user)
  held = access.holdings(one, user)
  prove every holding in held {
    identical(request_for(one, user, holding), request_for(other, user, holding))
  } by {
    same_request(user, one, other, holding)
  }

  prove identical(
    held.map(holding => request_for(one, user, holding)),
    held.map(holding => request_for(other, user, holding)),
  )
}

// Whatever else is saved, an answer is accepted or refused alike, and in the same words. That
// includes one that names a neighbor's spot, or guesses what the neighbor has said.
pub fn refusals_tell_nothing(
  user: User,
  edit one: State,
  edit other: State,
  edit tx: Tx,
  seen: Seen<ChosenSpots>,
  terms: Seen<Terms>,
  reply: Reply,
) -> ProofOnly<Bool> fails nothing {
  claim result

  spec is_alike = have_same_land(one, other, user.id) and tx.user_id == user.id
  today = calendar.today(tx.now)
  prove if is_alike {
    identical(
      reason_to_refuse(one, user, seen, terms, reply, today),
      reason_to_refuse(other, user, seen, terms, reply, today),
    )
  } by {
    same_reason(user, one, other, seen, terms, reply, today)
  }

  first = refusal_of(() => answer(user, edit one, edit tx, seen, terms, reply))
  second = refusal_of(() => answer(user, edit other, edit tx, seen, terms, reply))
  proof_only(not is_alike or identical(first, second))
}

fn refusal_of<E>(call: fn() fails E) -> E? {
  call() catch refusal { return refusal }
  none
}

proof fn same_request(user: User, one: State, other: State, holding: Holding) {
  require have_same_land(one, other, user.id) and is_held_by(holding, one, user.id)
  claim identical(request_for(one, user, holding), request_for(other, user, holding))

  prove every id in holding.spot_ids {
    identical(own_spot(one, user, id), own_spot(other, user, id))
  }

  prove identical(
    holding.spot_ids.map(id => own_spot(one, user, id)),
    holding.spot_ids.map(id => own_spot(other, user, id)),
  )

  prove every id in holding.spot_ids {
    identical(own_sensor(one, user, id), own_sensor(other, user, id))
  }

  prove identical(
    holding.spot_ids.filter_map(id => own_sensor(one, user, id)),
    holding.spot_ids.filter_map(id => own_sensor(other, user, id)),
  )

  prove every id in holding.spot_ids { identical(logged_past(one, id), logged_past(other, id)) }

  flat_map_same(
    holding.spot_ids,
    id => logged_past(one, id),
    holding.spot_ids,
    id => logged_past(other, id),
  )
}

proof fn same_reason(
  user: User,
  one: State,
  other: State,
  seen: Seen<ChosenSpots>,
  terms: Seen<Terms>,
  reply: Reply,
  today: Date,
) {
  require have_same_land(one, other, user.id)
  claim identical(
    reason_to_refuse(one, user, seen, terms, reply, today),
    reason_to_refuse(other, user, seen, terms, reply, today),
  )
}
