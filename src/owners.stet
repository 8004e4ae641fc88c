// The owners along a line, and asking them by mail for the answers that are missing.
import calls
import server/backend { After, Now, Staff, Tx }
import server/members { Member }
import server/password_reset
import ../share/spot { LineSpot }
import ../share/survey { Survey }
import ./access
import ./account
import ./letters
import ./mail_settings
import ./state { database, State }

pub data Owner {
  key id: Text,
  name: Text,
  email: Text,
  is_invited: Bool,
  is_disabled: Bool,
  asked_at: Moment?,
  is_undelivered: Bool,  // The latest try at mailing them, for any survey, has failed.
  may_ask: Bool,
}

// In the order of their first spots. Accounts aren't part of the State, so this doesn't take `db`.
export query list(staff: Staff, now: Now, survey_id: Text) -> List<Owner> {
  (db, accounts) = (database.state(), database.members())
  survey = access.survey(db, staff, survey_id)
  by_owner(access.line_spots(db, accounts, staff, survey_id)).map((id, own_spots) => {
    member = accounts.get(id) else panic("a spot's owner has an account")
    asked_at = db.asked.get((survey_id, id))
    Owner {
      id,
      name: account.name_of(db, id),
      email: member.name,
      is_invited: member.invited,
      is_disabled: member.disabled,
      asked_at,
      is_undelivered: db.mail_tries.get(id)?.has_failed == true,
      may_ask: reason_not_to_ask(staff, member, survey, own_spots, asked_at, now) is none,
    }
  })
}

fn by_owner(spots: [LineSpot]) -> Map<Text, List<LineSpot>> {
  var groups = Map<Text, List<LineSpot>>()
  for spot in spots { groups.get_or_insert(spot.owner_id, []).push(spot) }
  groups
}

fn reason_not_to_ask(
  staff: Staff,
  member: Member,
  survey: Survey,
  own_spots: [LineSpot],
  asked_at: Moment?,
  now: Moment,
) -> calls.CallError? {
  // Nobody is pressed about a refusal, or asked twice in a day.
  claim if result is none {
    any spot in own_spots { spot.standing(survey.period) is :unanswered | :other_dates }
  }

  claim if result is none and asked_at is some(last) { now - last >= 24h }

  standings = own_spots.map(spot => spot.standing(survey.period))
  if letters.reason_not_to_send(member, survey, standings, now) is some(reason) { return reason }
  if asked_at is some(last) and now - last < 24h {
    return calls.invalid("That owner has already been emailed in the last 24 hours.")
  }

  if member.invited and not access.may_manage(staff, member) {
    return calls.forbidden("You aren't allowed to do that.")
  }

  none
}

export mutation ask(_: Staff, survey_id: Text, owner_id: Text) -> After<Asking, ()> {
  mail_settings.check_can_send()
  After(Asking { survey_id, owner_id })
}

data Asking { survey_id: Text, owner_id: Text }

Asking is backend.Change {
  fn save(self, staff: Staff, edit db: State, edit tx: Tx) {
    survey = access.survey(db, staff, @survey_id)
    member = tx.members.get(@owner_id) else fail calls.not_found()
    own_spots = access.line_spots(db, tx.members, staff, @survey_id)
      .filter(spot => spot.owner_id == @owner_id)
    asked_at = db.asked.get((@survey_id, @owner_id))
    if reason_not_to_ask(staff, member, survey, own_spots, asked_at, tx.now) is some(refusal) {
      fail refusal
    }

    db.asked.put((@survey_id, @owner_id), tx.now)

    // Someone who hasn't chosen a password can't sign in, and their first link may have expired.
    if member.invited {
      _ = password_reset.invite(edit tx, member.name, members.as_staff(staff), database)
    } else {
      letters.queue(edit tx, @survey_id, @owner_id)
    }
  }
}
