// The mail that asks an owner for their answers. It's queued in the change that asks for it, so
// it's still sent if the server restarts or the relay is down.
import calls
import json { Json }
import server/jobs
import server/members { Member }
import server/private_rows
import server/saved_state { Tx }
import ../share/period { Period }
import ../share/permission { Standing, standing_ignoring_account }
import ../share/spanish
import ../share/survey { Survey }
import ./calendar
import ./deliveries
import ./mail_settings { Mailer }
import ./state { database, State }

data Letter { survey_id: Text, owner_id: Text }

Letter is Json { is_saved = true }

data Letters {}

Letters is jobs.Queue {
  name = "letters"
  Value = Letter
}

// `standings` are those of the owner's spots in this survey.
pub fn reason_not_to_send(
  owner: Member,
  survey: Survey,
  standings: [Standing],
  now: Moment,
) -> calls.CallError? {
  // Nobody is pressed about a refusal.
  claim (result is none)
    == (not owner.disabled
      and calendar.today(now) <= survey.period.last
      and any it in standings { it is :unanswered | :other_dates })

  if survey.period.is_over(calendar.today(now)) {
    return calls.invalid("Those dates have already passed.")
  }

  if owner.disabled { return calls.invalid("That owner's account is disabled.") }
  if not standings.any(it => it is :unanswered | :other_dates) {
    return calls.invalid("That owner has nothing left to answer.")
  }

  none
}

// This replaces any letter about the same survey that's still waiting to go to them.
pub fn queue(edit tx: Tx, survey_id: Str, owner_id: Str) {
  addressee: Text = "{survey_id} {owner_id}"
  Letters {}.remove_for(edit tx, addressee)
  Letters {}.add(edit tx, addressee, Letter { survey_id, owner_id })
}

// Runs until the server stops.
pub fn send_queued(mailer: Mailer) {
  Letters {}.run_calls(database, :one_peer, job => send(mailer, job.value))
}

fn send(mailer: Mailer, letter: Letter) {
  db = database.state()
  survey = db.surveys.get(letter.survey_id) else return
  owner = database.members().get(letter.owner_id) else return

  // The letter may have waited for days, so it's checked again.
  standings = standings_for(db, letter, survey.period)
  if reason_not_to_send(owner, survey, standings, Clock.now()) is not none { return }

  subject = "¿Podemos instalar sensores en su terreno? / May we place sensors on your land?"
  deliveries.send(mailer, owner, subject, text_for(survey, mailer.site_url))
}

// A job has no user to pass to access.open_answer, so this reads as the owner whom it's writing to.
fn standings_for(db: State, letter: Letter, period: Period) -> List<Standing> {
  reader = private_rows.read_as(letter.owner_id)
  var standings = List<Standing>()
  for (id, spot) in db.spots.all_with_key(it => it.owner, letter.owner_id).to_list() {
    if spot.survey_id != letter.survey_id { continue }
    stored = db.answer_for(id)
    standings.push(standing_ignoring_account(stored?.read(reader), period).if_enabled())
  }

  standings
}

// The server doesn't know which language someone reads, so the mail has both.
fn text_for(survey: Survey, site_url: Href) -> Text {
  link: Href = "{site_url}/land"
  (first, last) = (survey.period.first, survey.period.last)
  """
    El estudio sísmico «{survey.name}» le pide permiso para instalar sensores en su terreno, del {spanish.date(first)} al {spanish.date(last)}. Usted puede autorizar o rechazar cada punto.

    The earthquake imaging survey “{survey.name}” asks for permission to place sensors on your land, from {first} to {last}. You can allow or refuse each spot.

    {link}

    {survey.contact}
    """
}
