// The mail that asks an owner for their answers. It's queued in the change that asks for it, so
// it's still sent if the server restarts or the relay is down.
import error
import json { Json }
import smtp
import server/jobs
import server/mail
import server/saved_state { Tx }
import ../share/survey { Survey }
import ./mail_settings { Mailer }
import ./state { database }

data Letter { survey_id: Text, owner_id: Text }

Letter is Json { is_saved = true }

data Letters {}

Letters is jobs.Queue {
  name = "letters"
  Value = Letter
}

pub fn queue(edit tx: Tx, survey_id: Str, owner_id: Str) {
  Letters {}.add(edit tx, survey_id, Letter { survey_id, owner_id })
}

// Runs until the server stops. account_mail.send_links logs what's wrong with the settings.
pub fn send_queued() {
  (mailer, site_url) = (mail_settings.mailer(), mail_settings.site_url()) catch _ { return }
  Letters {}.run_calls(database, :one_peer, job => send(mailer, site_url, job.value))
}

fn send(mailer: Mailer, site_url: Href, letter: Letter) {
  survey = database.state().surveys.get(letter.survey_id) else return
  owner = database.members().get(letter.owner_id) else return
  address =
    smtp.Address.parse_international(owner.name) else fail jobs.give_up(error.other("bad address"))
  message = smtp.Mail {
    sender: smtp.Mailbox { name: "", address: mailer.sender },
    to: [smtp.Mailbox { name: "", address }],
    subject: "¿Podemos instalar sensores en su terreno? / May we place sensors on your land?",
    text: text_for(survey, site_url),
  }

  with mail.Transport = mailer.relay { jobs.require_sent(mail.try_send("", message)) }
}

// The server doesn't know which language someone reads, so the mail has both.
fn text_for(survey: Survey, site_url: Href) -> Text {
  link: Href = "{site_url}/land"
  (first, last) = (survey.period.first, survey.period.last)
  """
    El estudio sísmico «{survey.name}» le pide permiso para instalar sensores en su terreno, del {first} al {last}. Usted puede autorizar o rechazar cada punto.

    The earthquake imaging survey “{survey.name}” asks for permission to place sensors on your land, from {first} to {last}. You can allow or refuse each spot.

    {link}

    {survey.contact}
    """
}
