// Sends mail by these settings:
// - SMTP: the mail relay's HOST:PORT. It has to offer TLS, unless it needs no login and has a local
//   address, such as 10.0.0.5 or mail.internal. To print each mail instead, on your own machine,
//   set it to log. `stet run` does that by itself if none of these is set.
// - SMTP_LOGIN: user:password@HOST, if the relay needs a login.
// - MAIL_FROM: the sender's address.
// - SITE_URL: where a mail's links lead, such as https://app.example.com.
//
// If they're incomplete, the server still starts, so that owners can answer. It sends no mail at
// all, and what's queued waits for a start that has them.
import calls
import error
import logging
import settings
import smtp
import web
import server/jobs
import server/mail

pub type Mailer { relay: mail.Relay, sender: smtp.Address, pub readonly site_url: Href }

// The one Mailer for all the jobs that send mail, or none, with a warning that says what's wrong.
pub fn mailer_for_jobs() -> Mailer? {
  read_settings() catch e {
    logging.warn("nobody can join, be invited or reset a password, since mail can't be sent: {e}")
    none
  }
}

// Keeps someone from waiting for a mail that can't come.
pub fn check_can_send() {
  _ = read_settings() catch _ { fail calls.forbidden("This site can't send email yet.") }
}

// Fails if a setting is missing or wrong, with a message that names it.
fn read_settings() -> Mailer {
  relay = relay_from_settings()
  sender = Env.get("MAIL_FROM") else if prints_mail() { "app@example.com" } else { "" }
  address = smtp.Address.parse(sender)
    else fail error.new(500, "mail: set MAIL_FROM to the sender's address, such as app@example.com")

  Mailer { relay, sender: address, site_url: site_url_from_settings() }
}

// If this fails, its job is tried again. Only pass a `key` if every try sends the same mail.
pub fn Mailer.send_from_job(self, to: Str, subject: Str, text: Str, key: Str = "") {
  address = smtp.Address.parse_international(to) else fail jobs.give_up(error.other("bad address"))
  message = smtp.Mail {
    sender: smtp.Mailbox { name: "", address: @sender },
    to: [smtp.Mailbox { name: "", address }],
    subject,
    text,
  }

  with mail.Transport = @relay { jobs.require_sent(mail.try_send(key, message)) }
}

fn site_url_from_settings() -> Href {
  url = settings.url("SITE_URL") catch invalid { fail error.other("mail: {invalid}") }
  if url is some(public_url) { return "{public_url}" }
  if not prints_mail() {
    fail error.new(500, "mail: set SITE_URL to this app's address, for links in mail")
  }

  port = settings.port("PORT") catch invalid { fail error.other("mail: {invalid}") }
  base: Text = "http://127.0.0.1:{port else 8080}"
  web.join_url(base, "/")
}

fn prints_mail() -> Bool { has_no_settings() or Env.get("SMTP") == "log" }

fn has_no_settings() -> Bool {
  not (settings.has("SMTP")
    or settings.has("SMTP_LOGIN")
    or settings.has("MAIL_FROM")
    or settings.has("SITE_URL"))
}

fn relay_from_settings() -> mail.Relay {
  if has_no_settings() { return mail.log_relay("SMTP") }
  if settings.has("SMTP_LOGIN") { return mail.relay("SMTP").with_login_from_env("SMTP_LOGIN") }

  // relay_plain fails for a relay on any other machine.
  mail.relay_plain("SMTP") catch _ { mail.relay("SMTP") }
}
