// Keeps how the latest try at mailing each person an invitation or a request for answers ended. The
// queues only log a failure, and researchers would wait for an answer that can't come.
import logging
import server/members { Member }
import server/rules
import ./mail_settings { Mailer }
import ./state { database, MailTry }

// If this fails, its job is tried again, as with Mailer.send_from_job.
pub fn send(mailer: Mailer, member: Member, subject: Str, text: Str) {
  began = Clock.now()
  mailer.send_from_job(member.name, subject, text) catch failure {
    record(member.id, MailTry { began, has_failed: true })
    fail failure
  }

  // Failing now would send the mail again.
  record(member.id, MailTry { began, has_failed: false }) catch e {
    logging.warn("an email was sent, but that couldn't be saved: {e}")
  }
}

// A try that has run out of time has been canceled, and that has to be saved too.
fn record(member_id: Str, ended: MailTry) {
  as_cleanup(() => database.change(rules.no_caller(), (db, tx) => {
    tx.allow_when_full()

    // A try can hang for minutes, and end after a newer one.
    is_overtaken =
      db.mail_tries.get(member_id) is some(saved) and ended.began < saved.began <= tx.now
    if not is_overtaken and tx.members.get(member_id) is not none {
      db.mail_tries.put(member_id, ended)
    }
  }))
}
