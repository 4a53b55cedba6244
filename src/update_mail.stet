// Mails each update to its member, who may not be looking when they're moved.
import error
import logging
import smtp
import server/jobs { Queue }
import server/mail
import server/rules
import ./mail_settings { Mailer }
import ./state { database, UpdateKey, UpdateMails }

// Runs until the server stops. If the settings are wrong, account_mail.stet logs why.
pub fn send_all() {
  (mailer, site_url) = (mail_settings.mailer(), mail_settings.site_url()) catch _ { return }
  UpdateMails {}.run(
    database,
    :one_peer,
    job => send_or_give_up(mailer, site_url, job),
    (db, tx, done, _) => db.mail_next_update(edit tx, done),
  )
}

// If this fails, it's called again later. It doesn't leave giving up to the queue, which wouldn't
// go on to the member's next update.
fn send_or_give_up(mailer: Mailer, site_url: Href, job: jobs.Job<UpdateKey>) {
  outcome = send(mailer, site_url, job) catch e {
    if not job.is_last_try { fail e }
    :undeliverable(e)
  }

  if outcome is :undeliverable(reason) { logging.error("gave up on mailing an update: {reason}") }
}

// It's `skipped` if the update isn't meant to be mailed, and `undeliverable` if it can't be.
type Outcome = sent | skipped | undeliverable(error.Error)

// Fails if another try might work.
fn send(mailer: Mailer, site_url: Href, job: jobs.Job<UpdateKey>) -> Outcome {
  member = database.members().get(job.value.member_id) else return :skipped
  if member.disabled { return :skipped }

  update = database.state().update_to_mail(job) else return :skipped
  address = smtp.Address.parse_international(member.name)
    else return :undeliverable(error.other("bad address"))

  // Mail can come late, so it points to the page, which is always right.
  link: Href = "{site_url}/requests"
  message = smtp.Mail {
    sender: smtp.Mailbox { name: "", address: mailer.sender },
    to: [smtp.Mailbox { name: "", address }],
    subject: update.headline,
    text: "{update.text}\n\nTo see where you stand now, or to give up a place:\n{link}\n",
  }

  allowance =
    database.change(rules.no_caller(), (db, tx) => db.use_allowance(job.value, update.at, tx.now))
  if allowance is :refused { return :skipped }

  // The job's own key comes from the job before it, so after a restore it could be another mail's.
  verdict = mail.try_send_smtp(mailer.relay, job.value.id, message)
  if allowance is :used(day) and verdict is :retry(_) | :busy(_) {
    database.change(rules.no_caller(), (db, _) => db.give_back_allowance(job.value, day))
  }

  if verdict is :give_up(reason, _) { return :undeliverable(reason) }
  jobs.require_sent(verdict)
  :sent
}
