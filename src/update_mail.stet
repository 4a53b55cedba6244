// Mails each notice to its member, who may not be looking when they're moved.
import error
import smtp
import server/jobs { Queue }
import server/mail
import server/rules
import ./mail_settings { Mailer }
import ./state { database, NoticeKey, NoticeMails }

// Runs until the server stops. If the settings are wrong, account_mail.stet logs why.
pub fn send_all() {
  (mailer, site_url) = (mail_settings.mailer(), mail_settings.site_url()) catch _ { return }

  // Otherwise a notice could be refused for want of a slot that's about to be given back.
  one_at_a_time = jobs.Options { max_concurrent_per_owner: 1 }
  NoticeMails {}.run_calls(database, :one_peer, job => send(mailer, site_url, job), one_at_a_time)
}

// If this fails, it's called again later.
fn send(mailer: Mailer, site_url: Href, job: jobs.Job<NoticeKey>) {
  member = database.members().get(job.value.member_id) else return
  if member.disabled { return }

  notice = database.state().notice_to_mail(job) else return
  address =
    smtp.Address.parse_international(member.name) else fail jobs.give_up(error.other("bad address"))

  // Mail can come late or out of order, so it points to the page, which is always right.
  link: Href = "{site_url}/requests"
  message = smtp.Mail {
    sender: smtp.Mailbox { name: "", address: mailer.sender },
    to: [smtp.Mailbox { name: "", address }],
    subject: notice.headline,
    text: "{notice.text}\n\nTo see where you stand now, or to give up a place:\n{link}\n",
  }

  slot =
    database.change(rules.no_caller(), (db, tx) => db.take_mail_slot(job.value, notice.at, tx.now))
  if slot is :refused { return }

  verdict = mail.try_send_smtp(mailer.relay, job.idempotency_key, message)
  if slot is :taken(day) and verdict is :retry(_) | :busy(_) {
    database.change(rules.no_caller(), (db, _) => db.give_back_mail_slot(job.value, day))
  }

  jobs.require_sent(verdict)
}
