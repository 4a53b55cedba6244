// Mails each notice to its member, who may not be looking when they're moved.
import error
import smtp
import server/jobs { Queue }
import server/mail
import ./mail_settings { Mailer }
import ./state { database, NoticeKey, NoticeMails }

// Runs until the server stops. If the settings are wrong, account_mail.stet logs why.
pub fn send_all() {
  (mailer, site_url) = (mail_settings.mailer(), mail_settings.site_url()) catch _ { return }
  NoticeMails {}.run(
    database,
    :one_peer,
    job => send(mailer, site_url, job),
    (db, tx, key, is_sent) => {
      if is_sent { db.count_mail(edit tx, key.member_id) }
    },
    // So that each of a member's mails is counted before their next is begun.
    options: jobs.Options { max_concurrent_per_owner: 1 },
  )
}

// Returns false if the notice isn't to be mailed. If this fails, it's called again later.
fn send(mailer: Mailer, site_url: Href, job: jobs.Job<NoticeKey>) -> Bool {
  member = database.members().get(job.value.member_id) else return false
  if member.disabled or not database.state().may_mail(member.id, Clock.now()) { return false }

  notice = database.state().notice_to_mail(job) else return false
  address =
    smtp.Address.parse_international(member.name) else fail jobs.give_up(error.other("bad address"))

  // Mail can come late or out of order, so it points to the page, which is always right.
  link: Href = "{site_url}/requests"
  message = smtp.Mail {
    sender: smtp.Mailbox { name: "", address: mailer.sender },
    to: [smtp.Mailbox { name: "", address }],
    subject: notice.headline,
    text: "{notice.text}\n\nTo see where you stand now, or to give up a place:\n{link}\n",
  }

  jobs.require_sent(mail.try_send_smtp(mailer.relay, job.idempotency_key, message))
  true
}
