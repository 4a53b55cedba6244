// Mails each notice to its member, who may not be looking when they're moved.
import error
import smtp
import server/jobs { Queue }
import server/mail
import ./mail_settings { Mailer }
import ./state { database, NoticeKey, NoticeMails }

// Runs until the server stops. If the settings are wrong, account_mail.stet logs why.
pub fn send_all() {
  (mailer, site_url) = (mail_settings.mailer(), mail_settings.site_url()) catch _ { return }
  NoticeMails {}.run_calls(database, :one_peer, job => send(mailer, site_url, job))
}

// If this fails, it's called again later.
fn send(mailer: Mailer, site_url: Href, job: jobs.Job<NoticeKey>) {
  member = database.members().get(job.value.member_id) else return
  if member.disabled { return }

  notice = database.state().notice_to_mail(job) else return
  address =
    smtp.Address.parse_international(member.name) else fail jobs.give_up(error.other("bad address"))

  // Mail can come late or out of order, so it points to the page, which is always right.
  link: Href = "{site_url}/requests"
  message = smtp.Mail {
    sender: smtp.Mailbox { name: "", address: mailer.sender },
    to: [smtp.Mailbox { name: "", address }],
    subject: notice.headline,
    text: "{notice.text}\n\nTo see where you stand now, or to give up a place:\n{link}\n",
  }

  jobs.require_sent(mail.try_send_smtp(mailer.relay, job.idempotency_key, message))
}
