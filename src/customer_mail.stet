// Sends the mail about customers' requests. release_notices.stet and decline_notices.stet each
// queue their notices, and put them into words.
import smtp
import server/jobs
import server/mail
import ./mail_settings { Mailer }
import ./state { database }

// `text` is followed by a link to the customer's requests.
pub data News { customer_id: Text, subject: Text, text: Text }

// Mails each notice in the queue, until the server stops. account_mail.stet logs what's wrong with
// the settings.
pub fn send_all<Q: jobs.Queue>(queue: Q, news_in: concurrent fn(Q.Value) -> News) {
  (mailer, site_url) = (mail_settings.mailer(), mail_settings.site_url()) catch _ { return }
  queue.run_calls(database, :one_peer, job => {
    send(mailer, site_url, job.idempotency_key, news_in(job.value))
  })
}

// If this fails, its job is tried again.
fn send(mailer: Mailer, site_url: Href, idempotency_key: Str, news: News) {
  customer = database.members().get(news.customer_id) else return
  if customer.disabled { return }
  address = smtp.Address.parse_international(customer.name) else return

  link: Href = "{site_url}/requests"
  message = smtp.Mail {
    sender: smtp.Mailbox { name: "", address: mailer.sender },
    to: [smtp.Mailbox { name: "", address }],
    subject: news.subject,
    text: "{news.text}\n\n{link}\n",
  }

  jobs.require_sent(mail.try_send_smtp(mailer.relay, idempotency_key, message))
}
