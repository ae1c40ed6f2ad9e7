// Mails customers when a release fulfills their requests. The mail has none of their text.
import json { Json }
import smtp
import server/backend { Tx }
import server/jobs
import server/mail
import ./access { OwnedRequest }
import ./font { Font }
import ./mail_settings { Mailer }
import ./progress
import ./state { database }

data Notice { customer_id: Text, font_name: Text, version: Text, requests: Int }

Notice is Json { is_saved = true }

data Notices {}

Notices is jobs.Queue {
  name = "notices"
  Value = Notice
}

// Queues one mail for each customer with a request that `after` fulfills and `before` didn't.
pub fn add(edit tx: Tx, requests: [OwnedRequest], before: Font, after: Font) {
  var counts = Map<Text, Int>()
  for owned in requests {
    if can_set(after, owned) and not can_set(before, owned) {
      counts.get_or_insert(owned.customer_id, 0) += 1
    }
  }

  version = after.latest_version() else panic("it has just been published")
  for customer_id, count in counts {
    notice = Notice { customer_id, font_name: after.details.name, version, requests: count }
    Notices {}.add(edit tx, customer_id, notice)
  }
}

fn can_set(font: Font, owned: OwnedRequest) -> Bool {
  progress.missing_from(font, owned.request.details.text).is_empty()
}

// Runs until the server stops. account_mail.stet logs what's wrong with the settings.
pub fn send_all() {
  (mailer, site_url) = (mail_settings.mailer(), mail_settings.site_url()) catch _ { return }
  Notices {}.run_calls(database, :one_peer, job => send(mailer, site_url, job))
}

fn send(mailer: Mailer, site_url: Href, job: jobs.Job<Notice>) {
  Notice { customer_id, font_name, version, requests } = job.value
  news = "{font_name} {version} is out, and fulfills {requests} of your requests."
  send_news(mailer, site_url, job.idempotency_key, customer_id, "Your characters are ready", news)
}

// Mails `news` to a customer, with a link to their requests. If this fails, its job is tried again.
pub fn send_news(
  mailer: Mailer,
  site_url: Href,
  idempotency_key: Str,
  customer_id: Str,
  subject: Str,
  news: Str,
) {
  customer = database.members().get(customer_id) else return
  if customer.disabled { return }
  address = smtp.Address.parse_international(customer.name) else return

  link: Href = "{site_url}/requests"
  message = smtp.Mail {
    sender: smtp.Mailbox { name: "", address: mailer.sender },
    to: [smtp.Mailbox { name: "", address }],
    subject,
    text: "{news}\n\n{link}\n",
  }

  jobs.require_sent(mail.try_send_smtp(mailer.relay, idempotency_key, message))
}
