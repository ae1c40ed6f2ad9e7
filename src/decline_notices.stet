// Mails customers when designers decline characters that their requests need. Each hears of just
// their own characters, since the rest could show what someone else has asked for.
import json { Json }
import server/backend { Staff, Tx }
import server/jobs
import ../share/characters
import ../share/typed_list
import ./access
import ./decline { Decline }
import ./mail_settings
import ./notices
import ./request { Request }
import ./state { State, database }

const max_listed = 20

// This holds all that the mail says, so that every try sends the same one. `more` counts the
// characters that didn't fit in `listed`.
data DeclineNotice {
  customer_id: Text,
  font_name: Text,
  listed: List<Char>,
  more: Int,
  reason: Text,
  requests: Int,
}

DeclineNotice is Json { is_saved = true }

data DeclineNotices {}

DeclineNotices is jobs.Queue {
  name = "decline_notices"
  Value = DeclineNotice
}

// Queues one mail for each customer with a request for the font that `decline` holds back.
pub fn add(
  designer: Staff,
  db: State,
  edit tx: Tx,
  font_id: Str,
  font_name: Str,
  decline: Decline,
) {
  for customer_id in access.customers_for(db, designer, font_id) {
    requests = access.requests_from(db, designer, font_id, customer_id)
    if notice_for(customer_id, requests, font_name, decline) is some(notice) {
      DeclineNotices {}.add(edit tx, customer_id, notice)
    }
  }
}

fn notice_for(
  customer_id: Str,
  requests: [Request],
  font_name: Str,
  decline: Decline,
) -> DeclineNotice? {
  held_back = requests
    .map(request => declined_in(request.details.text, decline))
    .filter(declined => not declined.is_empty())
  if held_back.is_empty() { return none }

  needed = characters.in_order(Set.of(held_back.flat_map(declined => copy declined)))
  listed = needed.first_items(max_listed)
  DeclineNotice {
    customer_id,
    font_name,
    listed,
    more: needed.size - listed.size,
    reason: decline.reason,
    requests: held_back.size,
  }
}

fn declined_in(text: Str, decline: Decline) -> List<Char> {
  characters.needed_for(text).filter(character => decline.characters.has(character))
}

// Runs until the server stops. account_mail.stet logs what's wrong with the settings.
pub fn send_all() {
  (mailer, site_url) = (mail_settings.mailer(), mail_settings.site_url()) catch _ { return }
  DeclineNotices {}.run_calls(database, :one_peer, job => {
    (customer_id, news) = (job.value.customer_id, news_in(job.value))
    notices.send_news(mailer, site_url, job.idempotency_key, customer_id, subject, news)
  })
}

const subject = "We've declined some characters"

fn news_in(notice: DeclineNotice) -> Text {
  var lines = notice.listed.map(line_for)
  if notice.more > 0 { lines.push("and {notice.more.with_commas()} more") }
  """
    We've decided not to draw these characters for {notice.font_name}:

    {lines.join("\n")}

    Our reason:

    {notice.reason}

    This holds back {notice.requests} of your requests.
    """
}

fn line_for(character: Char) -> Text {
  code = characters.code_of(character)
  if typed_list.stands_alone(character) { "{character} {code}" } else { code }
}
