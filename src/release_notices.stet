// Mails customers when a release fulfills their requests. The mail has none of their text.
import json { Json }
import server/backend { Tx }
import server/jobs
import ./access { OwnedRequest }
import ./customer_mail { News }
import ./font { Font }
import ./progress

data ReleaseNotice { customer_id: Text, font_name: Text, version: Text, requests: Int }

ReleaseNotice is Json { is_saved = true }

data ReleaseNotices {}

ReleaseNotices is jobs.Queue {
  name = "notices"  // Waiting mail is saved under this, so another name would leave it unsent.
  Value = ReleaseNotice
}

// Queues one mail for each customer with a request that `after` fulfills and `before` didn't.
pub fn add(edit tx: Tx, requests: [OwnedRequest], before: Font, after: Font) {
  var counts = Map<Text, Int>()
  for owned in requests {
    if can_set(after, owned) and not can_set(before, owned) {
      counts.get_or_insert(owned.customer_id, 0) += 1
    }
  }

  version = after.latest_version() else panic("it has just been published")
  for customer_id, count in counts {
    notice = ReleaseNotice { customer_id, font_name: after.details.name, version, requests: count }
    ReleaseNotices {}.add(edit tx, customer_id, notice)
  }
}

fn can_set(font: Font, owned: OwnedRequest) -> Bool {
  progress.missing_from(font, owned.request.details.text).is_empty()
}

pub fn send_all() { customer_mail.send_all(ReleaseNotices {}, news_in) }

fn news_in(notice: ReleaseNotice) -> News {
  ReleaseNotice { customer_id, font_name, version, requests } = notice
  text = "{font_name} {version} is out, and fulfills {requests} of your requests."
  News { customer_id, subject: "Your characters are ready", text }
}
