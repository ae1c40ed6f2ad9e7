// Mails customers when designers decline characters that their requests need. Each hears of just
// their own characters, since the rest could show what someone else has asked for.
import json { Json }
import server/backend { Staff, Tx }
import server/jobs
import ../share/characters
import ../share/visibility
import ./access
import ./customer_mail { News }
import ./decline { Decline }
import ./progress
import ./request { Request }
import ./state { State }

const max_listed = 20

// This holds all that the mail says, so that every try sends the same one. `more` counts the
// characters that didn't fit in `listed`.
data DeclineNotice {
  customer_id: Text,
  font_name: Text,
  listed: List<Char>,
  more: Int,
  reason: Text,
  requests: Int,
}

DeclineNotice is Json { is_saved = true }

data DeclineNotices {}

DeclineNotices is jobs.Queue {
  name = "decline_notices"
  Value = DeclineNotice
}

// Queues one mail for each customer with a request for the font that `decline` holds back.
pub fn add(
  designer: Staff,
  db: State,
  edit tx: Tx,
  font_id: Str,
  font_name: Str,
  decline: Decline,
) {
  for notice in notices_for(designer, db, font_id, font_name, decline) {
    DeclineNotices {}.add(edit tx, notice.customer_id, notice)
  }
}

fn notices_for(
  designer: Staff,
  db: State,
  font_id: Str,
  font_name: Str,
  decline: Decline,
) -> List<DeclineNotice> {
  // A customer has one exactly if they aren't disabled and have a request that's held back.
  claim every id: Text {
    result.any(notice => notice.customer_id == id)
      == (db.disabled.row(id) is none
        and any request in db.asked_by(id, font_id) { is_held_back(request, decline) })
  }

  claim every j, later in result {
    every i in 0..j { result[i].customer_id != later.customer_id }
  }

  claim every notice in result {
    is_notice(notice, db.asked_by(notice.customer_id, font_id), font_name, decline)
  }

  // Nobody is told of a character that only someone else has asked for, or is told of none.
  claim every notice in result {
    not notice.listed.is_empty() and every c in notice.listed {
      any request in db.asked_by(notice.customer_id, font_id) {
        progress.needs(request.details.text, c)
      }
    }
  }

  customers = access.customers_for(db, designer, font_id)
  var found = List<DeclineNotice>()
  for customer_id in customers {
    invariant every id: Text {
      found.any(notice => notice.customer_id == id)
        == (customers.has(id)
          and not _rest.has(id)
          and any request in db.asked_by(id, font_id) { is_held_back(request, decline) })
    }

    requests = access.requests_from(db, designer, font_id, customer_id)
    if notice_for(customer_id, requests, font_name, decline) is some(notice) { found.push(notice) }
  }

  found
}

fn notice_for(
  customer_id: Str,
  requests: [Request],
  font_name: Str,
  decline: Decline,
) -> DeclineNotice? {
  claim (result is not none) == any request in requests { is_held_back(request, decline) }
  claim if result is some(notice) {
    notice.customer_id == customer_id and is_notice(notice, requests, font_name, decline)
  }

  var found = Set<Char>(), held_back = 0
  for at, request in requests {
    invariant held_back == requests[..at].count(it => is_held_back(it, decline))
    invariant every c: Char {
      found.has(c)
        == (decline.characters.has(c)
          and any i in 0..at { progress.needs(requests[i].details.text, c) })
    }

    declined = declined_in(request.details.text, decline)
    prove if declined.size > 0 { declined.has(declined[0]) and is_held_back(request, decline) }
    prove declined.is_empty() == not is_held_back(request, decline)
    if not declined.is_empty() { held_back += 1 }
    found.extend(declined)
  }

  if held_back == 0 { return none }
  needed = characters.in_order(found)
  prove are_needed(needed, requests, decline)
  listed = needed.first_items(max_listed)
  DeclineNotice {
    customer_id,
    font_name,
    listed,
    more: needed.size - listed.size,
    reason: decline.reason,
    requests: held_back,
  }
}

fn declined_in(text: Str, decline: Decline) -> List<Char> {
  claim every c: Char {
    result.has(c) == (progress.needs(text, c) and decline.characters.has(c))
  }

  characters.needed_for(text).filter(character => decline.characters.has(character))
}

pub fn send_all() { customer_mail.send_all(DeclineNotices {}, news_in) }

fn news_in(notice: DeclineNotice) -> News {
  var lines = notice.listed.map(line_for)
  if notice.more > 0 { lines.push("and {notice.more.with_commas()} more") }
  text = """
    We've decided not to draw these characters for {notice.font_name}:

    {lines.join("\n")}

    Our reason:

    {notice.reason}

    This holds back {notice.requests} of your requests.
    """
  News { customer_id: notice.customer_id, subject: "We've declined some characters", text }
}

fn line_for(character: Char) -> Text {
  code = characters.code_of(character)
  if visibility.needs_code(character) { code } else { "{character} {code}" }
}

// ## What the claims mean

spec fn is_held_back(request: Request, decline: Decline) -> Bool {
  any c in decline.characters { progress.needs(request.details.text, c) }
}

// It has the first 20 of the declined characters that the requests need, and exact counts.
spec fn is_notice(
  notice: DeclineNotice,
  requests: [Request],
  font_name: Str,
  decline: Decline,
) -> Bool {
  notice.font_name == font_name
    and notice.reason == decline.reason
    and notice.requests == requests.count(request => is_held_back(request, decline))
    and any needed: List<Char> {
      are_needed(needed, requests, decline)
        and notice.listed == needed[..min(20, needed.size)]
        and notice.more == max(0, needed.size - 20)
    }
}

spec fn are_needed(needed: [Char], requests: [Request], decline: Decline) -> Bool {
  characters.is_in_order(needed) and every c: Char {
    needed.has(c)
      == (decline.characters.has(c)
        and any request in requests { progress.needs(request.details.text, c) })
  }
}
