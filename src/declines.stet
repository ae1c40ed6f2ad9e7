// Designers decline characters, and can change their minds.
import calls { Seen }
import server/backend { Staff, Tx }
import ../share/characters
import ./access
import ./account
import ./decline { Decline, Reason }
import ./decline_notices
import ./progress
import ./releases
import ./state { State }

pub data Decision { characters: List<Char>, reason: Text }

// `requests` is how many of them need one of its characters.
pub data ListedDecline { decision: Decision, designer: Text, declined_at: Moment, requests: Int }

// Gives the newest first.
export query list(designer: Staff, db: State, font_id: Text) -> List<ListedDecline> {
  asked = access.requests_for(db, designer, font_id)
  needs = asked.map(owned => characters.needed_for(owned.request.details.text))
  db.declines_for(font_id).reversed().map(saved => ListedDecline {
    decision: decision_in(saved),
    designer: account.name_of(db, saved.designer_id),
    declined_at: saved.declined_at,
    requests: needs.count(needed => needed.any(character => saved.characters.has(character))),
  })
}

fn decision_in(saved: Decline) -> Decision {
  Decision { characters: characters.in_order(saved.characters), reason: saved.reason }
}

// This skips what's published or already declined, so it never replaces a colleague's reason.
export mutation add(
  designer: Staff,
  edit db: State,
  edit tx: Tx,
  font_id: Text,
  list: Text,
  reason: Reason,
) {
  // Declining changes no font, so it can't fulfill a request.
  claim identical(db, State { ..old db, declines: db.declines })
  claim db.declines.differs_only_at((old db).declines, font_id)

  // It declines all of the list that the font lacks, and nothing else.
  claim if succeeds and releases.read_list(list) returns listed {
    db.fonts.row(font_id) is some(font) and every c: Char {
      progress.is_declined(db.declines_for(font_id), c)
        == (progress.is_declined((old db).declines_for(font_id), c)
          or (listed.has(c) and not font.has(c)))
    }
  }

  // The earlier declines stand, and the new one has this reason and none of their characters.
  claim if succeeds {
    (earlier, later) = ((old db).declines_for(font_id), db.declines_for(font_id))
    later.last() is some(added)
      and identical(later[..later.size - 1], earlier)
      and added.reason == reason
      and every c in added.characters {
        not progress.is_declined(earlier, c) and not db.is_gathered(font_id, c)
      }
  }

  // Mail is queued once, for just the decline that's saved, and not at all for one that's refused.
  claim decline_notices.add.calls.size == if succeeds { 1 } else { 0 }
  claim if succeeds {
    every decline_notices.add(_, seen, _, mailed_font_id, font_name, mailed) returned _ {
      identical(seen, old db)
        and mailed_font_id == font_id
        and db.fonts.row(font_id)?.details.name == font_name
        and identical(db.declines_for(font_id).last(), some(mailed))
    }
  }

  font = access.font_to_work_on(db, designer, font_id)
  var declines = db.declines_for(font_id)
  refused =
    releases.read_list(list).filter(c => not font.has(c) and not decline.covers(declines, c))
  if refused.is_empty() {
    fail calls.invalid("That has already been published or declined.", field: "list")
  }

  if refused.has_any(access.unreleased(db, designer, font_id)) {
    fail calls.invalid("Some of that is in the next release. Take it out first.", field: "list")
  }

  added = Decline { characters: refused, reason, declined_at: tx.now, designer_id: designer.id }
  decline_notices.add(designer, db, edit tx, font_id, font.details.name, added)
  declines.push(added)
  db.declines.put(font_id, declines)
}

// Puts a decline's characters back in the ranking.
export mutation reconsider(designer: Staff, edit db: State, font_id: Text, seen: Seen<Decision>) {
  _ = access.font_to_work_on(db, designer, font_id)
  declines = db.declines_for(font_id)
  saved = declines.first_where(it => seen.value.characters.any(c => it.characters.has(c)))
    else fail calls.not_found("That’s no longer declined.")
  seen.check_unchanged(decision_in(saved))
  db.declines.put(font_id, decline.without(declines, saved.characters))
}
