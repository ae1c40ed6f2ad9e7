// What the server saves, and the rules that it follows. Rows are held in memory, and each change is
// synced to a log on disk before the reply is sent.
import server/members
import server/private_rows { Private }
import server/saved_state
import server/store
import ../share/visibility { counts_as_writing }
import ./decline { Decline }
import ./font { Font }
import ./request { Request, RequestIndexes }
import ./roles { Role }

// A form shows the message that follows each `where`.
pub type UserName = Text
  where it.chars.any(counts_as_writing) and it.char_count() <= 100,
    "Enter a name of up to 100 characters."

pub data Name { text: UserName }

pub Name is store.Row {
  version = 2

  // A name was once saved as plain text, which could be nothing but invisible characters.
  fn upgrade(take old: Text) -> Name { Name { text: UserName.of(old) else no_name } }
}

const no_name: UserName = "No name"

pub type State {
  // By user id. Show these to others, and not email addresses.
  pub names: store.Table<Text, Name> = store.Table(),
  // When each disabled account was disabled, by user id.
  pub disabled: store.Table<Text, Moment> = store.Table(),
  pub fonts: store.Table<Text, Font> = store.Table(),  // by id
  // The characters that are gathered for each font's next release, by the font's id.
  pub unreleased: store.Table<Text, Private<Set<Char>>> = store.Table(),
  pub declines: store.Table<Text, List<Decline>> = store.Table(),  // by the font's id
  // By id. Each is owned by its customer.
  pub requests: store.Table<Text, Private<Request>, store.InMemory, RequestIndexes> = store.Table(),
}

pub State is store.Tables

// The owner of the private rows that all designers share. No account has this id.
pub const foundry = "the foundry"

pub fn State.set_unreleased(edit self, font_id: Str, take characters: Set<Char>) {
  @unreleased.put(font_id, Private(foundry, characters))
}

pub fn State.declines_for(self, font_id: Str) -> List<Decline> {
  claim if @declines.row(font_id) is some(saved) {
    identical(result, saved)
  } else {
    result.is_empty()
  }

  @declines.get(font_id) else []
}

// Gives the ids of the requests that designers see for a font. It holds one row at a time, so that
// disabled accounts' requests take up none of a call's memory, however long they are.
pub fn State.counted_ids(self, font_id: Str) -> List<Text> {
  spec counted = @counted_requests(font_id)
  claim result.size == counted.size
  claim every i, id in result { id == counted[i].0 }

  ids = @requests.all_with_key(it => it.font, font_id).keys()
  prove every id: Text {
    @requests.rows_with(it => it.font, font_id).has(id)
      == (@requests.row(id) is some(stored) and inside(stored).font_id == font_id)
  }

  kept = ids.filter(id => @requests.get(id) is some(stored) and not @disabled.has(stored.owner))
  spec wanted = counted.map(row => row.0)
  prove every i in 1..counted.size { counted[i - 1].0 < counted[i].0 }
  prove every i in 1..wanted.size { wanted[i - 1] < wanted[i] }
  prove every id in kept { wanted.has(id) }
  prove every id in wanted { kept.has(id) }
  proof same_members_sorted(kept, wanted, (a, b) => a < b)
  kept
}

// Gives rows that are still private, with their ids. src/access.stet opens them.
pub fn State.requests_by(self, customer_id: Str) -> List<(Text, Private<Request>)> {
  claim identical(result, @requests.entries().filter(row => row.1.owner == customer_id))

  rows = @requests.all_with_key(it => it.customer, customer_id).to_list()
  proof walk_is_filter(self, rows, stored => stored.owner == customer_id)
  rows
}

// Counts a customer's requests in all fonts. It reads only the index, so no flood is too large.
pub fn State.request_count(self, customer_id: Str) -> Int {
  @requests.count_by(it => it.customer, customer_id)
}

proof fn walk_is_filter(
  db: State,
  rows: [(Text, Private<Request>)],
  keeps: fn(Private<Request>) -> Bool,
) {
  require every i in 1..rows.size { rows[i - 1].0 < rows[i].0 }
  require every row in rows {
    identical(db.requests.row(row.0), some(row.1)) and keeps(row.1)
  }

  require every id: Text {
    if db.requests.row(id) is some(stored) and keeps(stored) { rows.any(row => row.0 == id) }
  }

  spec kept = db.requests.entries().filter(row => keeps(row.1))
  claim identical(rows, kept)

  prove every row in kept {
    any it in rows { identical(it, row) }
  }

  prove every row in rows {
    any it in kept { identical(it, row) }
  }

  proof same_members_sorted(rows, kept, (a, b) => a.0 < b.0)
}

// ## For claims, which can look inside any private row

pub spec fn inside<T>(stored: Private<T>) -> T {
  stored.read(private_rows.read_as(stored.owner)) else never
}

pub spec fn State.is_published(self, font_id: Text) -> Bool {
  @fonts.row(font_id) is some(font) and font.releases.size > 0
}

// Whether the character is in the font's next release.
pub spec fn State.is_gathered(self, font_id: Text, character: Char) -> Bool {
  @unreleased.row(font_id) is some(stored) and inside(stored).has(character)
}

// The requests that designers see for a font, with their ids.
pub spec fn State.counted_requests(self, font_id: Text) -> List<(Text, Private<Request>)> {
  @requests.entries()
    .filter(row => inside(row.1).font_id == font_id)
    .filter(row => @disabled.row(row.1.owner) is none)
}

// A customer's requests for a font.
pub spec fn State.asked_by(self, customer_id: Text, font_id: Text) -> List<Request> {
  @requests.entries()
    .filter(row => row.1.owner == customer_id)
    .map(row => inside(row.1))
    .filter(request => request.font_id == font_id)
}

pub const database = saved_state.Database<State>.new()

// Users sign in with an email address that they've shown is theirs. Their session is in a cookie.
pub const store_options: saved_state.Options = saved_state.Options {
  members: members.Options {
    token_transport: :cookie,
    names: :confirmed_emails,
    // So that an admin who leaves can be removed by another. Any admin can then demote or disable
    // the rest, as README.md says.
    top_role: Role.admin.rank(),
  },
}

pub State is saved_state.Stored {
  keeps_members = true
  keeps_jobs = true
  staff_role = Role.designer.rank()  // The lowest rank for an export that takes `Staff`.

  // This runs after every change, whichever mutation, job or sign-up made it. If a rule is broken,
  // nothing is saved. Each `proved require` has `stet prove` show that no mutation breaks its rule.
  fn rules(before: State, after: State, edit tx: saved_state.Tx) {
    State { names, disabled, fonts, unreleased, declines, requests } = after
    is_designer = tx.role >= Role.designer.rank()

    only_own_name = names.all_changes(before.names, (member_id, _, _) => member_id == tx.user_id)
    tx.guard_rule("only staff can set someone else's name", only_own_name or is_designer)

    same_disabled = disabled.all_changes(before.disabled, (_, _, _) => false)
    tx.guard_rule("only staff can disable someone", is_designer or same_disabled)

    same_fonts = fonts.all_changes(before.fonts, (_, _, _) => false)
      and unreleased.all_changes(before.unreleased, (_, _, _) => false)
      and declines.all_changes(before.declines, (_, _, _) => false)
    kept_fonts = tx.keeps_rule("only designers change fonts", is_designer or same_fonts)
    proved require kept_fonts

    history_stands = fonts.all_changes(before.fonts, (_, old_font, new_font) => {
      earlier = old_font else return true
      later = new_font else return not earlier.is_published()
      font.keeps_history(earlier.releases, later.releases)
    })

    kept_history = tx.keeps_rule("a release stays as it was, apart from strikes", history_stands)
    proved require kept_history

    only_gathered = fonts.all_changes(before.fonts, (font_id, old_font, new_font) => {
      (count, later) = (old_font?.releases.size else 0, new_font else return true)
      if later.releases.size <= count { return true }
      added = later.releases[count]
      later.releases.size == count + 1
        and not added.characters.is_empty()
        and added.struck.is_empty()
        and before.unreleased.get(font_id) == some(Private(foundry, added.characters))
        and not unreleased.has(font_id)
    })

    kept_gathered = tx.keeps_rule("a new release is just what had been gathered", only_gathered)
    proved require kept_gathered

    only_own_requests = requests.all_old_rows(before.requests, row => row.owner == tx.user_id)
      and requests.all_new_values(before.requests, row => row.owner, id => id == tx.user_id)
    kept_requests = tx.keeps_rule("only its customer makes or changes a request", only_own_requests)
    proved require kept_requests
  }
}
