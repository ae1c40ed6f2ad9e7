// Takes random steps on the real server and on a plain model of NOTES.md, and compares all that
// customers and designers then read. The model uses none of the server's code.
import calls { Edit, Seen }
import extra/data_table { Query }
import server/scenarios { Checkpoint, Reply, TestClient, checkpoint, kill, start, wait }
import ./declines { Decision }
import ./desk { Totals }
import ./helpers { ask, invited, joined, mails_to, published_font, signed_in, spelled, tern_mail }
import ./inbox
import ./main { play }
import ./people
import ./planning
import ./plans
import ./progress { Progress }
import ./releases
import ./request { RequestDetails }
import ./requests

with scenarios

// With so few characters, steps often meet. These are in Unicode's order, and the last is a twin of
// the Greek capital. É, Ø and ω only come from plans.
const alphabet: List<Char> = ['É', 'Ø', 'é', 'ø', 'Ŋ', 'ŋ', '\u{3a9}', 'ω', '\u{2126}']

table Letters | text: Str {
  e           | "é"
  o           | "ø"
  capital     | "Ŋ"
  small       | "ŋ"
  both_cases  | "Ŋŋ"
  vowels      | "éø"
  three       | "øŊŋ"
  omega       | "\u{3a9}"
  ohm         | "\u{2126}"
}

type Customer = ann | bo

// A customer edits or withdraws their oldest request, and a designer reconsiders the oldest
// decline.
type Step =
  | ask(Customer, Letters)
  | rewrite(Customer, Letters)
  | withdraw(Customer)
  | gather(Letters)
  | gather_plan(both_cases: Bool, is_whole: Bool)
  | take_out(Letters)
  | publish
  | release(Letters)
  | strike(Letters)
  | decline(Letters)
  | reconsider
  | disable_or_enable_cy
  | crash

type Steps = List<Step> where it.size <= 16

// ## The model

data Asked { id: Text, customer: Text, details: RequestDetails, first_release: Size }

data Model {
  releases: List<List<Char>> = [[]],  // versions 1.0, 1.1 and so on
  gathered: List<Char> = [],
  declines: List<Decision> = [],
  requests: List<Asked> = [],
  is_cy_disabled: Bool = false,
  decline_mails: List<(Text, List<Text>)> = [],  // each customer's name, and their mail's lines
}

fn letters_in(text: Str) -> List<Char> { alphabet.filter(c => text.chars.has(c)) }
fn less(letters: [Char], removed: [Char]) -> List<Char> { letters.filter(c => not removed.has(c)) }
fn shared(letters: [Char], others: [Char]) -> List<Char> { letters.filter(c => others.has(c)) }

fn Model.published(self) -> List<Char> { @releases.flat_map(letters => copy letters) }
fn Model.declined(self) -> List<Char> { @declines.flat_map(it => copy it.characters) }

fn Model.missing(self, asked: Asked) -> List<Char> {
  less(letters_in(asked.details.text), @published())
}

fn Model.counted(self) -> List<Asked> {
  @requests.filter(it => not (@is_cy_disabled and it.customer == "cy"))
}

fn Model.status(self, asked: Asked) -> Text {
  missing = @missing(asked)
  if missing.is_empty() { return "fulfilled" }
  if less(missing, @declined()).is_empty() { return "declined" }
  if shared(missing, @declined()).is_empty() { "open" } else { "partly_declined" }
}

fn Model.progress(self, asked: Asked) -> Text {
  var line = "{@status(asked)} {spelled(@missing(asked))}"
  for decline in @declines {
    refused = shared(@missing(asked), decline.characters)
    if not refused.is_empty() { line.add(", {spelled(refused)} {decline.reason}") }
  }

  for i in reverse asked.first_release..@releases.size {
    brought = shared(letters_in(asked.details.text), @releases[i])
    if not brought.is_empty() { line.add(", {spelled(brought)} in 1.{i}") }
  }

  line
}

fn Model.decline(edit self, refused: List<Char>, reason: Str) {
  @declines.push(Decision { characters: refused, reason })
  for name in ["ann", "bo", "cy"] {
    own = @counted().filter(it => it.customer == name)
    held_back = own.map(it => shared(@missing(it), refused)).filter(it => not it.is_empty())
    listed = refused.filter(c => held_back.any(it => it.has(c))).map(mailed_as)
    if not listed.is_empty() {
      @decline_mails.push((name, tern_mail(listed, [reason], held_back.size)))
    }
  }
}

table mailed_as(letter: Char) -> Text {
  'é'        => "é U+00E9"
  'ø'        => "ø U+00F8"
  'Ŋ'        => "Ŋ U+014A"
  'ŋ'        => "ŋ U+014B"
  '\u{3a9}'  => "\u{3a9} U+03A9"
  '\u{2126}' => "U+2126"
  else       => panic("nobody asks for that")
}

// What the model would be if `letters` were published.
fn Model.after_releasing(self, letters: [Char]) -> Model {
  var later = copy self
  later.releases.push(letters)
  later
}

fn Model.count_with(self, status: Str) -> Int { @counted().count(it => @status(it) == status) }

fn Model.completed_by(self, letters: [Char]) -> Int {
  @after_releasing(letters).count_with("fulfilled") - @count_with("fulfilled")
}

// Gives each character with what it completes, what it helps and its customers.
fn Model.ranking(self) -> List<(Char, Int, Int, Int)> {
  rows = less(alphabet, @declined()).map(c => {
    helped = @counted().filter(it => @missing(it).has(c))
    (c, @completed_by([c]), Int(helped.size), Int(Set.of(helped.map(it => it.customer)).size))
  })

  rows.filter(row => row.2 > 0).sorted_by(row => (-row.1, -row.2))
}

// What each request that a plan considers would still lack.
fn Model.considered(self) -> List<List<Char>> {
  lacked = @counted().map(it => less(@missing(it), @gathered))
  lacked.filter(it => not it.is_empty() and shared(it, @declined()).is_empty())
}

// Each character that a request can lack and that has a partner, with that partner.
const partners: List<(Char, Char)> = [
  ('é', 'É'), ('ø', 'Ø'), ('ŋ', 'Ŋ'), ('Ŋ', 'ŋ'), ('\u{3a9}', 'ω'),
]

fn Model.plan(self, budget: Int, both_cases: Bool) -> List<planning.Step> {
  left_out = @published() + @gathered + @declined()
  allowed = partners.filter(pair => both_cases and not left_out.has(pair.1))
  planning.model_steps(@considered(), budget, allowed)
}

// ## The server

data Scene { font_id: Text, admin: TestClient, customers: List<TestClient>, cy_id: Text }

fn add_request(
  edit model: Model,
  font_id: Str,
  name: Str,
  client: TestClient,
  details: RequestDetails,
) {
  id = client.send(Server.requests.ask(font_id, details))
  model.requests.push(Asked { id, customer: name, details, first_release: model.releases.size })
}

// Both fonts have a and the digits, so a request can have a number to keep it from being a repeat.
fn details_for(letters: Letters, number: Int) -> RequestDetails {
  RequestDetails { title: "Signs", text: "{letters.text} a{number}{letters.text}" }
}

fn take_step(scene: Scene, edit model: Model, step: Step, number: Int) {
  Scene { font_id, admin, customers, cy_id } = scene
  match step {
    :ask(who, letters) =>
      add_request(edit model, font_id, who.name, customers[Int(who)], details_for(letters, number))
    :rewrite(who, letters) => {
      edit asked =
        model.requests[model.requests.find_where(it => it.customer == who.name) else return]
      change = Edit.of(asked.details, details_for(letters, number))
      _ = customers[Int(who)].send(Server.requests.update(asked.id, change))
      asked.details = details_for(letters, number)
    }
    :withdraw(who) => {
      asked =
        model.requests.remove(model.requests.find_where(it => it.customer == who.name) else return)
      customers[Int(who)].send(Server.requests.withdraw(asked.id, Seen.of(asked.details)))
    }
    :gather(letters) => {
      added = less(letters_in(letters.text), model.published())
      expect was_accepted(admin.post_call(Server.releases.add(font_id, letters.text)))
        == not added.is_empty()
      model.gathered = shared(alphabet, model.gathered + added)
    }
    :gather_plan(both_cases, is_whole) => {
      seen = model.plan(4, both_cases).first_items(if is_whole { 4 } else { 1 }).list()
      expect was_accepted(
        admin.post_call(Server.plans.gather(font_id, 4, both_cases, Seen.of(seen)))
      ) == not seen.is_empty()
      completed = model.completed_by(model.gathered)
      model.gathered = shared(alphabet, model.gathered + seen.flat_map(it => copy it.characters))
      expect model.completed_by(model.gathered) == completed + seen.sum(it => it.completes)
    }
    :take_out(letters) => {
      listed = letters_in(letters.text)
      is_too_late = shared(listed, model.gathered).is_empty()
        and not shared(listed, model.published()).is_empty()
      expect was_accepted(admin.post_call(Server.releases.take_out(font_id, letters.text)))
        == not is_too_late
      model.gathered = less(model.gathered, listed)
    }
    :publish => {
      publishing =
        Server.releases.publish(font_id, Seen.of(model.gathered), "1.{model.releases.size}", "")
      expect was_accepted(admin.post_call(publishing)) == not model.gathered.is_empty()
      if model.gathered.is_empty() { return }
      for edit it in model.declines { it.characters = less(it.characters, model.gathered) }
      model.declines.retain(it => not it.characters.is_empty())
      model.releases.push(replace(edit model.gathered, []))
    }
    :release(letters) => {
      take_step(scene, edit model, :gather(letters), number)
      take_step(scene, edit model, :publish, number)
    }
    :strike(letters) => {
      struck = shared(letters_in(letters.text), model.published())
      expect was_accepted(admin.post_call(Server.releases.strike(font_id, letters.text)))
        == not struck.is_empty()
      model.releases = model.releases.map(it => less(it, struck))
    }
    :decline(letters) => {
      refused = less(letters_in(letters.text), model.published() + model.declined())
      is_fair = not refused.is_empty() and shared(refused, model.gathered).is_empty()
      expect was_accepted(
        admin.post_call(Server.declines.add(font_id, letters.text, "No {number}"))
      ) == is_fair
      if is_fair { model.decline(refused, "No {number}") }
    }
    :reconsider => if not model.declines.is_empty() {
      admin.send(Server.declines.reconsider(font_id, Seen.of(model.declines.remove(0))))
    }
    :disable_or_enable_cy => {
      model.is_cy_disabled = not model.is_cy_disabled
      admin.send(Server.people.set_disabled(cy_id, model.is_cy_disabled))
    }
    :crash => {
      kill()
      start([])
    }
  }
}

fn compare_customers(scene: Scene, model: Model) {
  for who in Customer.all {
    shown = scene.customers[Int(who)].send(Server.requests.mine()).map(it => {
      Progress { status, missing, refusals, deliveries } = it.progress
      parts = ["{status.name} {spelled(missing)}"]
        + refusals.map(refusal => "{spelled(refusal.characters)} {refusal.reason}")
        + deliveries.map(delivery => "{spelled(delivery.characters)} in {delivery.version}")
      (copy it.id, parts.join(", "))
    })

    own = model.requests.filter(it => it.customer == who.name)
    expect shown.sorted() == own.map(it => (copy it.id, model.progress(it))).sorted()
  }
}

fn compare_designers(scene: Scene, model: Model) {
  Scene { font_id, admin, .. } = scene
  for looks_ahead in [false, true] {
    ranked = if looks_ahead { model.after_releasing(model.gathered) } else { copy model }
    ranking = admin.send(Server.desk.wanted(font_id, looks_ahead))
    expect ranking.rows.map(it => (it.character, it.completes, it.helps, it.customers))
      == ranked.ranking()
    expect ranking.rows.all(it => it.is_in_next_release == model.gathered.has(it.character))

    worth_drawing = Set.of(ranked.counted().map(it => ranked.missing(it))).filter(set => {
      set.size > 1
        and shared(set, model.declined()).is_empty()
        and not less(set, model.gathered).is_empty()
    })

    expect ranking.bundles.size == min(worth_drawing.size, 3)
    expect ranking.bundles.all(
      it => worth_drawing.has(it.characters) and it.completes == ranked.completed_by(it.characters)
    )
  }

  waiting = model.count_with("open") + model.count_with("partly_declined")
  expect admin.send(Server.desk.totals(font_id)) == Totals {
    waiting,
    fulfilled: model.count_with("fulfilled"),
    completed_by_next_release: model.completed_by(model.gathered),
  }

  card =
    admin.send(Server.desk.fonts()).first_where(it => it.id == font_id) else panic("it's listed")
  expect (card.waiting, card.unreleased) == (waiting, Int(model.gathered.size))
  expect card.most_wanted == model.ranking().map(row => row.0)
  expect admin.send(Server.releases.next(font_id)).characters == model.gathered

  inbox_rows = admin.send(Server.inbox.list(font_id, Query {})).rows
  expect inbox_rows.map(it => "{it.id} {it.status.name} {spelled(it.missing)}").sorted()
    == model.counted().map(it => "{it.id} {model.status(it)} {spelled(model.missing(it))}").sorted()

  listed = admin.send(Server.declines.list(font_id)).reversed()
  expect listed.map(it => it.decision) == model.declines
  expect listed.map(it => it.requests) == model.declines.map(decline => {
    model.counted().count(it => not shared(model.missing(it), decline.characters).is_empty())
  })
}

fn compare_plans(scene: Scene, model: Model) {
  for (budget, both_cases) in [(2, false), (3, true), (9, true)] {
    plan = scene.admin.send(Server.plans.for_font(scene.font_id, budget, both_cases))
    expect plan.steps == model.plan(budget, both_cases)
    expect plan.unused == budget - plan.steps.sum(step => step.characters.size)
    expect plan.considered == model.considered().size
  }
}

// Cy also has a request in Alder, and the admin has none.
fn compare_people(scene: Scene, model: Model) {
  for person in scene.admin.send(Server.people.list()) {
    elsewhere = if person.name == "cy" { 1 } else { 0 }
    expect person.requests == model.requests.count(it => it.customer == person.name) + elsewhere
  }
}

// This leaves out the mail for releases.
fn compare_mail(since: Checkpoint, model: Model) {
  wait(1s)
  for name in ["ann", "bo", "cy"] {
    expect mails_to(name, since).filter(lines => not lines[0].contains(" is out, "))
      == model.decline_mails.filter(it => it.0 == name).map(it => copy it.1)
  }
}

fn was_accepted(reply: Reply) -> Bool {
  expect reply.status() is 200 | 400
  reply.status() == 200
}

test "the server agrees with a plain model" (steps: Steps) {
  set_time_limit(5m)
  play(() => {
    (admin, (cy, cy_id)) = (signed_in("admin"), invited("cy"))
    font_id = published_font(admin, "Tern", "a 0-9")
    scene = Scene { font_id, admin, customers: [joined("ann"), joined("bo")], cy_id }

    // None of what happens to Alder may show in Tern.
    alder = published_font(scene.admin, "Alder", "a 0-9 ŋ")
    _ = ask(cy, alder, "éøŊŋ")
    scene.admin.send(Server.releases.add(alder, "é"))
    scene.admin.send(Server.declines.add(alder, "ø", "Not in Alder."))

    wait(1s)
    since = checkpoint()
    var model = Model {}
    add_request(edit model, scene.font_id, "cy", cy, details_for(:small, 0))
    opening: List<Step> = [
      :ask(:ann, :both_cases), :ask(:ann, :three), :ask(:bo, :vowels), :ask(:bo, :ohm),
    ]
    for number, step in opening + steps {
      take_step(scene, edit model, step, number)
      compare_customers(scene, model)
      compare_designers(scene, model)
      compare_plans(scene, model)
      compare_people(scene, model)
      compare_mail(since, model)
    }
  })
}
