// The screens that make a request and edit one. Both show what's missing as the text is typed.
import editing { Draft }
import router
import ../../share/characters
import ../../src/catalog { CatalogEntry, ShownFont }
import ../../src/request { SampleText }
import ../../src/requests { RequestDetails }
import ./font_field { FontChoice, FontField }
import ./galley { Galley }
import ./layout { Field, Shell }
import ./specimen
import ./tiles { Tiles, counted }

view NewRequestScreen(font: Text = "") at "/requests/new" in Shell {
  live fonts = await Server.catalog.list()

  <title>"New request"</title>
  <header>
    <hgroup>
      <h1>"New request"</h1>
      <p>"Paste what you need to set, and we’ll work out what the font is missing."</p>
    </hgroup>
  </header>
  if (@fonts.first_where(it => it.id == font) else @fonts.first()) is some(suggested) {
    <NewRequestForm fonts={@fonts} suggested_id={suggested.id}/>
  } else {
    <p class="empty">"The foundry hasn’t published a font yet."</p>
  }
}

view NewRequestForm(fonts: List<CatalogEntry>, suggested_id: Text) {
  var choice = FontChoice(suggested_id)
  var draft = Draft<RequestDetails>.blank()
  live has_begun = not @draft.title.text().is_empty() or not @draft.text.text().is_empty()

  <div class="halves">
    <form
      id="new-request"
      edits={edit @draft}
      key={1}
      on.submit={
        id = await Server.requests.ask(@choice.font_id(), form)
        router.push("/requests/{id}")
      }
    >
      <FontField form_id="new-request" fonts={fonts} choice={edit @choice} has_begun={@has_begun}/>
      <RequestFields details={edit @draft}/>
      <footer><button class="primary">"Send request"</button></footer>
    </form>
    <Preview font_id={@choice.font_id()} text={@draft.text.text()}/>
  </div>
}

view EditRequestScreen(id: Text) at "/requests/{id}/edit" in Shell {
  live request = await Server.requests.one(id)
  var draft = Draft.of(@request.details)

  <title>"Edit a request"</title>
  <header><hgroup><h1>"Edit a request"</h1><p>{@request.font_name}</p></hgroup></header>
  <div class="halves">
    <form
      edits={edit @draft}
      key={id}
      on.submit={
        await Server.requests.update(id, form)
        router.push("/requests/{id}")
      }
    >
      <RequestFields details={edit @draft}/>
      <footer>
        <button type="button" on.click={router.push("/requests/{id}")}>"Cancel"</button>
        <button class="primary">"Save"</button>
      </footer>
    </form>
    <Preview font_id={@request.font_id} text={@draft.text.text()}/>
  </div>
}

// A browser can take minutes to wrap a book and find each line's direction. So the field does
// neither for a text of more bytes than this.
const max_wrapped_size = 50_000

view RequestFields(edit details: Draft<RequestDetails>) {
  // The browser lays out what's pasted, or what Undo brings back, before it says `input`.
  var expects_book = false
  live text = @details.text.text()
  live has_book = @expects_book or @text.size > max_wrapped_size

  // A reload puts a book back with no warning, so this is off unless it may be needed. Hebrew is
  // the first script that runs from right to left.
  live finds_direction = not @has_book and @text.chars.any(character => character >= '\u{590}')

  <Field
    label="What it’s for"
    name="title"
    value={edit @details.title}
    placeholder="Northern Sámi road signs"
    autocomplete="off"
    required
  />
  <div>
    <label>
      "Your text"
      <textarea
        name="text"
        class="specimen tall"
        aria-label="Your text"
        class.unwrapped={@has_book}
        dir={if @finds_direction { "auto" }}
        spellcheck="false"
        value={edit @details.text}
        on.beforeinput={
          @expects_book =
            event.text.size > max_wrapped_size or event.input_type.starts_with("history")
        }
        on.input={@expects_book = false}
        required
      ></textarea>
      <small>
        "Up to 5,000 characters. Only you and our designers can read it. If you need capitals, include them."
      </small>
    </label>
  </div>
}

// This works in the browser, so nothing that's typed is sent until the request is.
view Preview(font_id: Text, text: Text) {
  live font = Server.catalog.one(font_id)
  live sample = SampleText.of(text)

  <aside class="card stack preview">
    if @sample is some(sample) {
      if @font is some(font) { <Findings font={font} text={sample}/> }
    } else if text.char_count() > 5_000 {
      <p class="alert danger" role="alert">
        "This text is too long. A request can have up to 5,000 characters."
      </p>
    } else {
      <p class="empty">"The missing characters will show here as you type."</p>
    }
  </aside>
}

view Findings(font: ShownFont, text: SampleText) {
  live released = Set.of(specimen.released_characters(font))
  live missing = missing_for(text, @released)

  <h2 aria-live="polite">
    if @missing.is_empty() {
      "{font.details.name} can already set all of this"
    } else {
      "{font.details.name} is missing {counted(@missing.size)}"
    }
  </h2>
  if not @missing.is_empty() {
    <Tiles characters={@missing} tone={:missing} limit={60}/>
  }
  <Galley text={text} missing={@missing}/>
}

fn missing_for(text: Str, released: Set<Char>) -> List<Char> {
  claim every c: Char {
    result.has(c) == (characters.needed_for(text).has(c) and not released.has(c))
  }

  characters.missing_for(text, character => released.has(character))
}
