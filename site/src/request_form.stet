// The screens that make a request and edit one. Both show what's missing as the text is typed.
import editing { Draft }
import router
import ../../share/characters
import ../../share/sample_text { SampleText, max_length }
import ../../src/catalog { CatalogEntry, ShownFont }
import ../../src/requests { RequestDetails }
import ./font_field { FontChoice, FontField }
import ./galley { Galley }
import ./layout { Field, Shell }
import ./long_text_area { LongTextArea }
import ./specimen
import ./tiles { Tiles, counted }

view NewRequestScreen(font: Text = "") at "/requests/new" in Shell {
  live fonts = await Server.catalog.list()

  <title>"New request"</title>
  <header>
    <hgroup>
      <h1>"New request"</h1>
      <p>"Paste what you need to set, and we’ll work out what the font is missing."</p>
    </hgroup>
  </header>
  if (@fonts.first_where(it => it.id == font) else @fonts.first()) is some(suggested) {
    <NewRequestForm fonts={@fonts} suggested_id={suggested.id}/>
  } else {
    <p class="empty">"The foundry hasn’t published a font yet."</p>
  }
}

view NewRequestForm(fonts: List<CatalogEntry>, suggested_id: Text) {
  var choice = FontChoice(suggested_id)
  var draft = Draft<RequestDetails>.blank()
  live has_begun = not @draft.title.text().is_empty() or not @draft.text.text().is_empty()

  <div class="halves">
    <form
      id="new-request"
      edits={edit @draft}
      key={1}
      on.submit={
        id = await Server.requests.ask(@choice.font_id(), form)
        router.push("/requests/{id}")
      }
    >
      <FontField form_id="new-request" fonts={fonts} choice={edit @choice} has_begun={@has_begun}/>
      <RequestFields details={edit @draft}/>
      <footer><button class="primary">"Send request"</button></footer>
    </form>
    <Preview font_id={@choice.font_id()} text={@draft.text.text()}/>
  </div>
}

view EditRequestScreen(id: Text) at "/requests/{id}/edit" in Shell {
  live request = await Server.requests.one(id)
  var draft = Draft.of(@request.details)

  <title>"Edit a request"</title>
  <header><hgroup><h1>"Edit a request"</h1><p>{@request.font_name}</p></hgroup></header>
  <div class="halves">
    <form
      edits={edit @draft}
      key={id}
      on.submit={
        await Server.requests.update(id, form)
        router.push("/requests/{id}")
      }
    >
      <RequestFields details={edit @draft}/>
      <footer>
        <button type="button" on.click={router.push("/requests/{id}")}>"Cancel"</button>
        <button class="primary">"Save"</button>
      </footer>
    </form>
    <Preview font_id={@request.font_id} text={@draft.text.text()}/>
  </div>
}

view RequestFields(edit details: Draft<RequestDetails>) {
  <Field
    label="What it’s for"
    name="title"
    value={edit @details.title}
    placeholder="Northern Sámi road signs"
    autocomplete="off"
    required
  />
  <div>
    <label>
      "Your text"
      <LongTextArea
        name="text"
        class="specimen tall"
        aria-label="Your text"
        spellcheck="false"
        draft={edit @details.text}
        required
      />
      <small>
        "Up to {max_length.with_commas()} characters. Only you and our designers can read it. If you need capitals, include them."
      </small>
    </label>
  </div>
}

// This works in the browser, so nothing that's typed is sent until the request is.
view Preview(font_id: Text, text: Text) {
  live font = Server.catalog.one(font_id)
  live sample = SampleText.of(text)

  <aside class="card stack preview">
    if @sample is some(sample) {
      if @font is some(font) { <Findings font={font} text={sample}/> }
    } else if text.char_count() > max_length {
      <p class="alert danger" role="alert">
        "This text is too long. A request can have up to {max_length.with_commas()} characters."
      </p>
    } else {
      <p class="empty">"The missing characters will show here as you type."</p>
    }
  </aside>
}

view Findings(font: ShownFont, text: SampleText) {
  live released = Set.of(specimen.released_characters(font))
  live missing = missing_for(text, @released)

  <h2 aria-live="polite">
    if @missing.is_empty() {
      "{font.details.name} can already set all of this"
    } else {
      "{font.details.name} is missing {counted(@missing.size)}"
    }
  </h2>
  if not @missing.is_empty() {
    <Tiles characters={@missing} tone={:missing} limit={60}/>
  }
  <Galley text={text} missing={@missing}/>
}

fn missing_for(text: Str, released: Set<Char>) -> List<Char> {
  claim every c: Char {
    result.has(c) == (characters.needed_for(text).has(c) and not released.has(c))
  }

  characters.missing_for(text, character => released.has(character))
}
