// A textarea that doesn't freeze the tab when a book is pasted into it.
//
// A browser can take minutes to wrap a book's lines, and to find each one's direction. So this does
// neither while it holds a book, or may be about to.
import editing { Draft }
import ../../share/sample_text { SampleText }

// A text of more bytes than this is treated as a book.
const max_wrapped_size = 50_000

// Hebrew starts here, and is the first script in Unicode that runs from right to left.
const first_right_to_left = '\u{590}'

pub view LongTextArea(edit draft: Draft<SampleText>, ...textarea) {
  // The browser lays out what's pasted, or what Undo brings back, before it says `input`.
  var expects_book = false
  live text = @draft.text()
  live has_book = @expects_book or @text.size > max_wrapped_size

  // A reload puts a book back with no warning, so this is off unless it may be needed.
  live finds_direction = not @has_book and @text.chars.any(it => it >= first_right_to_left)

  <textarea
    class.unwrapped={@has_book}
    dir={if @finds_direction { "auto" }}
    value={edit @draft}
    on.beforeinput={
      @expects_book = event.text.size > max_wrapped_size or event.input_type.starts_with("history")
    }
    on.input={@expects_book = false}
    ...
  ></textarea>
}
