// A customer's request, as it's saved. What it lacks isn't saved, but is worked out from its text
// and its font each time, so the two can't disagree.
import server/private_rows { Private }
import server/store
import ../share/sample_text { SampleText }
import ../share/visibility { counts_as_writing }

pub type Title = Text
  where it.chars.any(counts_as_writing) and it.char_count() <= 80,
    "Say what it’s for, in up to 80 characters."

pub data RequestDetails { title: Title, text: SampleText }

pub RequestDetails is store.Row {
  version = 2

  fn upgrade(take old: RequestDetailsV1) -> RequestDetails {
    RequestDetailsV1 { title, text } = take old
    RequestDetails { title: Title.of(title) else no_title, text }
  }
}

// A title could once be nothing but invisible characters.
data RequestDetailsV1 { title: Text, text: SampleText }

pub RequestDetailsV1 is store.Row

const no_title: Title = "Untitled"

pub data Request {
  font_id: Text,
  details: RequestDetails,
  asked_at: Moment,
  earlier_releases: Size,  // how many the font had by then
}

pub data RequestIndexes { customer: store.Index<Text>, font: store.Index<Text> }

pub RequestIndexes is store.Indexes<Text, Private<Request>> {
  fn add_keys(edit self, _id: Text, stored: Private<Request>) {
    @customer.add(stored.owner)
    @font.add(stored.read_for_index(@font).font_id)
  }
}
