// The text that a customer needs to set. The server checks its limit, and the form states it.

pub const max_length = 5_000

// A `where`'s message can't have a hole, so this one spells out the limit. A test compares the two.
pub type SampleText = Text
  where it.char_count() <= max_length and it.chars.any(character => not character.is_space()),
    "Paste the text that you need to set, up to 5,000 characters."
