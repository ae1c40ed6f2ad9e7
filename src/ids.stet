import codec

// The store's own ids start with a counter. A customer could tell from its gaps how many requests
// others had made, or that designers were at work on something.
pub fn random() -> Text { codec.hex(Random.bytes(12)) }
