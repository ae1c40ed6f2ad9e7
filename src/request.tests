test "an old request keeps its text, and its title unless that couldn't be seen" {
  (saved, shown) = each(("\u{200f}Signs", "\u{200f}Signs"), ("\u{200f}", "Untitled"))
  expect RequestDetails.upgrade(RequestDetailsV1 { title: saved, text: "\u{ad}" })
    == RequestDetails { title: shown, text: "\u{ad}" }
}
