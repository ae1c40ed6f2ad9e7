test "a reason needs something that a customer can read" {
  unseen = each(
    "",
    " \u{a0}\n",
    "\u{200b}",
    "\u{200b} \u{2060}\u{feff}",
    "\u{ad}",
    "\u{3164}",
    "\u{fe0f}",
    "\u{7}",
    "\u{fff9}",
    "\u{301}",
    "\u{2800}",
    "\u{1d159}",
    "\u{e000}",
  )

  expect Reason.of(unseen) is none
  expect Reason.of("{unseen}{each("No.", "否", "نه", "👎")}") is not none
}

expect Reason.of("ŋ".repeat(500)) is not none and Reason.of("ŋ".repeat(501)) is none

test "an old decline keeps its reason, unless that couldn't be seen" {
  (saved, shown) =
    each(("No\u{200b} room.", "No\u{200b} room."), ("\u{200b}", "No reason was given."))
  (characters, declined_at) = (Set.of(['ŋ']), Moment.epoch())
  expect Decline.upgrade(DeclineV1 { characters, reason: saved, declined_at, designer_id: "dee" })
    == Decline { characters, reason: shown, declined_at, designer_id: "dee" }
}
