test "each kind of character gets the three answers that the table gives" {
  for (examples, answers) in [
    ("ŋ7₹\u{2801}", (true, false, false)),
    ("\u{2126}\u{fa19}", (true, false, true)),
    ("\u{301}\u{93e}", (false, false, true)),
    ("\u{e000}\u{378}", (false, false, true)),
    ("\u{200d}\u{7}\u{ad}\u{3164}\u{fe0f}", (false, true, true)),
    ("\u{2800}\u{1d159}", (false, true, true)),
    ("\u{fffc}\u{13441}\u{13442}", (true, true, true)),
  ] {
    for it in examples.chars {
      expect (counts_as_writing(it), needs_label(it), needs_code(it)) == answers
    }
  }
}
