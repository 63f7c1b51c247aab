import ./samples

fn with_char_at(name: Str, at: Int, extra: Char) -> Text {
  var chars = name.char_list()
  chars.insert(at, extra)
  Text.from_chars(chars)
}

test "no character that can't be seen makes another defect, wherever it is" {
  // The gaps are at each end, in a word, beside a space, and between a letter and its accent.
  name = "Re\u{301}g 2"
  for unseen in samples.unseen_chars() {
    for at in 0..=name.char_count() {
      expect tidied(with_char_at(name, at, unseen)) == "r\u{e9}g 2"
    }
  }
}

test "a name is the same defect however it's pasted, and another if a digit is added" (
  name: Text,
  place: Size,
  pick: Size,
) {
  (at, unseen) = (place % (name.char_count() + 1), samples.unseen_chars())
  key = tidied(name)
  expect tidied(with_char_at(name, at, unseen[pick % unseen.size])) == key
  expect tidied(with_char_at(name, at, '7')) != key

  // A correction may send back the name that the page shows.
  expect tidied(key) == key
}
