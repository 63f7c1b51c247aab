import ./samples

const spaces: List<Text> = ["", " ", "\n", "\u{a0}", "\u{3000}"]

test "no name, complaint or reason can be made of nothing that shows" {
  for unseen in samples.unseen_chars() {
    for space in spaces {
      blank = "{unseen}{space}{unseen}"
      expect Name.of(copy blank) is none and Prose.of(blank) is none
    }
  }
}

test "one character that shows is enough, in any script" {
  shown = each("a", "7", ".", "é", "ж", "車", "ب", "🚗")
  for unseen in samples.unseen_chars() {
    text = "{unseen} {shown}{unseen}"
    expect Name.of(copy text) is not none and Prose.of(text) is not none
  }
}
