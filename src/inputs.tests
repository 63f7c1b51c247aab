import ./defect_names { TypedName }
import ./samples

const spaces: List<Text> = ["", " ", "\n", "\u{a0}", "\u{3000}"]

test "no name, complaint or reason can be made of nothing that shows" {
  for unseen in samples.unseen_chars() {
    for space in spaces {
      blank = "{unseen}{space}{unseen}"
      expect TypedName.of(copy blank) is none
      expect Name.of(copy blank) is none and Prose.of(blank) is none
    }
  }
}

test "one character that shows is enough, in any script" {
  shown = each("a", "7", ".", "é", "ж", "車", "ب", "🚗")
  for unseen in samples.unseen_chars() {
    text = "{unseen} {shown}{unseen}"
    is_nul = unseen == '\u{0}'
    expect TypedName.of(copy text) is not none
    expect (Name.of(copy text) is none) == is_nul and (Prose.of(text) is none) == is_nul
  }
}
