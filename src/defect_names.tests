import ./samples

// ## Tidying

fn with_char_at(name: Str, at: Int, extra: Char) -> Text {
  var chars = name.char_list()
  chars.insert(at, extra)
  Text.from_chars(chars)
}

test "no character that can't be seen makes another defect, wherever it is" {
  // The gaps are at each end, in a word, beside a space, and between a letter and its accent.
  name = "Re\u{301}g 2"
  for unseen in samples.unseen_chars() {
    for at in 0..=name.char_count() {
      expect tidied(with_char_at(name, at, unseen)) == "r\u{e9}g 2"
    }
  }
}

test "a name is the same defect however it's pasted, and another if a digit is added" (
  name: Text,
  place: Size,
  pick: Size,
) {
  (at, unseen) = (place % (name.char_count() + 1), samples.unseen_chars())
  tidy = tidied(name)
  expect tidied(with_char_at(name, at, unseen[pick % unseen.size])) == tidy
  expect tidied(with_char_at(name, at, '7')) != tidy

  // A correction may send back the name that the page shows.
  expect tidied(tidy) == tidy
}

// ## Which names look alike

fn every_char() -> List<Char> {
  var found: List<Char> = []
  for code in 0..0x110000 {
    if Char.of(u32(code)) is some(c) and unicode.category(c) is not :unassigned | :private_use {
      found.push(c)
    }
  }

  found
}

test "every character looks like its compatibility form, and like what's saved for it" {
  set_time_limit(120s)
  for c in every_char() {
    name = "i{c}a"
    expect key(unicode.nfkc(name)) == key(name) and key(unicode.name_key(name)) == key(name)
  }
}

test "only the listed characters stand for an apostrophe, a quote, a hyphen or an i" {
  set_time_limit(120s)
  listed: List<(Text, Text)> = [
    ("'", "'‘’"),
    ("\"", "\"“”"),
    ("-", "-\u{2010}\u{2011}\u{2012}\u{2013}\u{2014}\u{2015}\u{2212}"),
    ("i", "iıIİ"),
  ]
  for c in every_char() {
    (own_key, plain) = (key("{c}"), unicode.nfkc("{c}"))
    for (usual, others) in listed {
      expect (own_key == key(usual)) == (plain.char_count() == 1 and others.contains(plain))
    }
  }
}

test "an accent counts on an i, and a dot counts on any other letter" {
  names = ["i", "í", "ï", "ị", "iż", "iz", "ȧ", "a"]
  expect Set.of(names.map(name => key(name))).size == names.size
}

test "a saved name with an invisible character looks like no other" {
  for unseen in samples.unseen_chars() {
    for name in ["{unseen}oil", "oi{unseen}l", "oil{unseen}"] { expect key(name) != key("oil") }
  }
}

test "the ways to write a name look alike, and no others do" (
  pieces: samples.Pieces,
  before: Text,
) {
  names = samples.spellings(pieces).map(name => before + name)
  for name in names {
    expect key(name) == key(names[0]) and key(name + "7") != key(names[0])
  }
}

// ## Choosing a spelling

// A vehicle may have several spellings from an earlier build. These four all look alike.
const straight: Str = "won't"
const curly: Str = "won’t"
const backward: Str = "won‘t"
const wide: Str = "won＇t"

// Returns what a rename is taken to mean, for a vehicle with these spellings and their attempts.
fn rename_among(saved: [(Str, Int)], from: Str, to: Str) -> (Text, Text) {
  logged = samples.numbered(saved.map(((name, _)) => samples.visit(name, 0, 0)))
  for_rename(from, to, logged, Map.of(saved, ((name, attempts)) => (copy name, attempts)))
}

test "a rename moves the spelling that's sent, or else the most attempted that isn't its target" {
  saved = [(straight, 1), (curly, 2), (backward, 3)]
  expect rename_among(saved, straight, "noise").0 == straight
  expect rename_among(saved, wide, "noise").0 == backward
  expect rename_among(saved, wide, backward).0 == curly
  expect rename_among([(curly, 1)], wide, curly).0 == curly
  expect rename_among([(curly, 1), (straight, 1)], wide, "noise").0 == curly
  expect rename_among(saved, "noise", wide).0 == "noise"
}

test "a rename joins the most attempted other spelling, and of those that tie, the one that's sent" {
  saved = [(straight, 1), (curly, 2), (backward, 2), ("noise", 9)]
  expect rename_among(saved, "noise", straight).1 == curly
  expect rename_among(saved, "noise", backward).1 == backward
  expect rename_among(saved, curly, straight).1 == backward
  expect rename_among([(curly, 1)], curly, straight).1 == curly
  expect rename_among(saved, curly, "rattle").1 == "rattle"
}

test "a rename to the very same name merges no spellings" {
  saved = [(straight, 1), (curly, 2)]
  expect rename_among(saved, straight, straight) == (copy straight, copy straight)
  expect rename_among(saved, wide, wide) == (copy curly, copy curly)
}
