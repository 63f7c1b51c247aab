import ./samples

fn every_char() -> List<Char> {
  var found: List<Char> = []
  for code in 0..0x110000 {
    if Char.of(u32(code)) is some(c) and unicode.category(c) is not :unassigned | :private_use {
      found.push(c)
    }
  }

  found
}

test "every character looks like its compatibility form, and like what's saved for it" {
  set_time_limit(120s)
  for c in every_char() {
    name = "i{c}a"
    expect key(unicode.nfkc(name)) == key(name) and key(unicode.name_key(name)) == key(name)
  }
}

test "only the listed characters stand for an apostrophe, a quote, a hyphen or an i" {
  set_time_limit(120s)
  listed: List<(Text, Text)> = [
    ("'", "'‘’"),
    ("\"", "\"“”"),
    ("-", "-\u{2010}\u{2011}\u{2012}\u{2013}\u{2014}\u{2015}\u{2212}"),
    ("i", "iıIİ"),
  ]
  for c in every_char() {
    (own_key, plain) = (key("{c}"), unicode.nfkc("{c}"))
    for (usual, others) in listed {
      expect (own_key == key(usual)) == (plain.char_count() == 1 and others.contains(plain))
    }
  }
}

test "an accent counts on an i, and a dot counts on any other letter" {
  names = ["i", "í", "ï", "ị", "iż", "iz", "ȧ", "a"]
  expect Set.of(names.map(name => key(name))).size == names.size
}

test "a saved name with an invisible character looks like no other" {
  for unseen in samples.unseen_chars() {
    for name in ["{unseen}oil", "oi{unseen}l", "oil{unseen}"] { expect key(name) != key("oil") }
  }
}

test "the ways to write a name look alike, and no others do" (
  pieces: samples.Pieces,
  before: Text,
) {
  names = samples.spellings(pieces).map(name => before + name)
  for name in names {
    expect key(name) == key(names[0]) and key(name + "7") != key(names[0])
  }
}
