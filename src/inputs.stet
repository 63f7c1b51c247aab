// Checks on what callers send, which several routes share.
import error
import time
import unicode
import ./coverage { Day }

// These are only for requests. A saved row may be from a build that asked less, so read it as Text.
pub type Name = Storable where is_words(it, 100), "must have 1 to 100 characters"
pub type Prose = Storable where is_words(it, 2000), "must have 1 to 2000 characters"

// Postgres would refuse a NUL too, but without naming the field.
type Storable = Text where not it.has(0), "can't have a NUL"

fn is_words(text: Str, most: Int) -> Bool { shows_something(text) and text.char_count() <= most }

pub fn shows_something(text: Str) -> Bool { not unicode.trim(without_unseen(text)).is_empty() }

// Drops the characters that take up no room or show nothing, apart from whitespace. Text that's
// pasted from a mail or a web page often has some.
pub fn without_unseen(text: Str) -> Text {
  Text.from_chars(text.char_list().filter(c => not is_unseen(c)))
}

const blank_braille_cell = '\u{2800}'

fn is_unseen(c: Char) -> Bool {
  unicode.is_default_ignorable(c)
    or c == blank_braille_cell
    or (unicode.category(c) == :control and not c.is_space())
}

// Returns a 400 that names the field.
pub fn invalid(field: Str, reason: error.Sentence) -> error.Error {
  error.with_field(error.bad_request(reason), field)
}

// How far the earliest time zone is ahead of UTC.
const earliest_zone = 14h

// Fails with 400 for a day that hasn't begun anywhere yet.
pub fn require_not_future(field: Str, day: Day) {
  if day > time.date(Clock.now() + earliest_zone) { fail invalid(field, "can't be in the future") }
}
