// Checks on what callers send, which several routes share.
import error
import time
import unicode
import ./coverage { Day }

pub type Name = Text where is_words(it, 100), "must have 1 to 100 characters"

fn is_words(text: Str, most: Int) -> Bool {
  not unicode.trim(text).is_empty() and text.char_count() <= most
}

// How far the earliest time zone is ahead of UTC.
const earliest_zone = 14h

// Fails with 400 for a day that hasn't begun anywhere yet.
pub fn require_not_future(field: Str, day: Day) {
  today = time.date(Clock.now() + earliest_zone)
  _ = error.check_field(field, if day <= today { day } else { none }, "can't be in the future")
}
