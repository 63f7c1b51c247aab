// How a defect's name, as it's typed, becomes the one that's saved. The rules and the database
// compare saved names exactly, so each name in a request takes these steps, in order:
//
// 1. `TypedName` refuses a name that shows nothing, as the request is read.
// 2. `accept` refuses a name that's too long, and tidies any other.
// 3. `respell` swaps it for a name that looks alike, if the vehicle already has one. That needs the
//    vehicle's lock, so `storage.update` calls it.
import unicode
import server/db { Tx }
import ./access
import ./coverage { Terms }
import ./history { Change, History, Vin }
import ./inputs
import ./visits { Visit }

// ## Accepting a name

const max_chars = 100

// This checks only the lower limit, since the upper one depends on the vehicle. `accept` checks
// that, with the same message. A NUL is allowed, since it's tidied away.
pub type TypedName = Text where inputs.shows_something(it), "must have 1 to 100 characters"

// Returns the name tidied, or fails with a 400 for `field` if it's too long. A name can grow as
// it's tidied, as "ß" does to "ss", so one that the vehicle's page shows has no limit.
pub fn accept(edit tx: Tx, vin: Vin, field: Str, typed: TypedName) -> Text {
  if typed.char_count() > max_chars and not names_on_page(edit tx, vin).has(typed) {
    fail inputs.invalid(field, "must have 1 to {max_chars} characters")
  }

  tidied(typed)
}

fn names_on_page(edit tx: Tx, vin: Vin) -> List<Text> {
  tx.all<Text>("""
    select defect from {access.visits()} where vin = {vin}
    union select defect from {access.flags()} where vin = {vin}
    """)
}

// Advisers type or paste a defect's name. A stray capital, an extra space between its words or a
// character that they can't see mustn't split its attempts.
fn tidied(typed: Str) -> Text {
  unicode.words(unicode.name_key(inputs.without_unseen(typed))).join(" ")
}

expect tidied(" Engine \u{a0}STALLS\n") == "engine stalls"

// ## Which names look alike

const dot_above = '\u{307}'

// Two names look alike if they have the same key. It's never saved or shown. It keeps invisible
// characters, since a name that an earlier build saved with one counts apart.
fn key(name: Str) -> Text {
  // A compatibility form may stand for a capital or a space, as "㎒" and "´" do.
  plain = unicode.nfd(unicode.fold_full(unicode.nfkd(name)))
  var kept = "", is_on_i = false
  for c in plain.chars {
    // "İ" has become an i with a dot above, which may follow another accent.
    if is_on_i and c == dot_above { continue }
    usual = usual_form(c)
    is_on_i = usual == 'i' or (is_on_i and unicode.category(c) == :nonspacing_mark)
    kept.push_char(usual)
  }

  unicode.words(kept).join(" ")
}

fn usual_form(c: Char) -> Char {
  match c {
    '‘' | '’' => '\''
    '“' | '”' => '"'
    '\u{2010}'..='\u{2015}' | '\u{2212}' => '-'
    'ı' => 'i'
    else => c
  }
}

// Returns the visits' names that look like this one, each once.
fn alike(name: Str, visits: Map<Int, Visit>) -> List<Text> {
  claim every saved in result {
    key(saved) == key(name) and any _, visit in visits { visit.defect == saved }
  }

  claim every _, visit in visits {
    if key(visit.defect) == key(name) { result.has(visit.defect) }
  }

  wanted = key(name)
  Set.of(visits.map((_, visit) => visit.defect)).keys().filter(saved => key(saved) == wanted)
}

// ## Choosing a spelling
// A vehicle only has several spellings of one defect if an earlier build saved them. `attempts` has
// the vehicle's attempts under each saved name. Going by the most starts no second count, and
// raises a flag that's due soonest.

// Returns the change with its defects' names spelled as this vehicle's are.
pub fn respell(change: Change, found: History, terms: Terms, now: Moment) -> Change {
  attempts = found.attempts(terms, now)
  match change {
    :log_visit(id, visit) =>
      :log_visit(id, Visit { ..visit, defect: for_visit(id, visit, found.visits, attempts) })
    :correct_visit(id, visit) =>
      :correct_visit(id, Visit { ..visit, defect: for_visit(id, visit, found.visits, attempts) })
    :rename_defect(from, to) => {
      (old_name, new_name) = for_rename(from, to, found.visits, attempts)
      :rename_defect(old_name, new_name)
    }
    :log_claim(_, _)
      | :void_visit(_)
      | :correct_vehicle(_)
      | :reverse_flag(_, _)
      | :new_terms
      | :new_day => change
  }
}

// Returns the name to save for a visit that's being logged or corrected.
fn for_visit(id: Int, visit: Visit, visits: Map<Int, Visit>, attempts: Map<Text, Int>) -> Text {
  // A visit is never put under an unrelated name, and never gives a defect another spelling.
  claim key(result) == key(visit.defect)
  claim if any _, other in visits { key(other.defect) == key(visit.defect) } {
    any _, other in visits { other.defect == result }
  }

  names = alike(visit.defect, visits)

  // A correction only moves a visit to another spelling if it's sent exactly that.
  if visits.get(id) is some(saved) and not saved.is_void and names.has(saved.defect) {
    return if names.has(visit.defect) { visit.defect } else { saved.defect }
  }

  // A spelling that would get the visit refused comes first, so that it can't slip in by another.
  clashing = names.filter(name => {
    respelled = Visit { ..visit, defect: name }
    visits.any((_, other) => respelled.clashes_with(other))
  })

  most_attempted(if clashing.is_empty() { names } else { clashing }, visit.defect, attempts)
}

// Returns a rename's `from` and `to`. If they differ but look alike, they're given two different
// spellings where the vehicle has those, so that the rename merges them.
fn for_rename(
  from: Text,
  to: Text,
  visits: Map<Int, Visit>,
  attempts: Map<Text, Int>,
) -> (Text, Text) {
  like_from = alike(from, visits)
  old_name = if like_from.has(from) {
    from
  } else {
    most_attempted(others_if_any(like_from, to), from, attempts)
  }

  if from == to { return (old_name, old_name) }
  (old_name, most_attempted(others_if_any(alike(to, visits), old_name), to, attempts))
}

// Leaves out one name, unless it's the only one.
fn others_if_any(names: List<Text>, unwanted: Text) -> List<Text> {
  others = names.filter(name => name != unwanted)
  if others.is_empty() { names } else { others }
}

// Of names that tie, this takes the one that was sent, or else the first. With no names to choose
// from, the one that was sent begins a new defect.
fn most_attempted(names: List<Text>, sent: Text, attempts: Map<Text, Int>) -> Text {
  names.max_by(name => (attempts.get(name) else 0, name == sent)) else sent
}
