// Names that look alike are one defect. The rules and the database compare saved names exactly, so
// a name that's sent is given the spelling that its vehicle already has. An earlier build may have
// saved several.
import unicode
import ./visits { Visit }

// ## Which names look alike

const dot_above = '\u{307}'

// Two names look alike if they have the same key. It's never saved or shown. It keeps invisible
// characters, since a name that an earlier build saved with one counts apart.
fn key(name: Str) -> Text {
  // A compatibility form may stand for a capital or a space, as "㎒" and "´" do.
  plain = unicode.nfd(unicode.fold_full(unicode.nfkd(name)))
  var kept = "", is_on_i = false
  for c in plain.chars {
    // "İ" has become an i with a dot above, which may follow another accent.
    if is_on_i and c == dot_above { continue }
    usual = usual_form(c)
    is_on_i = usual == 'i' or (is_on_i and unicode.category(c) == :nonspacing_mark)
    kept.push_char(usual)
  }

  unicode.words(kept).join(" ")
}

fn usual_form(c: Char) -> Char {
  match c {
    '‘' | '’' => '\''
    '“' | '”' => '"'
    '\u{2010}'..='\u{2015}' | '\u{2212}' => '-'
    'ı' => 'i'
    else => c
  }
}

// Returns the visits' names that look like this one, each once.
fn alike(name: Str, visits: Map<Int, Visit>) -> List<Text> {
  claim every saved in result {
    key(saved) == key(name) and any _, visit in visits { visit.defect == saved }
  }

  claim every _, visit in visits {
    if key(visit.defect) == key(name) { result.has(visit.defect) }
  }

  wanted = key(name)
  Set.of(visits.map((_, visit) => visit.defect)).keys().filter(saved => key(saved) == wanted)
}

// ## Choosing a spelling
// `attempts` has the vehicle's attempts under each saved name. Going by the most starts no second
// count, and raises a flag that's due soonest.

// Returns the name to save for a visit that's being logged or corrected.
pub fn for_visit(id: Int, visit: Visit, visits: Map<Int, Visit>, attempts: Map<Text, Int>) -> Text {
  // A visit is never put under an unrelated name, and never gives a defect another spelling.
  claim key(result) == key(visit.defect)
  claim if any _, other in visits { key(other.defect) == key(visit.defect) } {
    any _, other in visits { other.defect == result }
  }

  names = alike(visit.defect, visits)

  // A correction only moves a visit to another spelling if it's sent exactly that.
  if visits.get(id) is some(saved) and not saved.is_void and names.has(saved.defect) {
    return if names.has(visit.defect) { visit.defect } else { saved.defect }
  }

  // A spelling that would get the visit refused comes first, so that it can't slip in by another.
  clashing = names.filter(name => {
    respelled = Visit { ..visit, defect: name }
    visits.any((_, other) => respelled.clashes_with(other))
  })

  most_attempted(if clashing.is_empty() { names } else { clashing }, visit.defect, attempts)
}

// Returns a rename's `from` and `to`. If they differ but look alike, they're given two different
// spellings where the vehicle has those, so that the rename merges them.
pub fn for_rename(
  from: Text,
  to: Text,
  visits: Map<Int, Visit>,
  attempts: Map<Text, Int>,
) -> (Text, Text) {
  like_from = alike(from, visits)
  old_name = if like_from.has(from) {
    from
  } else {
    most_attempted(others_if_any(like_from, to), from, attempts)
  }

  if from == to { return (old_name, old_name) }
  (old_name, most_attempted(others_if_any(alike(to, visits), old_name), to, attempts))
}

// Leaves out one name, unless it's the only one.
fn others_if_any(names: List<Text>, unwanted: Text) -> List<Text> {
  others = names.filter(name => name != unwanted)
  if others.is_empty() { names } else { others }
}

// Of names that tie, this takes the one that was sent, or else the first. With no names to choose
// from, the one that was sent begins a new defect.
fn most_attempted(names: List<Text>, sent: Text, attempts: Map<Text, Int>) -> Text {
  names.max_by(name => (attempts.get(name) else 0, name == sent)) else sent
}
