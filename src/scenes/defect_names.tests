// How a typed name becomes a saved one: what is tidied away, how long it may be, and which
// spellings are one defect.
import json
import tasks
import time { Date }
import unicode
import server/db
import server/scenarios { Reply }
import server/test_db
import ../samples
import ./helpers {
  Car, expect_renamed, expect_repeat_of, expect_still_open, full_date, is_flagged, new_car,
  with_car,
}

with scenarios

// Saves one-day visits under just this name, as an earlier build may have.
fn Car.save_each(self, defect: Str, days: [Str]) {
  with db.Pool = db.new_pool(), db.Db = test_db.of_scene() {
    for on in days {
      date = Date.parse(full_date(on)) else panic("not a date")
      db.transaction(tx => tx.execute("""
        with logged as (
          insert into visit (vin, claim_id, defect, date_in, date_out, outcome, is_void)
          values ({@vin}, {@claim_id}, {defect}, {date}, {date}, 'repaired', false) returning *)
        insert into visit_change (visit_id, action, claim_id, defect, date_in, date_out, outcome, is_void)
          select id, 'logged', claim_id, defect, date_in, date_out, outcome, is_void from logged
        """))
    }
  }
}

// Returns each defect's attempts, fewest first.
fn Car.attempts(self) -> List<Int> {
  json.decode<Map<Text, Int>>(@page().json_at("attempts")).values().sorted()
}

// ## Which defect a name is for

test "a defect's name that's pasted with invisible characters is the same defect" {
  with_car(attempts: 3, (car, _) => {
    expect not is_flagged(car.log("stalling", "02-01", "02-01"))
    expect not is_flagged(car.log("stalling\u{200b}", "03-01", "03-01"))
    expect is_flagged(car.log("stal\u{ad}ling", "04-01", "04-01"))
    expect car.page().json_at("attempts") == `{"stalling":3}`
  })
}

test "a name that only a flag still shows begins a new defect" {
  with_car((car, _) => {
    car.log_each("stalls", ["02-01", "02-08", "02-15", "02-22"])
    expect_renamed(4, car.rename("stalls", "stalling"), flagged: true)
    expect car.log("stalls", "03-01", "03-01").status() == 201

    expect car.page().json_at("attempts") == `{"stalling":4,"stalls":1}`
    expect car.page().int_at("flags.size") == 1 and car.crossing().defect == "stalls"
  })
}

// ## A name's length

fn expect_wrong_length(field: Str, reply: Reply) {
  expect reply.status() == 400 and reply.text_at("field") == field
  expect reply.text_at("error") == "{field}: must have 1 to 100 characters"
}

test "a name that's blank gets the same message as one that's too long" {
  with_car((car, _) => {
    expect_wrong_length("defect", car.log(each(" ", "x".repeat(101)), "02-01", "02-01"))
    expect car.log("x".repeat(100), "02-01", "02-01").status() == 201
  })
}

const mirror: Str = "Außenspiegel schließt nicht, großes Geräusch außen bei Kälte und Nässe, Fußraum wird regelmäßig naß"

test "a name that grew past 100 characters as it was saved can be sent back" {
  with_car((car, _) => {
    (typed, shown) = each(
      (copy mirror, unicode.lower(mirror).replace("ß", "ss")),
      ("İ".repeat(100), "i\u{307}".repeat(100)),
    )
    is_by_earlier_build = each(false, true)
    if is_by_earlier_build {
      car.save_each(shown, ["02-01"])
    } else {
      car.log_each(typed, ["02-01"])
    }

    expect car.defects() == [shown]
    expect car.log(shown, "02-08", "02-08").status() == 201 and car.attempts() == [2]
    expect car.correct(1, shown, "02-01", "02-02").status() == 200
    expect_renamed(0, car.rename(shown, shown))
    expect_renamed(2, car.rename(shown, "mirror"))
    expect_wrong_length("defect", car.log("x".repeat(101), "02-15", "02-15"))
  })
}

// Each of these is saved as more than one character.
const growing: Str = "ßẞİŉǰΐﬃﬆᾷ\u{958}\u{344}\u{fb2c}\u{1d160}"

test "every name that a vehicle's page shows is accepted for it, and no other that's too long" (
  start: Text,
  pick: Size,
) {
  filler = growing.char_list()[pick % growing.char_count()]
  chars = start.char_list().first_items(50) + List.filled(100, filler)
  with_car((car, _) => {
    car.log_each(Text.from_chars(chars[..100]), ["02-01"])
    shown = car.defects()[0]
    car.log_each(shown, ["02-08", "02-15", "02-22"])
    expect car.correct(1, shown, "02-01", "02-02").status() == 200 and car.attempts() == [4]
    car.log_each("noise", ["02-23"])
    expect_renamed(1, car.rename("noise", shown), flagged: true)

    // Now only the flag shows it.
    expect_renamed(5, car.rename(shown, "mirror"), flagged: true)
    expect_renamed(5, car.rename("mirror", car.crossing().defect), flagged: true)

    for (own_car, name) in [
      (car, shown + "7"),
      (car, shown + "\u{0}"),
      (new_car(car.client, 2), shown),
    ] {
      if name.char_count() <= 100 { continue }
      expect_wrong_length("defect", own_car.log(name, "03-01", "03-01"))
      expect_wrong_length("defect", own_car.correct(1, name, "03-01", "03-01"))
      expect_wrong_length("from", own_car.rename(name, "mirror"))
      expect_wrong_length("to", own_car.rename("mirror", name))
    }
  })
}

test "a long name that was saved with an invisible character can be sent back to correct its visit" {
  with_car((car, _) => {
    name = "ss".repeat(99)
    car.save_each("{name}\u{200b}", ["02-01"])
    expect car.correct(1, car.defects()[0], "02-01", "02-01").status() == 200
    expect car.defects() == [name]
  })
}

// ## Names that look alike

fn expect_one_flag(car: Car, day_in: Str) {
  expect car.attempts() == [4] and car.page().int_at("flags.size") == 1
  expect car.crossing().rule == :attempts and "{car.crossing().date_in}" == full_date(day_in)
}

test "two spellings that look alike are one defect, in either order" {
  pairs: List<(Text, Text)> = [
    ("won't start", "won’t start"),
    ("ABS", "ＡＢＳ"),
    ("ブレーキ", "ﾌﾞﾚｰｷ"),
    ("IŞIK", "ışık"),
    ("FREN SESİ", "fren sesi"),
    ("check-engine light", "check–engine light"),
    (`"eco" light`, "“eco” light"),
  ]
  with_car((a, _) => {
    for at, (first, second) in pairs + pairs.map(pair => (pair.1, pair.0)) {
      b = new_car(a.client, 2 + at)
      b.log_each(first, ["02-01", "02-08"])
      expect not is_flagged(b.log(second, "02-15", "02-15"))
      expect is_flagged(b.log(second, "02-22", "02-22"))
      expect_one_flag(b, "02-22")
    }
  })
}

test "an accent still counts, and a hyphen isn't a space" {
  with_car((car, _) => {
    (first, second) = each(("ΘΟΡΥΒΟΣ", "θόρυβος"), ("air bag", "air-bag"))
    car.log_each(first, ["02-01", "02-08"])
    car.log_each(second, ["02-15", "02-22"])
    expect car.attempts() == [2, 2] and car.page().int_at("flags.size") == 0
  })
}

test "another spelling is a repeat, and finds the defect to rename" {
  with_car((car, _) => {
    car.log_each("won't start", ["02-01"])
    expect_repeat_of(1, car.log("won’t start", "02-01", "02-01"))
    expect_renamed(1, car.rename("won’t start", "no start"))
  })
}

test "a defect keeps the spelling that its vehicle had first, even if that visit is void" {
  with_car((car, _) => {
    car.log_each("won’t start", ["02-01"])
    expect car.void(1).status() == 200
    car.log_each("won't start", ["02-08"])
    expect car.page().json_at("attempts") == `{"won’t start":1}`
  })
}

test "a new visit adds to the attempts that an earlier build saved, in either spelling" {
  with_car((car, _) => {
    car.save_each("won’t start", ["02-01", "02-08", "02-15"])
    car.log_each(each("won’t start", "won't start"), ["02-22"])
    expect_one_flag(car, "02-22")
  })
}

test "a rename merges two spellings that an earlier build saved" {
  with_car((car, _) => {
    car.save_each("won't start", ["02-01", "02-08"])
    car.save_each("won’t start", ["02-15", "02-22"])

    // The third spelling is neither of those.
    (from, to) = each(
      ("won’t start", "won't start"),
      ("won't start", "won’t start"),
      ("won‘t start", "won't start"),
      ("won't start", "won‘t start"),
    )
    expect_renamed(2, car.rename(from, to), flagged: true)
    expect_one_flag(car, "02-22")
    for id in 1..=4 {
      page = car.entries(id)
      expect page.json_at("items.{page.int_at("items.size") - 1}.visit")
        == car.page().json_at("visits.{id - 1}")
    }
  })
}

test "callers who log two spellings at once start one count" {
  with_car((car, _) => {
    (names, days) = (["won't start", "won’t start"], ["02-01", "02-08"])
    simulate(only: [], () => {
      _ = tasks.map_index(2, i => car.log(names[i], days[i], days[i]))
    })

    expect car.attempts() == [2]
  })
}

// Returns a name as it was saved before look-alike names became one defect, when each visit kept
// its own spelling. The name mustn't have an invisible character.
fn as_saved_before(typed: Str) -> Text { unicode.words(unicode.name_key(typed)).join(" ") }

test "no request starts a second count with a name that looks alike" (
  pieces: samples.Pieces,
  is_by_earlier_build: Bool,
) {
  [first, second, third] = samples.spellings(pieces) else panic("there are three")
  with_car(now: "03-10T13:00", (car, _) => {
    if is_by_earlier_build {
      car.save_each(as_saved_before(first), ["02-01"])
    } else {
      car.log_each(first, ["02-01"])
    }

    expect car.log(second, "03-01").int_at("id") == 2
    car.log_each("{second}7", ["02-08", "02-15"])
    expect car.attempts() == [2, 2]

    expect_repeat_of(1, car.log(third, "02-01", "02-01"))
    expect_still_open(2, car.log(third, "03-02", "03-02"))
    expect car.correct(1, third, "02-01", "02-01").status() == 200 and car.actions(1) == ["logged"]
    expect_renamed(0, car.rename(second, third))

    expect car.correct(3, third, "02-08", "02-08").status() == 200 and car.attempts() == [1, 3]
    expect_renamed(1, car.rename("{first}7", third), flagged: true)
    expect_one_flag(car, "03-01")
    expect_renamed(4, car.rename(second, "noise"), flagged: true)
  })
}

type Standing = counts | is_void | is_before_delivery

test "a vehicle that already has two spellings gets no further count, and no repeat" (
  pieces: samples.Pieces,
  first_is: Standing,
  pick: u8,
) {
  names = samples.spellings(pieces).map(name => as_saved_before(name))
  sent = names[Int(pick) % 3]
  with_car((car, _) => {
    first_day = if first_is == :is_before_delivery { "01-01" } else { "02-01" }
    car.save_each(names[0], [first_day])
    car.save_each(names[1], ["02-08"])
    if first_is == :is_void {
      expect car.void(1).status() == 200
    } else {
      // A correction that sends back what the page shows leaves the visit as it is.
      expect car.correct(1, names[0], first_day, first_day).status() == 200
      expect car.actions(1) == ["logged"]
      expect_repeat_of(1, car.log(sent, first_day, first_day))
    }

    expect_repeat_of(2, car.log(sent, "02-08", "02-08"))

    before = car.attempts()
    car.log_each(sent, ["02-15"])
    car.log_each("noise", ["02-22"])
    expect car.rename("noise", sent).int_at("renamed") == 1
    expect car.attempts().size == before.size and car.attempts().sum() == before.sum() + 2
  })
}
