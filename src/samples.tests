// Small histories, and odd text, for the tests. A day is a number here, and day 0 is the day of
// delivery.
import time { Date }
import unicode
import ./coverage { Terms }
import ./visits { Outcome, Visit }

pub const delivered_on = Date { year: 2026, month: 1, day: 1 }

// A month from delivery, so days 0 to 30.
pub const january = coverage.window(delivered_on, 1)

pub const three_tries_or_twenty_days = Terms {
  coverage_months: 1,
  attempt_threshold: 3,
  day_threshold: 20,
}

pub fn date(day: Int) -> Date { delivered_on.plus_days(day) else panic("no such day") }

pub fn visit(defect: Str, day_in: Int, day_out: Int) -> Visit {
  Visit {
    claim_id: 1,
    defect,
    date_in: date(day_in),
    date_out: date(day_out),
    outcome: :not_repaired,
  }
}

pub fn open_visit(defect: Str, day_in: Int) -> Visit {
  Visit { ..visit(defect, day_in, day_in), date_out: none, outcome: :in_shop }
}

// Gives the visits the ids 1, 2 and so on.
pub fn numbered(visits: [Visit]) -> Map<Int, Visit> {
  var by_id = Map<Int, Visit>()
  for at, each_visit in visits { by_id[at + 1] = each_visit }
  by_id
}

pub type Defect = brakes | stalling | leak
pub type NearJanuary = Int where -6 <= it <= 36
pub type Nights = Int where 0 <= it <= 9

// A generated visit. These often overlap each other, and both ends of the window. An open one's
// `nights` mean nothing.
pub data Stay {
  defect: Defect,
  day_in: NearJanuary,
  nights: Nights,
  is_void: Bool,
  outcome: Outcome = :not_repaired,
}

pub fn Stay.is_open(self) -> Bool { @outcome == :in_shop }

// The last day that it's out of service, as things stand today.
pub fn Stay.last_day(self, today: Int) -> Int {
  if @is_open() { max(today, @day_in) } else { @day_in + @nights }
}

pub fn Stay.to_visit(self) -> Visit {
  if @is_open() {
    return Visit { ..open_visit(@defect.name, @day_in), is_void: @is_void }
  }

  Visit { ..visit(@defect.name, @day_in, @day_in + @nights), outcome: @outcome, is_void: @is_void }
}

// Every character that shows nothing and isn't whitespace: Unicode's ignorable ones, the control
// characters and the blank braille cell.
pub fn unseen_chars() -> List<Char> {
  var found: List<Char> = ['\u{2800}']
  for property in ["Default_Ignorable_Code_Point", "Cc"] {
    ranges = unicode.property_ranges(property) else panic("no such property")
    for range in ranges.chunks(2) {
      for code in range[0]..=range[1] { found.push(Char.of(u32(code)) else panic("no such Char")) }
    }
  }

  found.filter(c => not c.is_space())
}

// Each group has ways to write one thing.
pub const look_alikes: List<List<Text>> = [
  ["'", "‘", "’", "＇"],
  ["\"", "“", "”", "\u{ff02}"],
  ["-", "\u{2010}", "\u{2011}", "\u{2012}", "–", "—", "\u{2015}", "−", "－", "﹘", "⁻"],
  ["i", "ı", "I", "İ", "I\u{307}", "ｉ", "Ⅰ", "𝚤"],
  ["ị", "Ị", "ı\u{323}", "İ\u{323}"],
  ["í", "Í", "ı\u{301}", "İ\u{301}"],
  ["fi", "ﬁ", "Fİ", "fı"],
  ["a", "A", "ａ", "Ａ", "ª", "𝐀"],
  ["ss", "ß", "ẞ", "Ｓs"],
  ["mhz", "㎒", "MHz"],
  ["2", "²", "２", "②"],
  ["ブ", "ﾌﾞ", "フ\u{3099}"],
  ["σ", "ς", "Σ", "𝚺"],
  ["x y", "x\u{3000}y", "x \u{a0}y"],
]

// A generated piece of a name, and how each of three people would write it.
pub data Piece { group: u8, ways: [u8; 3] }
pub type Pieces = List<Piece> where 1 <= it.size <= 20

pub fn spellings(pieces: Pieces) -> List<Text> {
  List.filled_by(3, person => {
    pieces
      .map(piece => {
        group = look_alikes[Int(piece.group) % look_alikes.size]
        group[Int(piece.ways[person]) % group.size]
      })
      .join("")
  })
}
