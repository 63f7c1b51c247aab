// A slow, plain version of the service, written from the rules. It uses none of the real code. A
// day is a number, as in samples.tests.
import ./samples { Defect, Stay }

pub type Delivery = january_1 | january_11 | january_31
pub type Months = Int where 1 <= it <= 2

pub table first_day(delivery: Delivery) -> Int {
  :january_1  => 0
  :january_11 => 10
  :january_31 => 30
}

pub table last_day(delivery: Delivery, months: Int) -> Int {
  :january_1  | 1 => 30  // January 31
  :january_1  | _ => 58  // February 28
  :january_11 | 1 => 40  // February 10
  :january_11 | _ => 68  // March 10
  :january_31 | 1 => 58  // February 28
  :january_31 | _ => 88  // March 30
}

pub data Program { months: Months, attempts: Int, days: Int }
pub data Logged { id: Int, stay: Stay }

pub data Entry { visit: Logged, action: Text }

pub data Flag { visit: Logged, rule: Text, total: Int, threshold: Int, is_reversed: Bool = false }

pub data Car {
  program_id: Int = 1,
  delivery: Delivery = :january_1,
  visits: List<Logged> = [],  // in the order logged
  entries: List<Entry> = [],  // of all its visits, oldest first
  flags: List<Flag> = [],
}

pub data Tally {
  attempts: List<Defect> = [],  // one for each attempt
  days_out: Set<Int> = Set(),
  first_to_cross: Flag? = none,
}

pub fn Tally.attempts_at(self, defect: Defect) -> Int { @attempts.count(tried => tried == defect) }

pub fn Tally.most_attempts(self) -> Int {
  Defect.all.map(defect => @attempts_at(defect)).max() else 0
}

// Ticks the days off a calendar, a visit at a time.
pub fn Car.tally(self, program: Program, today: Int) -> Tally {
  (first, last) = (first_day(@delivery), last_day(@delivery, program.months))
  var tally = Tally {}
  for visit in @visits.sorted_by(logged => logged.stay.day_in) {
    Stay { defect, day_in, is_void, .. } = visit.stay
    if is_void { continue }
    if first <= day_in <= last { tally.attempts.push(defect) }
    for day in day_in..=visit.stay.last_day(today) {
      if first <= day <= last { _ = tally.days_out.add(day) }
    }

    if tally.first_to_cross is not none { continue }
    (attempts, days) = (tally.attempts_at(defect), tally.days_out.size)
    if attempts >= program.attempts {
      tally.first_to_cross = Flag {
        visit,
        rule: "attempts",
        total: attempts,
        threshold: program.attempts,
      }
    } else if days >= program.days {
      tally.first_to_cross = Flag {
        visit,
        rule: "days_out_of_service",
        total: days,
        threshold: program.days,
      }
    }
  }

  tally
}

// Returns the id of the visit that a stay would repeat. `own_id` is the visit that it corrects.
pub fn Car.repeated_by(self, stay: Stay, own_id: Int? = none) -> Int? {
  for other in @visits {
    if other.id == own_id or other.stay.is_void { continue }
    if (other.stay.defect, other.stay.day_in) == (stay.defect, stay.day_in) { return other.id }
  }

  none
}

// Returns the ids of the visits that would be a pair with this stay: one open, and the other later.
pub fn Car.still_open_with(self, stay: Stay, own_id: Int? = none) -> List<Int> {
  @visits
    .filter(other => {
      earlier = if other.stay.day_in < stay.day_in { other.stay } else { stay }
      other.id != own_id
        and not other.stay.is_void
        and other.stay.defect == stay.defect
        and other.stay.day_in != stay.day_in
        and earlier.is_open()
    })
    .map(other => other.id)
}

// Adds or replaces a visit, on the record, unless it's already just so.
pub fn Car.save(edit self, visit: Logged, action: Str) {
  if @visits.any(saved => saved.id == visit.id and saved.stay.to_visit() == visit.stay.to_visit()) {
    return
  }

  if @visits.find_where(saved => saved.id == visit.id) is some(at) {
    @visits[at] = visit
  } else {
    @visits.push(visit)
  }

  @entries.push(Entry { visit, action })
}

// Renames the visits whether or not that's allowed, and returns how many have changed.
pub fn Car.rename(edit self, from: Defect, to: Defect) -> Int {
  before = @entries.size
  for visit in @visits.filter(logged => logged.stay.defect == from) {
    @save(Logged { id: visit.id, stay: Stay { ..visit.stay, defect: to } }, "corrected")
  }

  @entries.size - before
}

// Returns the code for the first rule that two of its visits break.
pub fn Car.clash(self) -> Text? {
  counted = @visits.filter(visit => not visit.stay.is_void)
  if counted.any(visit => @repeated_by(visit.stay, visit.id) is not none) {
    return "repeated_visit"
  }

  if counted.any(visit => not @still_open_with(visit.stay, visit.id).is_empty()) {
    return "visit_still_open"
  }

  none
}

pub fn Car.is_flagged(self) -> Bool { @flags.any(flag => not flag.is_reversed) }

pub fn Car.is_in_shop(self) -> Bool {
  @visits.any(visit => visit.stay.is_open() and not visit.stay.is_void)
}

// Tries each day in turn, until after any window has closed.
pub fn Car.flag_due_on(self, program: Program) -> Int? {
  if @is_flagged() { return none }
  for day in 0..100 {
    if @tally(program, day).days_out.size >= program.days { return day }
  }

  none
}

// A program's id is its position, counting from 1.
pub data Fleet { programs: List<Program>, cars: List<Car>, today: Int }

pub fn Fleet.program_of(self, car: Car) -> Program { @programs[car.program_id - 1] }

// Looks at every car, whatever has changed. Returns how many it flags.
pub fn Fleet.raise_flags(edit self) -> Int {
  var raised = 0
  for edit car in @cars {
    if not car.is_flagged()
        and car.tally(@programs[car.program_id - 1], @today).first_to_cross is some(flag) {
      car.flags.push(flag)
      raised += 1
    }
  }

  raised
}
