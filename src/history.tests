import ./samples { Stay, three_tries_or_twenty_days }

type Nth = Int where 1 <= it <= 6
type Step = log(Stay) | correct(Nth, Stay) | void(Nth) | reverse_standing_flag | days_pass(Nth)

const terms = three_tries_or_twenty_days
const reversal = Reversal { reversed_by: 1, reversed_at: Moment.epoch(), reason: "A mistake." }

fn new_history() -> History {
  History {
    vehicle: VehicleRow { details: Vehicle { program_id: 1, delivered_on: samples.delivered_on } },
    claims: Map.of_pairs([(1, Claim { complaint: "It leaks." })]),
  }
}

test "a vehicle is flagged from the time that it crosses a line until a reversal" (
  steps: List<Step>,
) {
  var found = new_history(), should_be_flagged = false, now = samples.delivered_on.start_of_day()
  for step in steps {
    standing = found.flags.filter_map((id, flag) => if flag.reversal is none { id } else { none })
    change: Change = match step {
      :log(stay) => :log_visit(found.visits.size + 1, stay.to_visit())
      :correct(id, stay) => if found.visits.has(id) {
        :correct_visit(id, stay.to_visit())
      } else {
        continue
      }
      :void(id) => if found.visits.has(id) { :void_visit(id) } else { continue }
      :reverse_standing_flag => :reverse_flag(standing.first() else continue, reversal)
      :days_pass(days) => {
        now += 24h * days
        :new_day
      }
    }

    is_refused = match change {
      :log_visit(id, visit) | :correct_visit(id, visit) => found.visits.any(
        (other_id, other) => other_id != id
          and (other.is_same_stay(visit)
            or other.is_left_open_by(visit)
            or visit.is_left_open_by(other))
      )
      :reverse_flag(_, _) => found.crossing(terms, now) is not none
      else => false
    }

    if is_refused {
      expect found.apply(change, terms, now) fails error.Error { status: 409, .. }
    } else {
      _ = found.apply(change, terms, now)
      if step is :reverse_standing_flag { should_be_flagged = false }
    }

    if found.crossing(terms, now) is not none { should_be_flagged = true }
    expect maps.count(found.flags, flag => flag.reversal is none)
      == if should_be_flagged { 1 } else { 0 }
  }
}

test "a full history takes no more visits, but can still be corrected" {
  late = samples.visit("leak", 40, 40)
  var found = History { ..new_history(), visits: samples.numbered(List.filled(999, late)) }
  _ = found.apply(:log_visit(1000, samples.visit("leak", 41, 41)), terms, Moment.epoch())

  // The limit comes first, even for a repeat.
  one_more = each(late, samples.visit("leak", 42, 42))
  expect found.apply(:log_visit(1001, one_more), terms, Moment.epoch()) fails error.Error {
    status: 409,
    code: "too_many",
    ..,
  }

  _ = found.apply(:correct_visit(1, samples.visit("leak", 0, 19)), terms, Moment.epoch())
  expect found.is_flagged()
}
