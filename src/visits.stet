// A repair visit: one stay at the shop, for one defect.
import json { Json }
import sql { Row }
import time { Date }

pub type Outcome = repaired | not_repaired | no_fault_found | awaiting_parts | in_shop
pub Outcome is Json
pub Outcome is Row

// The vehicle is out of service on both dates, and on every day between them. A visit is *open*
// while the vehicle is still in the shop, and then it has no day out.
pub data Visit {
  claim_id: Int,
  defect: Text,
  date_in: Date,
  date_out: Date?,
  outcome: Outcome,
  is_void: Bool = false,  // It was logged by mistake. It's kept because a flag may name it.
}
  where (@date_out is none) == (@outcome == :in_shop)
    and @date_in.day_number() <= (@date_out else @date_in).day_number()

pub Visit is Json
pub Visit is Row

// How far the latest time zone is behind UTC.
const latest_zone = 12h

// Returns the latest day that has begun in every time zone, so that no flag comes early.
pub fn today(now: Moment) -> Date {
  // It's the day that began in UTC between 12 and 36 hours ago.
  claim if 0 <= now.ms() < 200_000_000_000_000 {
    12 * 3_600_000 <= now.ms() - result.day_number() * 86_400_000 < 36 * 3_600_000
  }

  time.date(now - latest_zone)
}

// Whether both visits count, and are for one defect from one day.
pub fn Visit.is_same_stay(self, other: Visit) -> Bool {
  @date_in == other.date_in and @defect == other.defect and not @is_void and not other.is_void
}

// Whether both visits count, and this one is open although the other is a later one for its defect.
pub fn Visit.is_left_open_by(self, other: Visit) -> Bool {
  @date_out is none
    and @date_in < other.date_in
    and @defect == other.defect
    and not @is_void
    and not other.is_void
}

// Whether a vehicle can't be given both visits.
pub fn Visit.clashes_with(self, other: Visit) -> Bool {
  @is_same_stay(other) or @is_left_open_by(other) or other.is_left_open_by(self)
}

// Bringing back a void visit is `corrected`.
pub type Action = logged | corrected | voided
pub Action is Json
pub Action is Row

// What happened to one visit, and how that left it.
pub data VisitChange is Row { visit_id: Int, action: Action, visit: Visit }
