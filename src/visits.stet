// A repair visit: one stay at the shop, for one defect.
import json { Json }
import sql { Row }
import time { Date }

pub type Outcome = repaired | not_repaired | no_fault_found | awaiting_parts
pub Outcome is Json
pub Outcome is Row

// The vehicle is out of service on both dates, and on every day between them.
pub data Visit {
  claim_id: Int,
  defect: Text,
  date_in: Date,
  date_out: Date,
  outcome: Outcome,
  is_void: Bool = false,  // It was logged by mistake. It's kept because a flag may name it.
} where @date_in.day_number() <= @date_out.day_number()

pub Visit is Json
pub Visit is Row

// Whether both visits count, and are for one defect from one day.
pub fn Visit.is_same_stay(self, other: Visit) -> Bool {
  @date_in == other.date_in and @defect == other.defect and not @is_void and not other.is_void
}

// Bringing back a void visit is `corrected`.
pub type Action = logged | corrected | voided
pub Action is Json
pub Action is Row

// What happened to one visit, and how that left it.
pub data VisitChange is Row { visit_id: Int, action: Action, visit: Visit }
