// All that's known of one vehicle, as one value.
import json { Json }
import sql { Row }
import ./coverage { Day }

pub type Vin = Text where is_vin(it), "must be 17 digits and capital letters, with no I, O or Q"

fn is_vin(text: Str) -> Bool {
  text.size == 17 and text.bytes.all(c => c is '0'..='9' | 'A'..='H' | 'J'..='N' | 'P' | 'R'..='Z')
}

pub data Vehicle is Json, Row { program_id: Int, delivered_on: Day }
