// A bundle as the page shows it.
import fields
import ../share/sets { Part }
import ../share/stages { Stage }
import ./lots { DyeLot }

// Who last changed a bundle's count, by name, and when.
pub data LastRecount { name: Text, at: Moment, good_before: Size }

// `sewer` is a name, which a waiting bundle doesn't have. It and `last_recount` are also none if
// the caller isn't to know.
pub data Ticket {
  key number: Int,
  lot: DyeLot,
  size: Text,
  part: Part,
  cut: Size,
  stage: Stage,
  since: Moment,
  sewer: Text?,
  good: Size,
  released: Size,
  last_recount: LastRecount?,
  may_put_back: Bool,
  may_recount: Bool,
  may_remove: Bool,
}

pub Ticket is fields.Fields
