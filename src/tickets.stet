// A bundle as the page shows it.
import fields
import ../share/sets { Part }
import ../share/stages { Stage }
import ./lots { DyeLot }

// `sewer` is a name. It's none if the bundle is waiting, or if the caller isn't to know.
pub data Ticket {
  key number: Int,
  lot: DyeLot,
  size: Text,
  part: Part,
  cut: Size,
  stage: Stage,
  since: Moment,
  sewer: Text?,
  good: Size,
  released: Size,
  may_put_back: Bool,
  may_recount: Bool,
  may_remove: Bool,
}

pub Ticket is fields.Fields
