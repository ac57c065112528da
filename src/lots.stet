// The dye lots. A supervisor adds one before entering its bundles, so that a mistyped code can't
// put a bundle in a lot of its own.
import calls { Edit }
import server/backend { Staff }
import ../share/codes
import ../share/color { Color }
import ./state { Lot, State }

pub type Shade = state.Shade

// What a lot looks like. Its shade decides which orders it can fill, but only its code decides
// which pieces make a set.
pub data Look { shade: Shade, color: Color }
pub data DyeLot { key code: Text, look: Look, is_closed: Bool }

fn DyeLot.new(code: Str, lot: Lot) -> DyeLot {
  DyeLot { code, look: Look { shade: lot.shade, color: lot.color }, is_closed: lot.is_closed }
}

// For a code that comes from a saved row.
pub fn dye_lot(db: State, code: Str) -> DyeLot {
  DyeLot(code, db.lots.get(code) else panic("no dye lot is ever erased"))
}

fn saved_lot(db: State, code: Str) -> Lot {
  db.lots.get(code) else fail calls.not_found("There's no such dye lot.")
}

// The open lots come first.
export query list(_: Staff, db: State) -> List<DyeLot> {
  db.lots.all().map(row => DyeLot(row.key(), row.value())).sorted_by(lot => lot.is_closed)
}

export mutation add(_: Staff, edit db: State, code: Text, shade: Shade, color: Color) {
  lot_code = codes.read_lot_code(code)
    else fail calls.invalid("Use up to 16 letters, digits and hyphens.", field: "code")
  if db.lots.has(lot_code) {
    fail calls.invalid("There's already a dye lot {lot_code}.", field: "code")
  }

  db.lots.insert(lot_code, Lot { shade, color })
}

export mutation change_look(_: Staff, edit db: State, code: Text, change: Edit<Look>) -> Look {
  saved = saved_lot(db, code)
  look = change.over(DyeLot(code, saved).look)
  db.lots.put(code, Lot { ..saved, shade: look.shade, color: look.color })
  look
}

export mutation set_closed(_: Staff, edit db: State, code: Text, is_closed: Bool) {
  db.lots.put(code, Lot { ..saved_lot(db, code), is_closed })
}
