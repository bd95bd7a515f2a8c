// The order in which a pen's contestants give their reasons, and so their speaking numbers.
import ../share/alphabetical
import ./access { Viewer }
import ./account
import ./contest_spec { speaks_first }
import ./state { State }

// Those who are withdrawn get a number too, in case they're reinstated.
pub fn work_out(db: State, contest_id: Str, pen_id: Str) -> List<Text> {
  claim every id: Text {
    result.count(it => it == id)
      == if db.cards.row((contest_id, pen_id, id)) is none { 0 } else { 1 }
  }

  claim every i in 0..result.size, j in 0..i { speaks_first(db, result[j], result[i]) }

  keys = db.cards.all().under((contest_id, pen_id)).keys()
  ids = keys.map(key => key.2)
  prove every i in 0..ids.size, j in 0..i { ids[j] < ids[i] }
  prove every id: Text {
    ids.has(id) == (db.cards.row((contest_id, pen_id, id)) is not none)
  }

  prove every id: Text {
    ids.count(it => it == id) == if ids.has(id) { 1 } else { 0 }
  }

  ids.sorted_by(id => alphabetical.person_key(account.name_of(db, id), id))
}

// Returns none until reasons start, or if the viewer had no card in.
pub fn my_number(db: State, viewer: Viewer, pen_id: Str) -> Int? {
  order = try db.speaking_orders.get((viewer.contest_id, pen_id))
  1 + try order.find(viewer.user_id)
}
