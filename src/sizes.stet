// How many bytes each row counts for, against the limit in src/room.stet. Each is at least what the
// row takes in memory, before or after a restart, even if its lists are half empty. README.md gives
// these numbers, and test/memory.stet tries them.
part of state

// Every row has the same key in this index, so it keeps the whole table's total.
pub type RoomIndex = store.Index<Int>
const every_row = 0

pub fn State.room_taken(self) -> Int {
  // A new table won't compile until it's listed here.
  State { properties, visits, revisions, amendments } = self
  properties.sum_by(it => it.room, every_row)
    + visits.sum_by(it => it.room, every_row)
    + revisions.sum_by(it => it.room, every_row)
    + amendments.sum_by(it => it.room, every_row)
}

// This covers a row's ids, names and index entries, and all of an amendment.
const any_row = 4_000

// A cell counts for about three times its size, since a change copies its map and writes that out.
fn Property.room(self) -> Size {
  any_row + if @standing is :monitored(land) { 200 * land.cells.size } else { 0 }
}

// Every visit counts as if it had been withdrawn with the longest reason, so that there's always
// room to withdraw it.
const any_withdrawal = 20_000

fn Visit.room(self) -> Size {
  any_row + any_withdrawal + 2 * @notes.size + 48 * @sighting.spots.size + match @evidence {
    :walk(routes) => routes.sum(route => 100 + 40 * route.size)
    :aerial(photographs) => 100 * photographs.size
  }
}

fn Revision.room(self) -> Size { any_row + 2 * @reason.size + 200 * @changes.size }
