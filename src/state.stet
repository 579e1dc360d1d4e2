// The stored data: its rows, their indexes and the tables that hold them.
part queries, changes, rules, sizes, valid, proofs/state

import error
import time
import server/saved_state { Tx }
import server/store
import ./access { caller_name, Role }
import ./days { Day }
import ./grid { Spot }
import ./land {
  are_changes_between, are_fair_shares, are_mapped_alike, is_acceptable, is_as_proposed,
  is_credit_for, latest_days, mapping_in, time_runs_out, Cell, Change, Dates, Evidence, Land,
  Proposal, Setup, Sighting, Survey, Terms,
}

pub type Name = Text where not it.is_blank() and it.size <= 400, "must have 1 to 400 bytes of text"
pub type Notes = Text where it.size <= 10_000
pub type Reason = Notes where not it.is_blank(), "can't be blank"

// A divided property hands all of its cells to its parcels, and stays only as a record.
pub type Standing = monitored(Land) | divided(Division)
pub data Division { at: Moment, parcels: List<Text> }

// A parcel is a property too. `parent` is the one that it was divided from, and `root` is the one
// that was first mapped, which may be itself.
pub data Property { name: Name, owner: Name, root: Text, parent: Text?, standing: Standing }

pub fn Property.land(self) -> Land {
  :monitored(land) = @standing else fail already_divided()
  land
}

pub fn already_divided() -> error.Error {
  error.conflict("this property has been divided, so use its parcels", code: "divided")
}

pub data PropertyIndexes { deadline: store.Index<Int>, root: store.Index<Text>, room: RoomIndex }

pub PropertyIndexes is store.Indexes<Text, Property> {
  fn add_keys(edit self, _id: Text, property: Property) {
    @room.add_amount(every_row, property.room())
    if property.standing is :monitored(land) {
      @deadline.add(land.deadline())
      @root.add(property.root)
    }
  }
}

// `steward` is its reporter's name. `root` is its property's, so a parcel finds the visits from
// before it was divided off without their being copied.
pub data Visit {
  property: Text,
  root: Text,
  steward: Text,
  reported_at: Moment,
  notes: Text,
  evidence: Evidence,
  sighting: Sighting,
  withdrawal: Withdrawal? = none,
}

// A visit that was reported by mistake stays on record, but no longer counts.
pub data Withdrawal { by: Text, at: Moment, reason: Text }

// A small request can be credited with a whole map, and a visit is kept for good. So this limits
// the total `daily_cost` of what one steward reports in a day, to tens of megabytes.
const daily_limit = 500_000

// Its cells, its points or photographs, and enough for its notes and the rest of its row.
fn Visit.daily_cost(self) -> Int {
  500 + @sighting.spots.size + match @evidence {
    :walk(routes) => routes.sum(route => route.size)
    :aerial(photographs) => photographs.size
  }
}

fn Visit.steward_and_date(self) -> (Text, time.Date) { (copy @steward, time.date(@reported_at)) }

pub data VisitIndexes {
  root_and_day: store.Index<(Text, Int)>,
  steward_and_date: store.Index<(Text, time.Date)>,
  room: RoomIndex,
}

pub VisitIndexes is store.Indexes<Text, Visit> {
  fn add_keys(edit self, _id: Text, visit: Visit) {
    @root_and_day.add((visit.root, visit.sighting.day))
    @steward_and_date.add(visit.steward_and_date())
    @room.add_amount(every_row, visit.room())
  }
}

// `root` is its property's, so a cell that one parcel released is known when another adds it.
pub data Revision {
  property: Text,
  root: Text,
  by: Text,
  at: Moment,
  reason: Text,
  changes: Frozen<Map<Spot, Change>>,
}

pub data RevisionIndexes { property: store.Index<Text>, root: store.Index<Text>, room: RoomIndex }

pub RevisionIndexes is store.Indexes<Text, Revision> {
  fn add_keys(edit self, _id: Text, revision: Revision) {
    @property.add(revision.property)
    @root.add(revision.root)
    @room.add_amount(every_row, revision.room())
  }
}

pub data Amendment { property: Text, by: Text, at: Moment, before: Setup, after: Setup }

pub data AmendmentIndexes { property: store.Index<Text>, room: RoomIndex }

pub AmendmentIndexes is store.Indexes<Text, Amendment> {
  fn add_keys(edit self, _id: Text, amendment: Amendment) {
    @property.add(amendment.property)
    @room.add_amount(every_row, any_row)
  }
}

pub type State {
  pub readonly properties: store.Table<Text, Property, store.InMemory, PropertyIndexes> =
    store.Table(),
  pub readonly visits: store.Table<Text, Visit, store.InMemory, VisitIndexes> = store.Table(),
  pub readonly revisions: store.Table<Text, Revision, store.InMemory, RevisionIndexes> =
    store.Table(),
  pub readonly amendments: store.Table<Text, Amendment, store.InMemory, AmendmentIndexes> =
    store.Table(),
}

pub State is store.Tables

pub const database = saved_state.Database<State>.new()
