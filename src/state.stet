// The stored data, and the rules that every change to it has to follow.
import server/saved_state { Tx }
import server/store
import ./access { Role }
import ./land { Evidence, Land, Sighting }

pub type Name = Text where not it.is_blank() and it.size <= 400, "must have 1 to 400 bytes of text"

pub data Property { name: Name, owner: Name, land: Land }

pub data PropertyIndexes { deadline: store.Index<Int> }

pub PropertyIndexes is store.Indexes<Text, Property> {
  fn add_keys(edit self, _id: Text, property: Property) { @deadline.add(property.land.deadline()) }
}

// `steward` is the name that its reporter had at the time.
pub data Visit {
  property: Text,
  steward: Text,
  reported_at: Moment,
  notes: Text,
  evidence: Evidence,
  sighting: Sighting,
}

pub type State {
  pub properties: store.Table<Text, Property, store.InMemory, PropertyIndexes> = store.Table(),
  pub visits: store.Table<Text, Visit> = store.Table(),
}

pub State is store.Tables

pub const database = saved_state.Database<State>.new()

pub State is saved_state.Stored {
  keeps_members = true

  // This runs after every change, whichever route made it. If a rule is broken, nothing is saved.
  fn rules(before: State, after: State, edit tx: Tx) {
    State { properties, visits } = after  // A new table won't compile until it's listed here.

    only_staff = tx.role >= Role.staff.level
      or properties.all_changes(before.properties, (_, was, now) => {
        was is some(earlier) and now is some(later) and is_same_obligation(earlier, later)
      })

    tx.guard_rule("only staff set or change an obligation", only_staff)

    var added = List<Visit>()
    visits_stand = visits.all_changes(before.visits, (_, was, now) => {
      if now is some(visit) { added.push(visit) }
      was is none
    })

    tx.guard_rule("a visit is never lost or rewritten", visits_stand)
    tx.guard_rule(
      "only stewards and staff report visits",
      added.is_empty() or tx.role >= Role.steward.level,
    )

    only_covered = properties.all_changes(before.properties, (id, was, now) => {
      (some(earlier), some(later)) = (was, now) else return true
      later.land.cells.all((spot, cell) => {
        cell == earlier.land.cells.get(spot)
          or added.any(
            visit => visit.property == id
              and visit.sighting.spots.has(spot)
              and cell.last_seen == visit.sighting.day
          )
      })
    })

    tx.guard_rule("a visit refreshes only the cells that it covers", only_covered)
  }
}

// Whether two versions of a property differ only in when their cells were seen.
fn is_same_obligation(a: Property, b: Property) -> Bool {
  a.name == b.name and a.owner == b.owner and a.land.unvisited() == b.land.unvisited()
}
