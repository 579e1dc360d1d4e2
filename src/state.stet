// The stored data, and the rules that every change to it has to follow.
import server/saved_state { Tx }
import server/store
import ./access { Role }
import ./land { Land }

pub type Name = Text where not it.is_blank() and it.size <= 400, "must have 1 to 400 bytes of text"

pub data Property { name: Name, owner: Name, land: Land }

pub data PropertyIndexes { deadline: store.Index<Int> }

pub PropertyIndexes is store.Indexes<Text, Property> {
  fn add_keys(edit self, _id: Text, property: Property) { @deadline.add(property.land.deadline()) }
}

pub type State {
  pub properties: store.Table<Text, Property, store.InMemory, PropertyIndexes> = store.Table(),
}

pub State is store.Tables

pub const database = saved_state.Database<State>.new()

pub State is saved_state.Stored {
  keeps_members = true

  // This runs after every change, whichever route made it. If a rule is broken, nothing is saved.
  fn rules(before: State, after: State, edit tx: Tx) {
    State { properties } = after  // A new table won't compile until it's listed here.

    is_staff = tx.role >= Role.staff.level
    only_staff = properties.all_changes(before.properties, (_, _, _) => is_staff)
    tx.guard_rule("only staff set or change an obligation", only_staff)
  }
}
