// The stored data, and the rules that every change to it has to pass.
import server/saved_state { Tx }
import server/store
import ./names { Name }

// The id of the top folder. It has no row, so nothing can rename, move or trash it.
pub const root = "root"

// An administrator has at least this role. The one who's named in the server's settings outranks
// the rest, and so can remove them.
pub const admin_role = 1
pub const first_admin_role = 2

// Who did something, and when. It has the member's name, so that it outlasts their account.
pub data Stamp { by: Text, at: Moment }

pub data Item { parent: Text, name: Name, created: Stamp }

pub data ItemIndexes { place: store.Index<(Text, Text)> }  // by parent, and then by name

pub ItemIndexes is store.Indexes<Text, Item> {
  fn add_keys(edit self, _id: Text, item: Item) {
    // The store refuses any change that would leave a folder with two items of one name.
    @place.add_unique((item.parent, names.key(item.name)))
  }
}

pub type State { pub items: store.Table<Text, Item, store.InMemory, ItemIndexes> = store.Table() }

pub State is store.Tables

pub const database = saved_state.Database<State>.new()

pub fn stamp(tx: Tx) -> Stamp {
  member = tx.members.get(tx.user_id) else panic("only a member's change is stamped")
  Stamp { by: member.name, at: tx.now }
}

pub State is saved_state.Stored {
  keeps_members = true

  fn rules(before: State, after: State, edit tx: Tx) {
    State { items } = after  // A new table won't compile until it's listed here.

    has_folder =
      items.all_new_values(before.items, item => item.parent, id => id == root or items.has(id))
    tx.guard_rule("every item is in a folder", has_folder)
  }
}
