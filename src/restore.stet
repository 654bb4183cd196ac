// Bringing a deletion back. `plan` decides where it goes, and `apply` does just what that says.
import error
import ./names { Name }
import ./state { Item, State, root }
import ./trash { Trashed }
import ./tree

pub type Placement =
  | original_parent  // wherever that is now
  | top_folder       // since it would be nested too deep otherwise

// The item goes in `folder`, which is live, under `name`, which is free there.
pub data Plan { placement: Placement, folder: Text, name: Name }

pub fn plan(state: State, trashed: Trashed) -> Plan {
  Trashed { item_id, item, .. } = trashed
  if not tree.is_live(state, item.parent) { fail error.conflict("Restore its folder first.") }

  if tree.depth(state, item.parent) + tree.height(state, item_id) > tree.max_depth {
    return plan_into(state, root, item, :top_folder)
  }

  plan_into(state, item.parent, item, :original_parent)
}

fn plan_into(state: State, folder: Str, item: Item, placement: Placement) -> Plan {
  Plan { placement, folder, name: free_name(state, folder, item) }
}

// The item's own name if that's free in `folder`, and otherwise the first alternative that is.
fn free_name(state: State, folder: Str, item: Item) -> Name {
  var name = item.name, attempt = 0
  while tree.child_named(state, folder, name) is not none {
    attempt += 1
    name = names.alternative(item.name, attempt, keeps_extension: not item.is_folder())
  }

  name
}

pub fn apply(edit state: State, trashed: Trashed, plan: Plan) {
  Trashed { item_id, item, .. } = trashed
  state.items.put(item_id, Item { ..item, parent: plan.folder, name: plan.name, status: :attached })
}
