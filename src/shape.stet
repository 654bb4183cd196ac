// What it means for the items to form a tree, and why each kind of edit keeps them one. None of
// this runs. `State.rules` has it proved of every change.
import ./state { State, root }
import ./tree { Entry }

pub spec data Steps { count: Int }

// Whether going up from `id` reaches the top folder within `steps`, without meeting `avoided`.
pub spec fn climbs(state: State, id: Str, avoided: Str, steps: Steps) -> Bool {
  decreases max(steps.count, 0)

  if id == root { return true }
  if steps.count <= 0 or id == avoided { return false }

  item = state.items.row(id) else return false
  climbs(state, item.parent, avoided, one_less(steps))
}

pub spec fn one_less(steps: Steps) -> Steps { Steps { count: steps.count - 1 } }

// Whether `id` is somewhere under the top folder, and is neither `other` nor inside it.
pub spec fn is_outside(state: State, id: Str, other: Str) -> Bool {
  any steps: Steps { climbs(state, id, other, steps) }
}

// A climb ends at the top folder, so avoiding that rules nothing out.
pub spec fn is_rooted(state: State, id: Str) -> Bool { is_outside(state, id, root) }

// Going up from any item, even one in the trash, leads to the top folder, which has no row. So
// there's no loop.
pub spec fn is_tree(state: State) -> Bool {
  state.items.row(root) is none and every id: Text {
    if state.items.row(id) is not none { is_rooted(state, id) }
  }
}

pub proof fn new_state_is_tree() { claim is_tree(State {}) }

pub spec fn is_childless(state: State, id: Str) -> Bool {
  every other: Text { state.items.row(other)?.parent != id }
}

pub proof fn unused_id_is_childless(state: State, id: Str) {
  claim if is_tree(state) and id != root and state.items.row(id) is none { is_childless(state, id) }
}

// ## Climbing

pub proof fn step_down(state: State, id: Str, other: Str) {
  require id != other or id == root
  require state.items.row(id) is some(item) and is_outside(state, item.parent, other)
  claim is_outside(state, id, other)

  if state.items.row(id) is some(item) {
    prove every steps: Steps {
      if climbs(state, item.parent, other, steps) { is_outside(state, id, other) }
    } by {
      prove climbs(state, id, other, Steps { count: max(steps.count, 0) + 1 })
    }
  }
}

// ## Edits

// Whether `after` differs from `before` in no item's parent, except perhaps that of `id`.
pub spec fn moves_only(before: State, after: State, id: Str) -> Bool {
  every other: Text {
    if other != id {
      after.items.row(other)?.parent == before.items.row(other)?.parent
    }
  }
}

// A climb that doesn't meet the edited item is the same afterward.
proof fn climb_misses(
  before: State,
  after: State,
  edited: Str,
  id: Str,
  avoided: Str,
  steps: Steps,
) {
  require moves_only(before, after, edited), climbs(before, id, avoided, steps)
  require avoided == edited or before.items.row(edited) is none
  claim climbs(after, id, avoided, steps), climbs(after, id, root, steps)
  decreases max(steps.count, 0)

  if id != root and before.items.row(id) is some(item) {
    climb_misses(before, after, edited, item.parent, avoided, one_less(steps))
  }
}

// A climb that does meet it goes on from there.
proof fn climb_meets(before: State, after: State, edited: Str, id: Str, steps: Steps) {
  require moves_only(before, after, edited), climbs(before, id, root, steps)
  require is_rooted(after, edited)
  claim is_rooted(after, id)
  decreases max(steps.count, 0)

  if id != root and id != edited and before.items.row(id) is some(item) {
    climb_meets(before, after, edited, item.parent, one_less(steps))
    step_down(after, id, root)
  }
}

// An item may go in any folder that's outside it, and a new one in any folder at all. A new one
// is then outside whatever its folder is outside.
pub proof fn placing_keeps_tree(before: State, after: State, id: Str, avoided: Str) {
  require moves_only(before, after, id), avoided == id or before.items.row(id) is none
  require after.items.row(id) is some(item) and is_outside(before, item.parent, avoided)
  claim if is_tree(before) and id != root { is_tree(after) }
  claim if avoided != id { is_outside(after, id, avoided) }

  if after.items.row(id) is some(item) {
    prove every steps: Steps {
      if climbs(before, item.parent, avoided, steps) {
        is_outside(after, item.parent, avoided) and is_rooted(after, item.parent)
      }
    } by {
      climb_misses(before, after, id, item.parent, avoided, steps)
    }

    step_down(after, id, root)
    prove every other: Text, steps: Steps {
      if climbs(before, other, root, steps) { is_rooted(after, other) }
    } by {
      climb_meets(before, after, id, other, steps)
    }
  }
}

// Whether nothing was added or moved, and nothing that was removed had children.
pub spec fn only_prunes(before: State, after: State) -> Bool {
  every id: Text {
    if after.items.row(id) is some(item) {
      before.items.row(id)?.parent == item.parent
        and (before.items.row(item.parent) is none or after.items.row(item.parent) is not none)
    }
  }
}

proof fn climb_stays(before: State, after: State, id: Str, steps: Steps) {
  require only_prunes(before, after), climbs(before, id, root, steps)
  require id == root or after.items.row(id) is not none
  claim climbs(after, id, root, steps)
  decreases max(steps.count, 0)

  if id != root and before.items.row(id) is some(item) {
    climb_stays(before, after, item.parent, one_less(steps))
  }
}

pub proof fn pruning_keeps_tree(before: State, after: State) {
  require only_prunes(before, after)
  claim if is_tree(before) { is_tree(after) }

  prove every id: Text, steps: Steps {
    if after.items.row(id) is not none and climbs(before, id, root, steps) { is_rooted(after, id) }
  } by {
    climb_stays(before, after, id, steps)
  }
}

// ## Ancestries

// Whether `entries` are the item `id`, its parent and so on, and `next` is the one above the last.
pub spec fn leads_up(state: State, id: Str, entries: [Entry], next: Str) -> Bool {
  id_at(entries, 0, next) == id and every at in 0..entries.size {
    entries[at].id != root
      and identical(state.items.row(entries[at].id), some(entries[at].item))
      and entries[at].item.parent == id_at(entries, at + 1, next)
  }
}

pub spec fn id_at(entries: [Entry], at: Int, next: Str) -> Str {
  if 0 <= at < entries.size { entries[at].id } else { next }
}

pub proof fn ancestry_avoids(state: State, id: Str, entries: [Entry], other: Str, from: Int) {
  require leads_up(state, id, entries, root), 0 <= from <= entries.size
  require every entry in entries { entry.id != other }
  claim is_outside(state, id_at(entries, from, root), other)
  decreases entries.size - from

  if from < entries.size {
    ancestry_avoids(state, id, entries, other, from + 1)
    step_down(state, entries[from].id, other)
  }
}

// ## Paths

// Whether `path` is the name of each item from the top folder down to `id`, each after a slash.
pub spec fn has_path(state: State, id: Str, path: [u8]) -> Bool {
  decreases path.size

  if id == root { return path.size == 0 }

  item = state.items.row(id) else return false
  slash = path.size - item.name.size - 1
  slash >= 0 and path[slash..] == "/" + item.name and has_path(state, item.parent, path[..slash])
}

pub proof fn path_grows(state: State, id: Str, above: [u8]) {
  claim if id != root
      and state.items.row(id) is some(item)
      and has_path(state, item.parent, above) {
    has_path(state, id, above + "/" + item.name)
  }
}
