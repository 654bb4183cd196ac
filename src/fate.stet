// What it means for an item to be live, in the trash or gone, and how an edit changes that. None of
// this runs.
import ./shape { Steps, is_tree, one_less }
import ./state { State, root }
import ./tree { Entry }

// The folder that `id` is attached to. There's none for a deletion's own item.
pub spec fn holder(state: State, id: Str) -> Text? {
  if id != root and state.items.row(id) is some(item) and item.status is :attached {
    return item.parent
  }

  none
}

pub spec fn hangs_from(state: State, id: Str, top: Str, steps: Steps) -> Bool {
  decreases max(steps.count, 0)

  if id == top { return true }
  if steps.count <= 0 { return false }

  parent = holder(state, id) else return false
  hangs_from(state, parent, top, one_less(steps))
}

// Whether `id` is `top`, or is inside it and wasn't deleted separately. For a deletion's item,
// these are what was trashed with it.
pub spec fn goes_with(state: State, id: Str, top: Str) -> Bool {
  any steps: Steps { hangs_from(state, id, top, steps) }
}

pub spec fn is_live(state: State, id: Str) -> Bool { goes_with(state, id, root) }

// Whether `id` is the item of a deletion that's still in the trash.
pub spec fn is_deletion(state: State, id: Str) -> Bool {
  id != root
    and state.items.row(id)?.status is some(:trashed(deletion))
    and deletion.id > state.emptied_through
}

pub spec fn exists(state: State, id: Str) -> Bool { id == root or state.items.row(id) is not none }

// ## In one state

pub proof fn step(state: State, id: Str, top: Str) {
  claim goes_with(state, id, top)
    == (id == top or (holder(state, id) is some(parent) and goes_with(state, parent, top)))

  if holder(state, id) is some(parent) {
    prove every steps: Steps {
      if hangs_from(state, parent, top, steps) { goes_with(state, id, top) }
    } by {
      prove hangs_from(state, id, top, Steps { count: max(steps.count, 0) + 1 })
    }
  }
}

proof fn follows_within(state: State, id: Str, top: Str, end: Str, steps: Steps) {
  require hangs_from(state, id, top, steps), holder(state, end) is none
  claim goes_with(state, id, end) == goes_with(state, top, end)
  decreases max(steps.count, 0)

  if id != top and holder(state, id) is some(parent) {
    follows_within(state, parent, top, end, one_less(steps))
    step(state, id, end)
  }
}

// An item leads to the same end as whatever it goes with: the top folder, say, or a deletion.
pub proof fn follows(state: State, id: Str, top: Str, end: Str) {
  claim if goes_with(state, id, top) and holder(state, end) is none {
    goes_with(state, id, end) == goes_with(state, top, end)
  }

  prove every steps: Steps {
    if hangs_from(state, id, top, steps) and holder(state, end) is none {
      goes_with(state, id, end) == goes_with(state, top, end)
    }
  } by {
    follows_within(state, id, top, end, steps)
  }
}

// Nothing live goes with an item that's trashed or erased.
pub proof fn detached_is_not_live(state: State, id: Str, top: Str) {
  claim if goes_with(state, id, top) and top != root and holder(state, top) is none {
    not is_live(state, id)
  }

  follows(state, id, top, root)
}

proof fn hangs_from_existing(state: State, id: Str, top: Str, steps: Steps) {
  require is_tree(state), exists(state, id), hangs_from(state, id, top, steps)
  claim exists(state, top)
  decreases max(steps.count, 0)

  if id != top and holder(state, id) is some(parent) {
    hangs_from_existing(state, parent, top, one_less(steps))
  }
}

// Nothing goes with an id that's not in use.
pub proof fn unused_id_is_alone(state: State, id: Str, top: Str) {
  claim if is_tree(state) and exists(state, id) and goes_with(state, id, top) { exists(state, top) }

  prove every steps: Steps {
    if is_tree(state) and exists(state, id) and hangs_from(state, id, top, steps) {
      exists(state, top)
    }
  } by {
    hangs_from_existing(state, id, top, steps)
  }
}

proof fn live_climbs(state: State, id: Str, other: Str, steps: Steps) {
  require hangs_from(state, id, root, steps), not is_live(state, other)
  claim shape.climbs(state, id, other, steps)
  decreases max(steps.count, 0)

  if holder(state, id) is some(parent) { live_climbs(state, parent, other, one_less(steps)) }
}

// A live folder is outside everything that's trashed, erased or not yet made.
pub proof fn live_is_outside(state: State, id: Str, other: Str) {
  require is_live(state, id), not is_live(state, other)
  claim shape.is_outside(state, id, other)

  prove every steps: Steps {
    if hangs_from(state, id, root, steps) { shape.is_outside(state, id, other) }
  } by {
    live_climbs(state, id, other, steps)
  }
}

pub proof fn ancestry_is_apart(state: State, id: Str, entries: [Entry], other: Str, from: Int) {
  require shape.leads_up(state, id, entries, root), 0 <= from <= entries.size, other != root
  require every entry in entries { entry.id != other }
  claim not goes_with(state, shape.id_at(entries, from, root), other)
  decreases entries.size - from

  if from < entries.size { ancestry_is_apart(state, id, entries, other, from + 1) }
}

// ## Edits

// Whether each item of `before` has the same holder in `after`, except perhaps `edited`.
pub spec fn rehangs_only(before: State, after: State, edited: Str) -> Bool {
  every id: Text {
    if id != edited and exists(before, id) { holder(after, id) == holder(before, id) }
  }
}

proof fn hangs_alike(before: State, after: State, edited: Str, id: Str, top: Str, steps: Steps) {
  require is_tree(before), rehangs_only(before, after, edited), exists(before, id)
  require top == edited
    or holder(after, edited) == holder(before, edited)
    or not goes_with(before, id, edited)
  claim hangs_from(after, id, top, steps) == hangs_from(before, id, top, steps)
  decreases max(steps.count, 0)

  step(before, id, edited)
  if id != top and steps.count > 0 and holder(before, id) is some(parent) {
    hangs_alike(before, after, edited, parent, top, one_less(steps))
  }
}

// An edit leaves alone what goes with the edited item, and where every other item leads.
pub proof fn goes_alike(before: State, after: State, edited: Str, id: Str, top: Str) {
  require is_tree(before), rehangs_only(before, after, edited), exists(before, id)
  claim if top == edited
      or holder(after, edited) == holder(before, edited)
      or not goes_with(before, id, edited) {
    goes_with(after, id, top) == goes_with(before, id, top)
  }

  if top == edited
      or holder(after, edited) == holder(before, edited)
      or not goes_with(before, id, edited) {
    prove every steps: Steps {
      hangs_from(after, id, top, steps) == hangs_from(before, id, top, steps)
    } by {
      hangs_alike(before, after, edited, id, top, steps)
    }
  }
}

// Whether `after` is `before` with nothing changed, and perhaps some more live items.
pub spec fn only_adds_live(before: State, after: State) -> Bool {
  after.emptied_through == before.emptied_through and every id: Text {
    if exists(before, id) {
      identical(after.items.row(id), before.items.row(id))
        and every top: Text { goes_with(after, id, top) == goes_with(before, id, top) }
    } else {
      not exists(after, id) or is_live(after, id)
    }
  }
}

pub proof fn adding_is_live(before: State, after: State, id: Str) {
  require after.items.differs_only_at(before.items, id), not exists(before, id)
  require after.emptied_through == before.emptied_through
  require holder(after, id) is not none
  claim if is_tree(before) and is_live(before, holder(after, id) else root) {
    is_tree(after) and shape.is_childless(after, id) and only_adds_live(before, after)
  }

  if is_tree(before) and holder(after, id) is some(parent) and is_live(before, parent) {
    live_is_outside(before, parent, id)
    shape.placing_keeps_tree(before, after, id, id)
    shape.unused_id_is_childless(before, id)
    prove every other: Text, top: Text {
      if exists(before, other) {
        goes_with(after, other, top) == goes_with(before, other, top)
      }
    } by {
      unused_id_is_alone(before, other, id)
      goes_alike(before, after, id, other, top)
    }

    step(before, parent, root)
  }
}

// Attaching a trashed item to a live folder makes just what goes with it live.
pub proof fn attaching_revives(before: State, after: State, top: Str) {
  require is_tree(before), rehangs_only(before, after, top)
  require exists(before, top), not is_live(before, top)
  require holder(after, top) is some(parent) and is_live(before, parent)
  claim every id: Text {
    if exists(before, id) {
      is_live(after, id) == (is_live(before, id) or goes_with(before, id, top))
    }
  }

  if holder(after, top) is some(parent) {
    follows(before, parent, top, root)
    goes_alike(before, after, top, parent, root)

    // Its new folder doesn't go with it, and so is still live.
    prove is_live(after, top)
  }

  prove every id: Text {
    if exists(before, id) {
      is_live(after, id) == (is_live(before, id) or goes_with(before, id, top))
    }
  } by {
    goes_alike(before, after, top, id, top)
    goes_alike(before, after, top, id, root)
    follows(after, id, top, root)  // What goes with it is live because it is.
  }
}

// What's in a deletion stays there, unless it goes with the item that's attached.
pub proof fn attaching_spares(before: State, after: State, top: Str, other: Str, id: Str) {
  require is_tree(before), rehangs_only(before, after, top)
  claim if is_deletion(before, other)
      and goes_with(before, id, other)
      and not goes_with(before, id, top) {
    goes_with(after, id, other) and not is_live(after, id)
  }

  if is_deletion(before, other) and goes_with(before, id, other) {
    goes_alike(before, after, top, id, other)
    detached_is_not_live(after, id, other)
  }
}

// A live item keeps its path through an edit that changes nothing live.
pub proof fn path_stays(before: State, after: State, id: Str, path: [u8]) {
  require is_live(before, id), shape.has_path(before, id, path)
  require every other: Text {
    if other != root and is_live(before, other) {
      identical(after.items.row(other), before.items.row(other))
    }
  }

  claim shape.has_path(after, id, path)
  decreases path.size

  if id != root and before.items.row(id) is some(item) {
    path_stays(before, after, item.parent, path[..path.size - item.name.size - 1])
  }
}
