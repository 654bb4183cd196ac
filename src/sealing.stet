// Why a deletion holds just what was trashed with it, less any parts that were restored, whatever
// happens around it. None of this runs. `State.rules` has it proved of every change.
import ./erasing { is_kept }
import ./fate { exists, goes_with, holder, is_deletion, is_live }
import ./shape { is_tree }
import ./state { Deletion, Item, State, root }

// Whether the same items go with `top`, and those inside it haven't changed at all.
pub spec fn holds_same(before: State, after: State, top: Str) -> Bool {
  every id: Text {
    goes_with(after, id, top) == goes_with(before, id, top)
      and (id == top
        or not goes_with(before, id, top)
        or identical(after.items.row(id), before.items.row(id)))
  }
}

pub spec fn keeps_deletions_whole(before: State, after: State) -> Bool {
  every top: Text {
    if is_deletion(before, top) { holds_same(before, after, top) }
  }
}

// Whether `top` still marks the same deletion, which has counted one more part as restored.
pub spec fn counts_part(before: State, after: State, top: Str) -> Bool {
  before.items.row(top) is some(was)
    and after.items.row(top) is some(now)
    and was.status is :trashed(earlier)
    and now.status is :trashed(later)
    and identical(now, Item { ..was, status: now.status })
    and later == Deletion { ..earlier, parts_restored: later.parts_restored }
    and later.parts_restored == earlier.parts_restored + 1
}

// Whether nothing has joined `top`, what's still inside it hasn't changed, and what has left is
// live.
pub spec fn only_gives_back(before: State, after: State, top: Str) -> Bool {
  every id: Text {
    if goes_with(after, id, top) {
      goes_with(before, id, top)
        and (id == top or identical(after.items.row(id), before.items.row(id)))
    } else {
      not goes_with(before, id, top) or is_live(after, id)
    }
  }
}

// What any change may do. All but a restore keep deletions whole.
pub spec fn only_restores_parts(before: State, after: State) -> Bool {
  every top: Text {
    if is_deletion(before, top) {
      holds_same(before, after, top)
        or (only_gives_back(before, after, top) and counts_part(before, after, top))
    }
  }
}

// Whether no item but `edited` was attached, detached, or changed while it was attached.
pub spec fn edits_only(before: State, after: State, edited: Str) -> Bool {
  every id: Text {
    if id != edited and (holder(before, id) is not none or holder(after, id) is not none) {
      identical(after.items.row(id), before.items.row(id))
    }
  }
}

pub proof fn edit_keeps_own_contents(before: State, after: State, edited: Str) {
  require is_tree(before), edits_only(before, after, edited)
  claim holds_same(before, after, edited)

  prove every id: Text {
    goes_with(after, id, edited) == goes_with(before, id, edited)
      and (id == edited or not goes_with(before, id, edited) or holder(before, id) is not none)
  } by {
    if exists(before, id) { fate.goes_alike(before, after, edited, id, edited) }
  }
}

// An edit that neither starts nor ends inside `top` doesn't disturb it.
proof fn edit_misses(before: State, after: State, edited: Str, top: Str) {
  require is_tree(before), edits_only(before, after, edited), holder(before, top) is none
  require not goes_with(before, edited, top), not goes_with(after, edited, top)
  claim holds_same(before, after, top)

  prove every id: Text {
    goes_with(after, id, top) == goes_with(before, id, top)
      and (id == top or not goes_with(before, id, top) or holder(before, id) is not none)
  } by {
    if exists(before, id) {
      fate.goes_alike(before, after, edited, id, edited)
      fate.goes_alike(before, after, edited, id, top)
    }

    fate.follows(before, id, edited, top)
  }
}

// Whether the item is live or stands by itself, so that no deletion of another item holds it.
pub spec fn is_unsealed(state: State, id: Str) -> Bool {
  holder(state, id) is none or is_live(state, id)
}

pub proof fn edit_keeps_deletions(before: State, after: State, edited: Str) {
  require edits_only(before, after, edited)
  claim if is_tree(before)
      and (is_unsealed(before, edited) or not is_kept(before, edited))
      and is_unsealed(after, edited) {
    keeps_deletions_whole(before, after)
  }

  prove every top: Text {
    if is_tree(before)
        and (is_unsealed(before, edited) or not is_kept(before, edited))
        and is_unsealed(after, edited)
        and is_deletion(before, top) {
      holds_same(before, after, top)
    }
  } by {
    if top == edited {
      edit_keeps_own_contents(before, after, edited)
    } else {
      fate.step(before, edited, top)
      fate.step(after, edited, top)
      edit_misses(before, after, edited, top)
    }
  }
}

// An edit that makes its item live takes just what goes with that out of the deletion it was in.
proof fn reviving_gives_back(before: State, after: State, edited: Str, top: Str) {
  require is_tree(before), edits_only(before, after, edited), is_live(after, edited)
  require is_deletion(before, top), top != edited
  claim only_gives_back(before, after, top)

  edit_keeps_own_contents(before, after, edited)
  prove every id: Text {
    if goes_with(before, id, edited) {
      is_live(after, id) and not goes_with(after, id, top)
    } else {
      goes_with(after, id, top) == goes_with(before, id, top)
        and id != edited
        and (id == top or not goes_with(before, id, top) or holder(before, id) is not none)
    }
  } by {
    if exists(before, id) { fate.goes_alike(before, after, edited, id, top) }

    fate.step(before, id, edited)
    fate.step(before, id, top)
    fate.step(after, id, top)
    fate.follows(after, id, edited, root)
    fate.detached_is_not_live(after, id, top)
  }
}

// `top` is the item of the deletion that held `edited`, and may be that itself.
pub proof fn reviving_restores_part(before: State, after: State, edited: Str, top: Str) {
  require is_tree(before), edits_only(before, after, edited), is_live(after, edited)
  require is_deletion(before, top), goes_with(before, edited, top)
  require top == edited or counts_part(before, after, top)
  claim only_restores_parts(before, after)

  prove every other: Text {
    if is_deletion(before, other) {
      holds_same(before, after, other)
        or (only_gives_back(before, after, other) and counts_part(before, after, other))
    }
  } by {
    if other == edited {
      edit_keeps_own_contents(before, after, edited)
    } else if other == top {
      reviving_gives_back(before, after, edited, top)
    } else {
      fate.follows(before, edited, top, other)
      fate.detached_is_not_live(after, edited, other)
      edit_misses(before, after, edited, other)
    }
  }
}

// Live items that were added first make no difference to that.
pub proof fn adding_then_restoring(before: State, added: State, after: State) {
  require fate.only_adds_live(before, added), only_restores_parts(added, after)
  claim only_restores_parts(before, after)

  adding_keeps_deletions(before, added)
}

pub proof fn adding_keeps_deletions(before: State, after: State) {
  require fate.only_adds_live(before, after)
  claim keeps_deletions_whole(before, after)

  prove every top: Text, id: Text {
    if is_deletion(before, top) and not exists(before, id) {
      not goes_with(before, id, top) and not goes_with(after, id, top)
    }
  } by {
    fate.detached_is_not_live(after, id, top)
  }
}
