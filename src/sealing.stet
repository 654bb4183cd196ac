// Why a deletion holds just what was trashed with it, whatever happens around it. None of this
// runs. `State.rules` has it proved of every change.
import ./erasing { is_kept }
import ./fate { exists, goes_with, holder, is_deletion, is_live }
import ./shape { is_tree }
import ./state { State, root }

// Whether the same items go with `top`, and those inside it haven't changed at all.
pub spec fn holds_same(before: State, after: State, top: Str) -> Bool {
  every id: Text {
    goes_with(after, id, top) == goes_with(before, id, top)
      and (id == top
        or not goes_with(before, id, top)
        or identical(after.items.row(id), before.items.row(id)))
  }
}

pub spec fn keeps_deletions_whole(before: State, after: State) -> Bool {
  every top: Text {
    if is_deletion(before, top) { holds_same(before, after, top) }
  }
}

// Whether no item but `edited` was attached, detached, or changed while it was attached.
pub spec fn edits_only(before: State, after: State, edited: Str) -> Bool {
  every id: Text {
    if id != edited and (holder(before, id) is not none or holder(after, id) is not none) {
      identical(after.items.row(id), before.items.row(id))
    }
  }
}

pub proof fn edit_keeps_own_contents(before: State, after: State, edited: Str) {
  require is_tree(before), edits_only(before, after, edited)
  claim holds_same(before, after, edited)

  prove every id: Text {
    goes_with(after, id, edited) == goes_with(before, id, edited)
      and (id == edited or not goes_with(before, id, edited) or holder(before, id) is not none)
  } by {
    if exists(before, id) { fate.goes_alike(before, after, edited, id, edited) }
  }
}

// An edit that neither starts nor ends inside `top` doesn't disturb it.
proof fn edit_misses(before: State, after: State, edited: Str, top: Str) {
  require is_tree(before), edits_only(before, after, edited), holder(before, top) is none
  require not goes_with(before, edited, top), not goes_with(after, edited, top)
  claim holds_same(before, after, top)

  prove every id: Text {
    goes_with(after, id, top) == goes_with(before, id, top)
      and (id == top or not goes_with(before, id, top) or holder(before, id) is not none)
  } by {
    if exists(before, id) {
      fate.goes_alike(before, after, edited, id, edited)
      fate.goes_alike(before, after, edited, id, top)
    }

    fate.follows(before, id, edited, top)
  }
}

// Whether the item is live or stands by itself, so that no deletion of another item holds it.
pub spec fn is_unsealed(state: State, id: Str) -> Bool {
  holder(state, id) is none or is_live(state, id)
}

pub proof fn edit_keeps_deletions(before: State, after: State, edited: Str) {
  require edits_only(before, after, edited)
  claim if is_tree(before)
      and (is_unsealed(before, edited) or not is_kept(before, edited))
      and is_unsealed(after, edited) {
    keeps_deletions_whole(before, after)
  }

  prove every top: Text {
    if is_tree(before)
        and (is_unsealed(before, edited) or not is_kept(before, edited))
        and is_unsealed(after, edited)
        and is_deletion(before, top) {
      holds_same(before, after, top)
    }
  } by {
    if top == edited {
      edit_keeps_own_contents(before, after, edited)
    } else {
      fate.step(before, edited, top)
      fate.step(after, edited, top)
      edit_misses(before, after, edited, top)
    }
  }
}

pub proof fn adding_keeps_deletions(before: State, after: State) {
  require fate.only_adds_live(before, after)
  claim keeps_deletions_whole(before, after)

  prove every top: Text, id: Text {
    if is_deletion(before, top) and not exists(before, id) {
      not goes_with(before, id, top) and not goes_with(after, id, top)
    }
  } by {
    fate.detached_is_not_live(after, id, top)
  }
}
