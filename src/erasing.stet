// What a change may do to the items that are kept, and why each kind of edit does no more. None of
// this runs. `State.rules` has it proved of every change.
import ./fate { exists, goes_with, holder, is_deletion, is_live, rehangs_only }
import ./sealing
import ./shape { is_tree }
import ./state { State, root }

// Whether the item is live or in the trash. Any other is gone, even if it still has a row.
pub spec fn is_kept(state: State, id: Str) -> Bool {
  is_live(state, id) or any top: Text { is_deletion(state, top) and goes_with(state, id, top) }
}

// What any member, or the sweep, may do: nothing that's kept is lost, and nothing gone comes back.
pub spec fn erases_nothing(before: State, after: State) -> Bool {
  every id: Text {
    if exists(before, id) { is_kept(after, id) == is_kept(before, id) }
  }
}

// What an administrator may do: nothing live is lost, and nothing gone comes back.
pub spec fn erases_only_trash(before: State, after: State) -> Bool {
  every id: Text {
    if is_live(before, id) { is_kept(after, id) }
  }
    and every id: Text {
      if exists(before, id) and is_kept(after, id) { is_kept(before, id) }
    }
}

// ## In one state

// An item is kept if what it goes with is.
pub proof fn shares_fate(state: State, id: Str, top: Str) {
  claim if goes_with(state, id, top) { is_kept(state, id) == is_kept(state, top) }

  fate.follows(state, id, top, root)
  prove every end: Text {
    if goes_with(state, id, top) and is_deletion(state, end) {
      goes_with(state, id, end) == goes_with(state, top, end)
    }
  } by {
    fate.follows(state, id, top, end)
  }
}

// One that isn't attached is only kept if it's a deletion's item.
pub proof fn detached_fate(state: State, id: Str) {
  claim if id != root and holder(state, id) is none {
    is_kept(state, id) == is_deletion(state, id) and not is_live(state, id)
  }

  fate.step(state, id, root)
  prove every top: Text {
    if holder(state, id) is none { goes_with(state, id, top) == (id == top) }
  } by {
    fate.step(state, id, top)
  }
}

// ## Edits

// Whether no item has changed its holder, or started or stopped being a deletion, but `edited`.
pub spec fn affects_only(before: State, after: State, edited: Str) -> Bool {
  rehangs_only(before, after, edited) and every id: Text {
    if id != edited { is_deletion(after, id) == is_deletion(before, id) }
  }
}

// What goes with the edited item shares its new fate, and every other item keeps its old one.
pub proof fn edit_decides(before: State, after: State, edited: Str) {
  require affects_only(before, after, edited)
  claim every id: Text {
    if is_tree(before) and exists(before, id) {
      if goes_with(before, id, edited) {
        is_kept(before, id) == is_kept(before, edited)
          and is_kept(after, id) == is_kept(after, edited)
      } else {
        is_kept(after, id) == is_kept(before, id)
      }
    }
  } by {
    shares_fate(before, id, edited)
    shares_fate(after, id, edited)
    fate.goes_alike(before, after, edited, id, edited)
    fate.goes_alike(before, after, edited, id, root)
    prove every top: Text {
      if not goes_with(before, id, edited) {
        goes_with(after, id, top) == goes_with(before, id, top)
      }
    } by {
      fate.goes_alike(before, after, edited, id, top)
    }
  }
}

// An edit that leaves its own item as kept or as gone as it was erases nothing.
pub proof fn edit_is_harmless(before: State, after: State, edited: Str) {
  require affects_only(before, after, edited)
  claim if is_tree(before) and is_kept(after, edited) == is_kept(before, edited) {
    erases_nothing(before, after)
  }

  edit_decides(before, after, edited)
}

pub proof fn adding_is_harmless(before: State, after: State) {
  require is_tree(before), fate.only_adds_live(before, after)
  claim erases_nothing(before, after)

  prove every id: Text, top: Text {
    if exists(before, id) and goes_with(before, id, top) { exists(before, top) }
  } by {
    fate.unused_id_is_alone(before, id, top)
  }
}

// An edit to something other than the items, or one that only empties the trash further.
pub proof fn same_items_go_alike(before: State, after: State) {
  require identical(after.items, before.items), is_tree(before)
  claim every id: Text, top: Text { goes_with(after, id, top) == goes_with(before, id, top) } by {
    if exists(before, id) { fate.goes_alike(before, after, root, id, top) }
    fate.step(before, id, top)
    fate.step(after, id, top)
  }
}

// ## The sweep

// Whether the same items are kept, each just as it was. Unlike `erases_nothing`, this adds up over
// any number of edits.
pub spec fn touches_only_gone(before: State, after: State) -> Bool {
  after.emptied_through == before.emptied_through
    and every id: Text {
      is_kept(after, id) == is_kept(before, id)
        and (identical(after.items.row(id), before.items.row(id)) or not is_kept(before, id))
        and (not is_deletion(before, id) or is_deletion(after, id))
    }
    and sealing.keeps_deletions_whole(before, after)
}

// Marking an item that's gone as erased, or removing its row, does no more than that.
pub proof fn sweeping_is_harmless(before: State, after: State, swept: Str) {
  require after.items.differs_only_at(before.items, swept)
  require after.emptied_through == before.emptied_through
  claim if is_tree(before)
      and not is_kept(before, swept)
      and after.items.row(swept)?.status is none | some(:erasing(_) | :erased(_)) {
    touches_only_gone(before, after)
  }

  fate.step(before, root, root)
  edit_decides(before, after, swept)
  detached_fate(before, swept)
  detached_fate(after, swept)
  sealing.edit_keeps_deletions(before, after, swept)
  prove every id: Text {
    if not exists(before, id) and id != swept { not is_kept(before, id) and not is_kept(after, id) }
  } by {
    detached_fate(before, id)
    detached_fate(after, id)
  }
}
