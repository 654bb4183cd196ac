// What a change may do to the items that are kept, and why each kind of edit does no more. None of
// this runs. `State.rules` has it proved of every change.
import ./fate { exists, goes_with, holder, is_deletion, is_live, rehangs_only }
import ./sealing
import ./shape { is_tree }
import ./state { State, root }

// Whether the item is live or in the trash. Any other is gone, even if it still has a row.
pub spec fn is_kept(state: State, id: Str) -> Bool {
  is_live(state, id) or any top: Text { is_deletion(state, top) and goes_with(state, id, top) }
}

// What any member, or the sweep, may do: nothing that's kept is lost, and nothing gone comes back.
pub spec fn erases_nothing(before: State, after: State) -> Bool {
  every id: Text {
    if exists(before, id) { is_kept(after, id) == is_kept(before, id) }
  }
}

// What an administrator may do: nothing live is lost, and nothing gone comes back.
pub spec fn erases_only_trash(before: State, after: State) -> Bool {
  every id: Text {
    if is_live(before, id) { is_kept(after, id) }
  }
    and every id: Text {
      if exists(before, id) and is_kept(after, id) { is_kept(before, id) }
    }
}

// ## In one state

// An item is kept if what it goes with is.
pub proof fn shares_fate(state: State, id: Str, top: Str) {
  claim if goes_with(state, id, top) { is_kept(state, id) == is_kept(state, top) }

  fate.follows(state, id, top, root)
}

// One that isn't attached is only kept if it's a deletion's item.
pub proof fn detached_fate(state: State, id: Str) {
  claim if id != root and holder(state, id) is none {
    is_kept(state, id) == is_deletion(state, id) and not is_live(state, id)
  }
}

// ## Edits

// Whether no item has changed its holder, or started or stopped being a deletion, but `edited`.
pub spec fn affects_only(before: State, after: State, edited: Str) -> Bool {
  rehangs_only(before, after, edited) and every id: Text {
    if id != edited { is_deletion(after, id) == is_deletion(before, id) }
  }
}

// What goes with the edited item shares its new fate, and every other item keeps its old one.
pub proof fn edit_decides(before: State, after: State, edited: Str) {
  require affects_only(before, after, edited)
  claim every id: Text {
    if is_tree(before) and exists(before, id) {
      if goes_with(before, id, edited) {
        is_kept(before, id) == is_kept(before, edited)
          and is_kept(after, id) == is_kept(after, edited)
      } else {
        is_kept(after, id) == is_kept(before, id)
      }
    }
  } by {
    // The same items go with `edited` before and after, so they share its fate in both.
    shares_fate(before, id, edited)
    shares_fate(after, id, edited)
    fate.goes_alike(before, after, edited, id, edited)
    prove every top: Text {
      if not goes_with(before, id, edited) {
        goes_with(after, id, top) == goes_with(before, id, top)
      }
    } by {
      fate.goes_alike(before, after, edited, id, top)
    }
  }
}

// An edit that leaves its own item as kept or as gone as it was erases nothing.
pub proof fn edit_is_harmless(before: State, after: State, edited: Str) {
  require affects_only(before, after, edited)
  claim if is_tree(before) and is_kept(after, edited) == is_kept(before, edited) {
    erases_nothing(before, after)
  }

  edit_decides(before, after, edited)
}

pub proof fn adding_is_harmless(before: State, after: State) {
  require is_tree(before), fate.only_adds_live(before, after)
  claim erases_nothing(before, after)
}

// ## The sweep

// Whether the same items are kept, each just as it was. Unlike `erases_nothing`, this adds up over
// any number of edits.
pub spec fn touches_only_gone(before: State, after: State) -> Bool {
  after.emptied_through == before.emptied_through
    and every id: Text {
      is_kept(after, id) == is_kept(before, id)
        and (identical(after.items.row(id), before.items.row(id)) or not is_kept(before, id))
        and (not is_deletion(before, id) or is_deletion(after, id))
    }
    and sealing.keeps_deletions_whole(before, after)
}

// Marking an item that's gone as erased, or removing its row, does no more than that.
pub proof fn sweeping_is_harmless(before: State, after: State, swept: Str) {
  require after.items.differs_only_at(before.items, swept)
  require after.emptied_through == before.emptied_through
  claim if is_tree(before)
      and not is_kept(before, swept)
      and after.items.row(swept)?.status is none | some(:erasing(_) | :erased(_)) {
    touches_only_gone(before, after)
  }

  fate.step(before, root, root)
  edit_decides(before, after, swept)
  detached_fate(after, swept)
  sealing.edit_keeps_deletions(before, after, swept)
}
