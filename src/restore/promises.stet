// The terms of what a restore of `item_id` promises. None of this runs.
part of restore

// Whatever is live, is inside the item or is left in the trash stays just as it was, except that a
// part's deletion counts it. All that's added is folders, and an erased folder may be handed back
// to the sweep.
spec fn changes_only(before: State, after: State, item_id: Str) -> Bool {
  after.emptied_through == before.emptied_through and every id: Text {
    id == item_id
      or identical(after.items.row(id), before.items.row(id))
      or (before.items.row(id) is none and after.items.row(id)?.content is some(:folder))
      or erase.is_released(before, after, id)
      or (goes_with(before, item_id, id) and counts_part(before, after, id))
  }
}

spec fn adds_nothing(before: State, after: State) -> Bool {
  every id: Text {
    if fate.exists(after, id) { fate.exists(before, id) }
  }
}

// What's live afterward is what was live, what was trashed with the item, and what's new.
spec fn revives_exactly(before: State, after: State, item_id: Str) -> Bool {
  every id: Text {
    if fate.exists(before, id) {
      is_live(after, id) == (is_live(before, id) or goes_with(before, id, item_id))
    } else {
      not fate.exists(after, id) or is_live(after, id)
    }
  }
}

// All else in the trash is still in its own deletion: the rest of this one, and every other, even
// if it's inside the item.
spec fn spares_the_rest(before: State, after: State, item_id: Str) -> Bool {
  every other: Text, id: Text {
    if is_deletion(before, other)
        and goes_with(before, id, other)
        and not goes_with(before, id, item_id) {
      is_deletion(after, other) and goes_with(after, id, other) and not is_live(after, id)
    }
  }
}

// The item is as it was, but for its place. It has the name that was chosen, if one was, and is
// otherwise only renamed if its own was taken. The outcome says whether its name has changed.
spec fn tells_of_item(before: State, after: State, choice: Choice, outcome: Outcome) -> Bool {
  before.items.row(outcome.item) is some(was)
    and after.items.row(outcome.item) is some(now)
    and identical(now, Item { ..was, parent: now.parent, name: now.name, status: :attached })
    and outcome.is_renamed == (now.name != was.name)
    and if choice.name is some(name) {
      now.name == name
    } else {
      not (outcome.is_renamed and before.is_free(now.parent, was.name))
    }
}

// The item is in the kind of folder that the outcome's `placement` says.
spec fn tells_of_folder(before: State, after: State, outcome: Outcome) -> Bool {
  was = before.items.row(outcome.item) else return false
  now = after.items.row(outcome.item) else return false
  (outcome.placement is :rebuilt_parent) == (outcome.rebuilt_folders.size > 0)
    and match outcome.placement {
      :original_parent => now.parent == was.parent
      :replacement => not is_live(before, was.parent) and is_live(before, now.parent)
      :rebuilt_parent => not is_live(before, was.parent) and not fate.exists(before, now.parent)
      :top_folder => now.parent == root
      :chosen_folder => is_live(before, now.parent)
    }
}
