// Carrying out a plan. These are the only edits that a restore makes.
part of restore

// `new_ids` has an id for each folder that the plan rebuilds.
fn apply(edit state: State, part: Part, plan: Plan, new_ids: [Text], created: Stamp) {
  require new_ids.size == plan.rebuilt.size
  proved require trash.is_in_trash(state, part)
  proved require is_live(state, plan.folder)
  proved require state.is_free(plan.folder, plan.name_at(0))
  claim if is_tree(old state) { is_tree(state) and erases_nothing(old state, state) }
  claim if is_tree(old state) { only_restores_parts(old state, state) }
  claim if is_tree(old state) and (old state).has_unique_names() { state.has_unique_names() }

  // The item goes where the plan says, and is otherwise as it was.
  claim has_folders(state, plan, new_ids, new_ids.size)
  claim every id in new_ids { not fate.exists(old state, id) }
  claim if new_ids.is_empty() { adds_nothing(old state, state) }
  claim identical(
    state.items.row(part.item_id),
    some(Item {
      ..part.item,
      parent: plan.folder_at(new_ids, new_ids.size),
      name: plan.name,
      status: :attached,
    }),
  )

  claim changes_only(old state, state, part.item_id)
  claim if is_tree(old state) { revives_exactly(old state, state, part.item_id) }
  claim if is_tree(old state) { spares_the_rest(old state, state, part.item_id) }

  Part { top_id, item_id, item, .. } = part
  proof fate.detached_is_not_live(state, item_id, top_id)
  parent = rebuild(edit state, plan, new_ids, created)
  spec rebuilt = state
  prove if is_tree(old state) {
    is_deletion(rebuilt, top_id)
      and goes_with(rebuilt, item_id, top_id)
      and not is_live(rebuilt, item_id)
  }

  state.items.put(item_id, Item { ..item, parent, name: plan.name, status: :attached })
  prove if is_tree(old state) { is_tree(state) } by {
    fate.live_is_outside(rebuilt, plan.folder_at(new_ids, new_ids.size), item_id)
    shape.placing_keeps_tree(rebuilt, state, item_id, item_id)
  }

  if item_id == top_id {
    erase.release(edit state, item.parent, created.at)
  } else {
    count_restored_part(edit state, top_id)
  }

  prove if is_tree(old state) { revives_exactly(old state, state, item_id) } by {
    fate.attaching_revives(rebuilt, state, item_id)
  }

  prove if is_tree(old state) { is_live(state, item_id) }

  prove if is_tree(old state) { erases_nothing(old state, state) } by {
    erasing.adding_is_harmless(old state, rebuilt)
    erasing.edit_is_harmless(rebuilt, state, item_id)
  }

  prove if is_tree(old state) { only_restores_parts(old state, state) } by {
    sealing.reviving_restores_part(rebuilt, state, item_id, top_id)
    sealing.adding_then_restoring(old state, rebuilt, state)
  }

  prove every other: Text, id: Text {
    if is_tree(old state)
        and is_deletion(old state, other)
        and goes_with(old state, id, other)
        and not goes_with(old state, id, item_id) {
      other != item_id and goes_with(state, id, other) and not is_live(state, id)
    }
  } by {
    fate.attaching_spares(rebuilt, state, item_id, other, id)
  }
}

fn count_restored_part(edit state: State, top_id: Str) {
  claim counts_part(old state, state, top_id)
  claim state.items.differs_only_at((old state).items, top_id)
  claim state.emptied_through == (old state).emptied_through
  claim if is_tree(old state) { is_tree(state) } by { shape.pruning_keeps_tree(old state, state) }

  top = state.items.get(top_id) else panic("the deletion was just found")
  :trashed(deletion) = top.status else panic("the rest is still in the trash")
  counted = Deletion { ..deletion, parts_restored: deletion.parts_restored + 1 }
  state.items.put(top_id, Item { ..top, status: :trashed(counted) })
}

// Makes the plan's folders, and returns the one that the item goes in.
fn rebuild(edit state: State, plan: Plan, new_ids: [Text], created: Stamp) -> Text {
  require new_ids.size == plan.rebuilt.size
  require every id in new_ids { id != root }
  proved require is_live(state, plan.folder), state.is_free(plan.folder, plan.name_at(0))
  claim only_adds_folders(old state, state)
  claim has_folders(state, plan, new_ids, new_ids.size)
  claim every id in new_ids { (old state).items.row(id) is none }
  claim if new_ids.is_empty() { identical(state, old state) }
  claim result == plan.folder_at(new_ids, new_ids.size)
  claim if is_tree(old state) {
    is_tree(state)
      and fate.only_adds_live(old state, state)
      and is_live(state, result)
      and state.is_free(result, plan.name)
  }

  claim if is_tree(old state) and (old state).has_unique_names() { state.has_unique_names() }

  var parent = plan.folder
  for at, rebuilt in plan.rebuilt {
    invariant only_adds_folders(old state, state)
    invariant has_folders(state, plan, new_ids, at) and parent == plan.folder_at(new_ids, at)
    invariant every level in 0..at { (old state).items.row(new_ids[level]) is none }
    invariant if is_tree(old state) { is_tree(state) and state.is_free(parent, plan.name_at(at)) }
    invariant if is_tree(old state) {
      fate.only_adds_live(old state, state) and is_live(state, parent)
    }

    spec before = state
    Rebuilt { name, stands_in_for } = rebuilt
    state.items.insert(new_ids[at], Item { parent, name, content: :folder, created, stands_in_for })
    proof fate.adding_is_live(before, state, new_ids[at])
    parent = new_ids[at]
  }

  parent
}

// The id of the folder that's `level` rebuilt folders below the plan's own.
spec fn Plan.folder_at(self, new_ids: [Text], level: Int) -> Text {
  if 0 < level <= new_ids.size { new_ids[level - 1] } else { @folder }
}

// Whether the first `count` of the plan's folders are there, each inside the last.
spec fn has_folders(state: State, plan: Plan, new_ids: [Text], count: Int) -> Bool {
  every level in 0..min(count, new_ids.size) {
    state.items.row(new_ids[level]) is some(folder)
      and folder.status is :attached
      and folder.content is :folder
      and folder.parent == plan.folder_at(new_ids, level)
      and folder.name == plan.name_at(level)
  }
}

proof fn folders_have_paths(state: State, plan: Plan, new_ids: [Text], start: [u8], level: Int) {
  require is_tree(state),
    has_folders(state, plan, new_ids, new_ids.size),
    0 <= level <= new_ids.size
  require shape.has_path(state, plan.folder, start)
  claim shape.has_path(state, plan.folder_at(new_ids, level), plan.path_at(start, level))
  decreases level

  if level > 0 { folders_have_paths(state, plan, new_ids, start, level - 1) }
}

spec fn only_adds_folders(before: State, after: State) -> Bool {
  after.emptied_through == before.emptied_through and every id: Text {
    identical(after.items.row(id), before.items.row(id))
      or (before.items.row(id) is none and after.items.row(id)?.content is some(:folder))
  }
}
