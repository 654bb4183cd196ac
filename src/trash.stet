// The trash. A deletion only marks the item that was deleted. What's inside it stays where it is,
// out of everyone's reach, and so comes back with it. An earlier deletion has a mark of its own.
import error
import json { Json }
import server/store
import ./erasing { erases_nothing }
import ./fate { goes_with, is_live }
import ./sealing { keeps_deletions_whole }
import ./shape { is_tree }
import ./state { Deletion, Item, Stamp, State, root }
import ./tree

// A deletion, and the item that it marks.
pub data Trashed { deletion: Deletion, item_id: Text, item: Item }

// Returns none unless the item marks a deletion that's still in the trash.
pub fn trashed(state: State, item_id: Str, item: Item) -> Trashed? {
  if item.status is :trashed(deletion) and deletion.id > state.emptied_through {
    return Trashed { deletion, item_id, item }
  }

  none
}

// The row that marks each deletion that's still in the trash, oldest first.
pub fn rows(state: State) -> store.Iter<Text, Item, store.InMemory, store.ByIndex<Text>> {
  state.items.all_by(it => it.deletion).after(state.emptied_through)
}

// The deletion that one of `rows` marks.
pub fn of_row(state: State, item_id: Str, item: Item) -> Trashed {
  trashed(state, item_id, item) else panic("the row is one of the trash's")
}

// Whether the deletion is in the trash, and `item_id` is what was deleted.
pub spec fn marks(state: State, deletion_id: Str, item_id: Str) -> Bool {
  state.items.row(item_id)?.status is some(:trashed(deletion))
    and deletion.id == deletion_id
    and deletion.id > state.emptied_through
}

pub fn has(state: State, deletion_id: Str) -> Bool {
  deletion_id > state.emptied_through and state.items.count_by(it => it.deletion, deletion_id) > 0
}

pub fn find(state: State, deletion_id: Str) -> Trashed {
  claim succeeds == any item_id: Text { marks(state, deletion_id, item_id) }
  claim if succeeds {
    marks(state, deletion_id, result.item_id)
      and identical(state.items.row(result.item_id), some(result.item))
      and result.item.status == :trashed(result.deletion)
      and result.deletion.id == deletion_id
  }

  claim if succeeds {
    every item_id: Text {
      if marks(state, deletion_id, item_id) { item_id == result.item_id }
    }
  }

  if state.items.find(it => it.deletion, deletion_id) is some((item_id, item))
      and trashed(state, item_id, item) is some(found) {
    return found
  }

  fail error.not_found("There's no such deletion in the trash.")
}

// An item that a deletion holds, with all that it holds inside that. `top_id` is the deletion's own
// item, which may be this one. `path` is where the item was when the deletion was made.
pub data Part { deletion: Deletion, top_id: Text, item_id: Text, item: Item, path: Text }

// How deep the item's folder was at the time. No name has a slash.
pub fn Part.folder_depth(self) -> Int { @path.count("/") - 1 }

// Whether the deletion is in the trash, and the item is its own or is still there with that.
pub spec fn holds(state: State, deletion_id: Str, item_id: Text?) -> Bool {
  any top: Text {
    marks(state, deletion_id, top) and goes_with(state, item_id else top, top)
  }
}

// Whether the part's deletion is in the trash, and holds just such an item.
pub spec fn is_in_trash(state: State, part: Part) -> Bool {
  marks(state, part.deletion.id, part.top_id)
    and goes_with(state, part.item_id, part.top_id)
    and identical(state.items.row(part.item_id), some(part.item))
}

// Returns none unless the deletion holds the item.
pub fn part_of(state: State, whole: Trashed, item_id: Str) -> Part? {
  claim (result is not none)
    == (state.items.row(item_id) is not none and goes_with(state, item_id, whole.item_id))
  claim if result is some(part) {
    part.deletion == whole.deletion
      and part.top_id == whole.item_id
      and part.item_id == item_id
      and identical(state.items.row(item_id), some(part.item))
  }

  var at: Text = item_id, way_up = List<Text>()
  while at != whole.item_id {
    // Everything that's been passed is attached, so the deletion holds the item if it holds `at`.
    invariant goes_with(state, at, whole.item_id) == goes_with(state, item_id, whole.item_id)

    proof fate.step(state, at, whole.item_id)
    if at == root { return none }
    inner = try state.items.get(at)
    if not inner.is_attached() { return none }
    way_up.push(inner.name)
    at = inner.parent
  }

  way_up.push(whole.deletion.path)
  Part {
    deletion: whole.deletion,
    top_id: whole.item_id,
    item_id,
    item: try state.items.get(item_id),
    path: way_up.reversed().join("/"),
  }
}

// With no `item_id`, the part is the whole deletion.
pub fn find_part(state: State, deletion_id: Str, item_id: Text?) -> Part {
  claim succeeds == holds(state, deletion_id, item_id)
  claim if succeeds {
    is_in_trash(state, result)
      and result.deletion.id == deletion_id
      and result.item_id == (item_id else result.top_id)
  }

  whole = find(state, deletion_id)
  part_of(state, whole, item_id else whole.item_id)
    else fail error.not_found("There's no such item in that deletion.")
}

pub fn delete(edit state: State, item_id: Str, deletion_id: Str, deleted: Stamp) -> Trashed {
  require deletion_id > state.emptied_through  // or it would count as emptied already
  claim if is_tree(old state) { is_tree(state) } by { shape.pruning_keeps_tree(old state, state) }
  claim if is_tree(old state) { erases_nothing(old state, state) } by {
    erasing.edit_is_harmless(old state, state, item_id)
  }

  claim if is_tree(old state) { keeps_deletions_whole(old state, state) } by {
    sealing.edit_keeps_deletions(old state, state, item_id)
  }

  // The deletion holds what went with the item while it was live, and only that stops being live.
  claim if succeeds { marks(state, deletion_id, item_id) }
  claim if succeeds and is_tree(old state) { sealing.holds_same(old state, state, item_id) } by {
    sealing.edit_keeps_own_contents(old state, state, item_id)
  }

  claim every id: Text {
    if succeeds and is_tree(old state) {
      is_live(state, id) == (is_live(old state, id) and not goes_with(old state, id, item_id))
    }
  } by {
    if fate.exists(old state, id) { fate.goes_alike(old state, state, item_id, id, root) }

    fate.detached_is_not_live(state, id, item_id)
  }

  var item = tree.live_item(state, item_id)
  deletion = Deletion { id: deletion_id, deleted, path: tree.path(state, item.parent, item.name) }
  item.status = :trashed(deletion)
  state.items.put(item_id, item)
  Trashed { deletion, item_id, item }
}

// What a part holds, counting the item itself. `earlier_deletions` were made from its folders,
// and don't come back with it.
pub data Contents is Json {
  files: Int = 0,
  folders: Int = 0,
  bytes: Int = 0,
  earlier_deletions: Int = 0,
}

pub fn contents(state: State, part: Part) -> Contents {
  if part.item.file() is some(file) { return Contents { files: 1, bytes: file.blob.size } }

  var total = Contents {}
  total.add_folder(state, part.item_id)
  total
}

// It goes down into each folder as it comes to it, since a list of them might not fit in memory.
fn Contents.add_folder(edit self, state: State, folder: Str) {
  @folders += 1
  for row in state.items.all_with_key(it => it.parent, folder) {
    (id, child) = (row.key(), row.value())
    if not child.is_attached() {
      if trashed(state, id, child) is not none { @earlier_deletions += 1 }
    } else if child.file() is some(file) {
      @files += 1
      @bytes += file.blob.size
    } else {
      // allow(may-not-terminate): a deletion's folders were live together, so at most 100 deep
      @add_folder(state, id)
    }
  }
}
