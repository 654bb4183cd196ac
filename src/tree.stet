// Finding and arranging files and folders.
import error
import system
import ./erasing { erases_nothing }
import ./fate
import ./names { Name }
import ./sealing { keeps_deletions_whole }
import ./shape { is_tree }
import ./state { Item, State, root }

// How deep folders may nest, which also bounds the length of a path. Files don't count.
pub const max_depth = 100

// Folders in the trash count too. So do those that a restore rebuilds, but this never stops one, so
// a member may go over it. Full memory does stop one (see room.stet).
const max_folders_per_member = 100_000

// ## Finding

pub data Entry { id: Text, item: Item }

// The item `id`, its parent, and so on up to the top folder, which is left out.
pub fn ancestry(state: State, id: Str) -> List<Entry> {
  claim shape.leads_up(state, id, result, root)
  claim every other: Text {
    if every entry in result { entry.id != other } { shape.is_outside(state, id, other) }
  } by {
    shape.ancestry_avoids(state, id, result, other, 0)
  }

  var entries = List<Entry>(), at: Text = id
  while at != root {
    invariant shape.leads_up(state, id, entries, at)

    item = state.items.get(at) else panic("every item is in a folder")
    entries.push(Entry { id: at, item })
    at = item.parent
  }

  entries
}

// How many folders deep `folder` is. The top folder is at 0.
pub fn depth(state: State, folder: Str) -> Int { ancestry(state, folder).size }

// Whether the item can go in a folder that's `depth` deep, with no folder nested too deep. It's
// also false if the item holds more than `most_folders`, since no more than that are looked at.
pub fn fits_at(state: State, id: Str, depth: Int, most_folders: Int = system.no_limit) -> Bool {
  if not state.has_folder(id) { return depth <= max_depth }

  count_within(state, id, max_depth - depth, most_folders) is not none
}

// How many folders are inside this one. It's none if that's over `most`, or if they and it take
// more than that many levels. It goes down into each as it comes to it, since a list of them might
// not fit in memory.
fn count_within(state: State, folder: Str, levels: Int, most: Int) -> Int? {
  decreases levels

  if levels <= 0 { return none }

  var count = 0
  for row in state.items.all_with_key(it => it.subfolder_of, folder) {
    if count == most { return none }

    // allow(deep-input): `levels` starts at no more than `max_depth`
    inside = try count_within(state, row.key(), levels - 1, most - count - 1)
    count += 1 + inside
  }

  count
}

// The path of an item called `name` in `folder`, such as "/Reports/Q1.pdf".
pub fn path(state: State, folder: Str, name: Str) -> Text { "{folder_path(state, folder)}/{name}" }

// The top folder's is empty.
pub fn folder_path(state: State, folder: Str) -> Text {
  claim shape.has_path(state, folder, result)

  entries = ancestry(state, folder)
  var text = ""
  for at, entry in reverse entries {
    invariant shape.has_path(state, shape.id_at(entries, at, root), text)

    text.add("/{entry.item.name}")
  }

  text
}

// The item in `folder` whose name clashes with `name`, and its id.
pub fn child_named(state: State, folder: Str, name: Str) -> (Text, Item)? {
  claim (result is none) == state.is_free(folder, name)
  claim if result is some((id, item)) {
    identical(state.items.row(id), some(item))
      and item.is_attached()
      and item.parent == folder
      and names.key(item.name) == names.key(name)
  }

  state.items.find(it => it.place, (folder, names.key(name)))
}

// How many names in `folder` sort from `first` up to just before `end`. It doesn't visit each.
pub fn count_between(state: State, folder: Str, first: Str, end: Str) -> Int {
  places = state.items.all_by(it => it.place)
  places.from((folder, names.key(first))).before((folder, names.key(end))).count()
}

// The id of the deletion that took the item, by itself or with a folder. It's none if it's live.
// Trashed folders can lie in one another to any depth, so this goes no further up than it must.
pub fn taken_by(state: State, id: Str) -> Text? {
  claim (result is none) == fate.is_live(state, id)

  var at: Text = id
  while at != root {
    // Everything that's been passed is attached, so the item shares the fate of `at`.
    invariant fate.is_live(state, at) == fate.is_live(state, id)

    proof fate.step(state, at, root)
    item = state.items.get(at) else panic("every item is in a folder")
    if not item.is_attached() { return state.deletion_of(item) }
    at = item.parent
  }

  none
}

// Whether neither the item nor any folder above it is in the trash.
pub fn is_live(state: State, id: Str) -> Bool { taken_by(state, id) is none }

pub fn live_item(state: State, id: Str) -> Item {
  if state.items.get(id) is some(item) and is_live(state, id) { return item }

  fail error.not_found("There's no such item.")
}

pub fn check_folder(state: State, id: Str) {
  if not (state.has_folder(id) and is_live(state, id)) {
    fail error.not_found("There's no such folder.")
  }
}

// ## Arranging

pub fn name_taken() -> error.Error {
  error.conflict("The folder already has an item with that name.", code: "name_taken")
}

pub fn too_deep() -> error.Error {
  error.conflict("Folders can be nested at most {max_depth} deep.", code: "too_deep")
}

// Fails unless a new item can be given this place.
pub fn check_vacant(state: State, folder: Str, name: Name) {
  check_folder(state, folder)
  if child_named(state, folder, name) is not none { fail name_taken() }
}

pub fn add(edit state: State, id: Str, item: Item) {
  require id != root, item.is_attached()
  claim if is_tree(old state) { is_tree(state) and erases_nothing(old state, state) }
  claim if is_tree(old state) { keeps_deletions_whole(old state, state) }
  claim if (old state).has_unique_names() { state.has_unique_names() }

  check_vacant(state, item.parent, item.name)
  if item.is_folder() {
    if depth(state, item.parent) >= max_depth { fail too_deep() }
    if state.folders_made_by(item.created.by) >= max_folders_per_member {
      fail error.forbidden("You've made too many folders.", code: "over_quota")
    }
  }

  state.items.insert(id, item)
  proof fate.adding_is_live(old state, state, id)
  proof sealing.edit_keeps_deletions(old state, state, id)
}

// Gives an item another folder, another name or both. What's inside it goes along.
pub fn move(edit state: State, id: Str, folder: Str, name: Name) {
  claim if is_tree(old state) { is_tree(state) and erases_nothing(old state, state) }
  claim if is_tree(old state) { keeps_deletions_whole(old state, state) }
  claim if (old state).has_unique_names() { state.has_unique_names() }

  item = live_item(state, id)
  check_folder(state, folder)
  above = ancestry(state, folder)
  if above.any(entry => entry.id == id) {
    fail error.conflict("A folder can't be moved into itself.", code: "inside_itself")
  }

  if child_named(state, folder, name) is some((other, _)) and other != id { fail name_taken() }

  goes_deeper = above.size > depth(state, item.parent)
  if goes_deeper and not fits_at(state, id, above.size) { fail too_deep() }

  state.items.put(id, Item { ..item, parent: folder, name })
  proof shape.placing_keeps_tree(old state, state, id, id)
  prove if is_tree(old state) { fate.is_live(state, id) } by {
    fate.step(old state, id, root)
    fate.ancestry_is_apart(old state, folder, above, id, 0)
    fate.goes_alike(old state, state, id, folder, root)
    fate.step(state, id, root)
  }

  proof erasing.edit_is_harmless(old state, state, id)
  proof sealing.edit_keeps_deletions(old state, state, id)
}
