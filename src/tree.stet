// Finding and arranging files and folders.
import error
import ./names
import ./state { Item, State, root }

// The item in `folder` whose name clashes with `name`, and its id.
pub fn child_named(state: State, folder: Str, name: Str) -> (Text, Item)? {
  state.items.find(it => it.place, (folder, names.key(name)))
}

pub fn check_folder(state: State, id: Str) {
  if id != root and not state.items.has(id) { fail error.not_found("There's no such folder.") }
}

fn name_taken() -> error.Error {
  error.conflict("The folder already has an item with that name.", code: "name_taken")
}

pub fn add(edit state: State, id: Str, item: Item) {
  check_folder(state, item.parent)
  if child_named(state, item.parent, item.name) is not none { fail name_taken() }

  state.items.insert(id, item)
}
