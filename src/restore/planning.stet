// Deciding where a restore goes, and what it has to rebuild. Nothing here changes the state.
part of restore

// A folder for a restore to make, in place of one that's missing. It doesn't hold that one's whole
// item, which may have a long path.
data Rebuilt { name: Name, stands_in_for: MissingFolder }

// The `rebuilt` folders are made in `folder`, which is live, each inside the last. The item then
// goes in the innermost, under `name`.
data Plan { placement: Placement, folder: Text, rebuilt: List<Rebuilt> = [], name: Name }

// The name of what's put `level` folders below `folder`: a rebuilt folder, or after those the item.
spec fn Plan.name_at(self, level: Int) -> Name {
  if 0 <= level < @rebuilt.size { @rebuilt[level].name } else { @name }
}

// The path of what's `level` steps below `folder`, whose own is `start`.
spec fn Plan.path_at(self, start: [u8], level: Int) -> [u8] {
  if level <= 0 { start } else { @path_at(start, level - 1) + "/" + @name_at(level - 1) }
}

fn plan(state: State, part: Part, choice: Choice) -> Plan {
  claim succeeds == can_follow(state, part, choice)
  claim if succeeds {
    is_live(state, result.folder) and state.is_free(result.folder, result.name_at(0))
  }

  // With no `parent`, the plan is the usual one, but for a chosen name.
  claim if succeeds and choice.parent is none and usual_plan(state, part) returns usual {
    identical(result, Plan { ..usual, name: choice.name else usual.name })
  }

  placed = if choice.parent is some(folder) {
    plan_for_chosen(state, part, folder)
  } else {
    usual_plan(state, part)
  }

  // Nothing is added to a chosen name, so a clash can't be settled. A rebuilt folder has none.
  name = choice.name else return placed
  if placed.rebuilt.is_empty() and tree.child_named(state, placed.folder, name) is not none {
    fail tree.name_taken()
  }

  Plan { ..placed, name }
}

// A choice is only refused for a folder that isn't live, one that's too deep, or a name that's
// taken.
spec fn can_follow(state: State, part: Part, choice: Choice) -> Bool {
  opaque

  if choice.parent is some(folder) {
    return state.has_folder(folder)
      and is_live(state, folder)
      and can_restore_at_depth(state, part, tree.depth(state, folder))
      and (if choice.name is some(name) { state.is_free(folder, name) } else { true })
  }

  name = choice.name else return true
  usual = usual_plan(state, part)
  not usual.rebuilt.is_empty() or state.is_free(usual.folder, name)
}

// The folder has to be live. Otherwise the item would join a deletion, and might be inside itself.
fn plan_for_chosen(state: State, part: Part, folder: Str) -> Plan {
  tree.check_folder(state, folder)
  if not can_restore_at_depth(state, part, tree.depth(state, folder)) { fail tree.too_deep() }

  Plan { placement: :chosen_folder, folder, name: free_name(state, folder, part.item) }
}

fn usual_plan(state: State, part: Part) -> Plan {
  claim is_live(state, result.folder)

  // A restore follows a parent that's still live, unless it would be nested too deep there.
  claim match result.placement {
    :original_parent => result.folder == part.item.parent
    :replacement | :rebuilt_parent => not is_live(state, part.item.parent)
    :top_folder => result.folder == root
    :chosen_folder => false
  }

  claim (result.placement is :rebuilt_parent) == (result.rebuilt.size > 0)

  // The item is only renamed if its name is taken.
  claim if result.name != part.item.name {
    result.rebuilt.is_empty() and not state.is_free(result.folder, part.item.name)
  }

  // What a restore puts in an existing folder has a name that's free there.
  claim state.is_free(result.folder, result.name_at(0))

  item = part.item
  destination = destination_for(state, item.parent) else return plan_for_top(state, item)
  depth = tree.depth(state, destination.folder) + destination.missing.size
  if not can_restore_at_depth(state, part, depth) { return plan_for_top(state, item) }

  Destination { folder, missing } = follow_replacements(state, destination)
  if missing.is_empty() {
    placement: Placement = if folder == item.parent { :original_parent } else { :replacement }
    return Plan { placement, folder, name: free_name(state, folder, item) }
  }

  // Only the outermost can clash, since the others go in new folders.
  var rebuilt = missing
  outermost = state.items.get(rebuilt[0].stands_in_for.id) else panic("the folder was just found")
  rebuilt[0].name = free_name(state, folder, outermost)
  Plan { placement: :rebuilt_parent, folder, rebuilt, name: item.name }
}

// A part with more folders than this is taken not to fit any deeper than it was.
const most_folders_measured = 100_000

// Whether the part may go in a folder that's `depth` deep. Nothing has joined it in the trash, so
// it's only measured if that's deeper than it was.
fn can_restore_at_depth(state: State, part: Part, depth: Int) -> Bool {
  depth <= part.folder_depth() or tree.fits_at(state, part.item_id, depth, most_folders_measured)
}

fn plan_for_top(state: State, item: Item) -> Plan {
  Plan { placement: :top_folder, folder: root, name: free_name(state, root, item) }
}

// Where an item is headed: a live folder, and then those to rebuild below it, outermost first.
data Destination { folder: Text, missing: List<Rebuilt> }

// Goes up from `parent` to the first folder that's live, or that an earlier restore has rebuilt,
// wherever that is now. So things that were in one folder come back to one folder. It gives up once
// more folders are missing than could be nested.
fn destination_for(state: State, parent: Str) -> Destination? {
  claim if result is some(destination) { is_live(state, destination.folder) }
  claim if is_live(state, parent) {
    result is some(destination) and destination.folder == parent and destination.missing.is_empty()
  }

  var folder: Text = parent, missing = List<Rebuilt>()
  while tree.taken_by(state, folder) is some(deletion) {
    original = MissingFolder { id: folder, deletion }
    if stand_in(state, original) is some(id) { return Destination { folder: id, missing } }
    if missing.size == tree.max_depth { return none }

    item = state.items.get(folder) else panic("every item is in a folder")
    missing.insert(0, Rebuilt { name: item.name, stands_in_for: original })
    folder = item.parent
  }

  Destination { folder, missing }
}

// A folder is rebuilt again whenever all that stand in for it have been trashed.
const most_stand_ins_tried = 10

// The newest live one of the last few folders that were rebuilt for this one.
fn stand_in(state: State, missing: MissingFolder) -> Text? {
  claim if result is some(id) { is_live(state, id) }

  newest_first = state.items.all_with_key(it => it.stands_in_for, missing).reversed()
  newest_first.limit(most_stand_ins_tried).keys().first_where(id => tree.is_live(state, id))
}

// A live folder that has a missing one's place and name is used in its stead.
fn follow_replacements(state: State, destination: Destination) -> Destination {
  claim if is_live(state, destination.folder) { is_live(state, result.folder) }
  claim if destination.missing.is_empty() {
    result.folder == destination.folder and result.missing.is_empty()
  }

  var folder = destination.folder
  for at, wanted in destination.missing {
    if tree.child_named(state, folder, wanted.name) is some((id, item)) and item.is_folder() {
      proof fate.step(state, id, root)
      folder = id
    } else {
      return Destination { folder, missing: destination.missing[at..] }
    }
  }

  Destination { folder, missing: [] }
}
