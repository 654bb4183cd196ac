// Bringing back a deletion, or a part of one. `plan` decides where it goes, and `apply` does just
// what that says. Both are private, so a route can only restore through `bring_back`.
//
// The server stops a change after about a second, and a restore that needs longer could never be
// done. So each loop here has a limit that doesn't depend on what's stored (see work.tests).
import codec
import error
import json { Json }
import sha256
import server/http
import server/saved_state { Tx }
import ./erase
import ./erasing { erases_nothing }
import ./fate { goes_with, is_deletion, is_live }
import ./names { Name }
import ./sealing { counts_part, only_restores_parts }
import ./shape { is_tree }
import ./state { Deletion, Item, MissingFolder, Stamp, State, root }
import ./trash { Contents, Part }
import ./tree

pub type Placement =
  | original_parent  // wherever that is now
  | replacement      // a live folder that has taken the missing parent's place
  | rebuilt_parent
  | top_folder  // since it might be nested too deep otherwise
  | chosen_folder

// What a member has chosen for the item. Whatever they leave out is decided for them.
pub data Choice { parent: Text? = none, name: Name? = none }
pub Choice is http.Query { null_is_none = false }

// Where a restore puts the item. `rebuilt_folders` names the last folders of `path`, which are new.
pub data Outcome is Json {
  item: Text,
  path: Text,
  placement: Placement,
  rebuilt_folders: List<Text>,
  is_renamed: Bool,
}

pub data Preview is Json { outcome: Outcome, contents: Contents, tag: Text }

// Here and in `bring_back`, an `item_id` of none stands for the deletion's own item.
pub fn preview(state: State, deletion_id: Str, item_id: Text?, choice: Choice) -> Preview {
  claim if choice == Choice {} { succeeds == trash.holds(state, deletion_id, item_id) }
  claim if not trash.holds(state, deletion_id, item_id) { fails }
  claim if trash.find_part(state, deletion_id, item_id) returns found {
    succeeds == can_follow(state, found, choice)
  }

  part = trash.find_part(state, deletion_id, item_id)
  planned = plan(state, part, choice)
  outcome = outcome_of(state, part, planned)
  Preview { outcome, contents: trash.contents(state, part), tag: tag_of(part, outcome, planned) }
}

// With a preview's `tag`, the restore has that outcome or doesn't happen.
pub fn bring_back(
  edit state: State,
  deletion_id: Str,
  item_id: Text?,
  choice: Choice,
  tag: Text?,
  created: Stamp,
  edit tx: Tx,
) -> Outcome {
  claim if is_tree(old state) { is_tree(state) and erases_nothing(old state, state) }
  claim if is_tree(old state) { only_restores_parts(old state, state) }
  claim if is_tree(old state) and (old state).has_unique_names() { state.has_unique_names() }

  // Whatever is in the trash can be restored, and a restore that's refused changes nothing.
  claim if choice == Choice {} and tag is none {
    succeeds == trash.holds(old state, deletion_id, item_id)
  }

  claim if fails { identical(state, old state) }

  // It does what a preview would have shown, and takes that preview's tag and no other.
  claim if preview(old state, deletion_id, item_id, choice) returns shown {
    if tag is none or tag == shown.tag { succeeds and result == shown.outcome } else { fails }
  }

  // If that preview is refused, so is the restore, and for the same reason.
  claim if preview(old state, deletion_id, item_id, choice) fails refusal {
    fails e and identical(e, refusal)
  }

  // It brings back the deletion or the part that was asked for, all of it, and nothing else.
  claim if succeeds {
    trash.holds(old state, deletion_id, item_id)
      and if item_id is some(id) {
        result.item == id
      } else {
        trash.marks(old state, deletion_id, result.item)
      }
  }

  claim if succeeds { changes_only(old state, state, result.item) }

  claim if succeeds and is_tree(old state) {
    revives_exactly(old state, state, result.item)
      and spares_the_rest(old state, state, result.item)
  }

  // It goes directly into a chosen folder, and then nothing is made for it.
  claim if succeeds {
    (result.placement is :chosen_folder) == (choice.parent is not none)
  }

  claim if succeeds and choice.parent is some(folder) {
    state.items.row(result.item)?.parent == folder and adds_nothing(old state, state)
  }

  // Whatever was chosen, the item isn't put in a file, or lost inside something in the trash.
  claim if succeeds and choice.parent is some(folder) { (old state).has_folder(folder) }
  claim if succeeds and is_tree(old state) { is_live(state, result.item) }

  // The reply is true.
  claim if succeeds { tells_of_item(old state, state, choice, result) }
  claim if succeeds and is_tree(old state) {
    shape.has_path(state, result.item, result.path) and tells_of_folder(old state, state, result)
  }

  part = trash.find_part(state, deletion_id, item_id)
  planned = plan(state, part, choice)
  outcome = outcome_of(state, part, planned)
  if tag is some(previewed) and previewed != tag_of(part, outcome, planned) {
    fail error.conflict("The outcome has changed since that preview.", code: "stale_preview")
  }

  new_ids = planned.rebuilt.map(_ => tx.new_id())
  apply(edit state, part, planned, new_ids, created)
  prove if is_tree(old state) { shape.has_path(state, outcome.item, outcome.path) } by {
    spec start = tree.folder_path(old state, planned.folder)
    fate.detached_is_not_live(old state, part.item_id, part.top_id)
    fate.path_stays(old state, state, planned.folder, start)
    folders_have_paths(state, planned, new_ids, start, new_ids.size)
    shape.path_grows(state, outcome.item, planned.path_at(start, new_ids.size))
  }

  outcome
}

fn outcome_of(state: State, part: Part, plan: Plan) -> Outcome {
  claim result.path == plan.path_at(tree.folder_path(state, plan.folder), plan.rebuilt.size + 1)

  var path = tree.folder_path(state, plan.folder)
  spec start = path
  for at, folder in plan.rebuilt {
    invariant path == plan.path_at(start, at)

    path.add("/{folder.name}")
  }

  path.add("/{plan.name}")
  Outcome {
    item: part.item_id,
    path,
    placement: plan.placement,
    rebuilt_folders: plan.rebuilt.map(folder => "{folder.name}"),
    is_renamed: plan.name != part.item.name,
  }
}

// It covers the folder's id as well, since another folder may have taken the same path. A
// folder's tag changes with each part that leaves its deletion, since it may then hold less.
fn tag_of(part: Part, outcome: Outcome, plan: Plan) -> Text {
  var covered = "{plan.folder} {json.encode(outcome)}"
  if part.item.is_folder() and part.deletion.parts_restored > 0 {
    covered.add(" {part.deletion.id} {part.deletion.parts_restored}")
  }

  codec.hex(sha256.sha256(covered))
}

// ## Planning

// A folder for a restore to make, in place of one that's missing. It doesn't hold that one's whole
// item, which may have a long path.
data Rebuilt { name: Name, stands_in_for: MissingFolder }

// The `rebuilt` folders are made in `folder`, which is live, each inside the last. The item then
// goes in the innermost, under `name`.
data Plan { placement: Placement, folder: Text, rebuilt: List<Rebuilt> = [], name: Name }

// The name of what's put `level` folders below `folder`: a rebuilt folder, or after those the item.
spec fn Plan.name_at(self, level: Int) -> Name {
  if 0 <= level < @rebuilt.size { @rebuilt[level].name } else { @name }
}

// The path of what's `level` steps below `folder`, whose own is `start`.
spec fn Plan.path_at(self, start: [u8], level: Int) -> [u8] {
  if level <= 0 { start } else { @path_at(start, level - 1) + "/" + @name_at(level - 1) }
}

fn plan(state: State, part: Part, choice: Choice) -> Plan {
  claim succeeds == can_follow(state, part, choice)
  claim if succeeds {
    is_live(state, result.folder) and state.is_free(result.folder, result.name_at(0))
  }

  // With no `parent`, the plan is the usual one, but for a chosen name.
  claim if succeeds and choice.parent is none and usual_plan(state, part) returns usual {
    identical(result, Plan { ..usual, name: choice.name else usual.name })
  }

  placed = if choice.parent is some(folder) {
    plan_for_chosen(state, part, folder)
  } else {
    usual_plan(state, part)
  }

  // Nothing is added to a chosen name, so a clash can't be settled. A rebuilt folder has none.
  name = choice.name else return placed
  if placed.rebuilt.is_empty() and tree.child_named(state, placed.folder, name) is not none {
    fail tree.name_taken()
  }

  Plan { ..placed, name }
}

// A choice is only refused for a folder that isn't live, one that's too deep, or a name that's
// taken.
spec fn can_follow(state: State, part: Part, choice: Choice) -> Bool {
  opaque

  if choice.parent is some(folder) {
    return state.has_folder(folder)
      and is_live(state, folder)
      and can_restore_at_depth(state, part, tree.depth(state, folder))
      and (if choice.name is some(name) { state.is_free(folder, name) } else { true })
  }

  name = choice.name else return true
  usual = usual_plan(state, part)
  not usual.rebuilt.is_empty() or state.is_free(usual.folder, name)
}

// The folder has to be live. Otherwise the item would join a deletion, and might be inside itself.
fn plan_for_chosen(state: State, part: Part, folder: Str) -> Plan {
  tree.check_folder(state, folder)
  if not can_restore_at_depth(state, part, tree.depth(state, folder)) { fail tree.too_deep() }

  Plan { placement: :chosen_folder, folder, name: free_name(state, folder, part.item) }
}

fn usual_plan(state: State, part: Part) -> Plan {
  claim is_live(state, result.folder)

  // A restore follows a parent that's still live, unless it would be nested too deep there.
  claim match result.placement {
    :original_parent => result.folder == part.item.parent
    :replacement | :rebuilt_parent => not is_live(state, part.item.parent)
    :top_folder => result.folder == root
    :chosen_folder => false
  }

  claim (result.placement is :rebuilt_parent) == (result.rebuilt.size > 0)

  // The item is only renamed if its name is taken.
  claim if result.name != part.item.name {
    result.rebuilt.is_empty() and not state.is_free(result.folder, part.item.name)
  }

  // What a restore puts in an existing folder has a name that's free there.
  claim state.is_free(result.folder, result.name_at(0))

  item = part.item
  destination = destination_for(state, item.parent) else return plan_for_top(state, item)
  depth = tree.depth(state, destination.folder) + destination.missing.size
  if not can_restore_at_depth(state, part, depth) { return plan_for_top(state, item) }

  Destination { folder, missing } = follow_replacements(state, destination)
  if missing.is_empty() {
    placement: Placement = if folder == item.parent { :original_parent } else { :replacement }
    return Plan { placement, folder, name: free_name(state, folder, item) }
  }

  // Only the outermost can clash, since the others go in new folders.
  var rebuilt = missing
  outermost = state.items.get(rebuilt[0].stands_in_for.id) else panic("the folder was just found")
  rebuilt[0].name = free_name(state, folder, outermost)
  Plan { placement: :rebuilt_parent, folder, rebuilt, name: item.name }
}

// A part with more folders than this is taken not to fit any deeper than it was.
const most_folders_measured = 100_000

// Whether the part may go in a folder that's `depth` deep. Nothing has joined it in the trash, so
// it's only measured if that's deeper than it was.
fn can_restore_at_depth(state: State, part: Part, depth: Int) -> Bool {
  depth <= part.folder_depth() or tree.fits_at(state, part.item_id, depth, most_folders_measured)
}

fn plan_for_top(state: State, item: Item) -> Plan {
  Plan { placement: :top_folder, folder: root, name: free_name(state, root, item) }
}

// Where an item is headed: a live folder, and then those to rebuild below it, outermost first.
data Destination { folder: Text, missing: List<Rebuilt> }

// Goes up from `parent` to the first folder that's live, or that an earlier restore has rebuilt,
// wherever that is now. So things that were in one folder come back to one folder. It gives up once
// more folders are missing than could be nested.
fn destination_for(state: State, parent: Str) -> Destination? {
  claim if result is some(destination) { is_live(state, destination.folder) }
  claim if is_live(state, parent) {
    result is some(destination) and destination.folder == parent and destination.missing.is_empty()
  }

  var folder: Text = parent, missing = List<Rebuilt>()
  while tree.taken_by(state, folder) is some(deletion) {
    original = MissingFolder { id: folder, deletion }
    if stand_in(state, original) is some(id) { return Destination { folder: id, missing } }
    if missing.size == tree.max_depth { return none }

    item = state.items.get(folder) else panic("every item is in a folder")
    missing.insert(0, Rebuilt { name: item.name, stands_in_for: original })
    folder = item.parent
  }

  Destination { folder, missing }
}

// A folder is rebuilt again whenever all that stand in for it have been trashed.
const most_stand_ins_tried = 10

// The newest live one of the last few folders that were rebuilt for this one.
fn stand_in(state: State, missing: MissingFolder) -> Text? {
  claim if result is some(id) { is_live(state, id) }

  newest_first = state.items.all_with_key(it => it.stands_in_for, missing).reversed()
  newest_first.limit(most_stand_ins_tried).keys().first_where(id => tree.is_live(state, id))
}

// A live folder that has a missing one's place and name is used in its stead.
fn follow_replacements(state: State, destination: Destination) -> Destination {
  claim if is_live(state, destination.folder) { is_live(state, result.folder) }
  claim if destination.missing.is_empty() {
    result.folder == destination.folder and result.missing.is_empty()
  }

  var folder = destination.folder
  for at, wanted in destination.missing {
    if tree.child_named(state, folder, wanted.name) is some((id, item)) and item.is_folder() {
      proof fate.step(state, id, root)
      folder = id
    } else {
      return Destination { folder, missing: destination.missing[at..] }
    }
  }

  Destination { folder, missing: [] }
}

// Alternatives are tried in order up to this number.
const last_short_number = 1_000

// The item's own name if that's free in `folder`, and otherwise an alternative that is.
fn free_name(state: State, folder: Str, item: Item) -> Name {
  claim state.is_free(folder, result)
  claim if state.is_free(folder, item.name) { result == item.name }

  if tree.child_named(state, folder, item.name) is none { return item.name }

  for number in 1..=last_short_number {
    name = numbered(item, number)
    if tree.child_named(state, folder, name) is none { return name }
  }

  name = numbered(item, free_long_number(state, folder, item))
  if tree.child_named(state, folder, name) is not none { panic("no name sorts in its range") }
  name
}

fn numbered(item: Item, number: Int) -> Name {
  names.alternative(item.name, number, keeps_extension: not item.is_folder())
}

// These numbers all have ten digits, so their names sort as they do, and no folder has that many
// items. Halving a range that has fewer names than numbers leaves one that has too. So this ends
// at a number with no name, in 30 steps, whichever names have been taken.
fn free_long_number(state: State, folder: Str, item: Item) -> Int {
  var low = 1_000_000_000, high = 2_000_000_000
  while high - low > 1 {
    middle = (low + high) / 2
    taken = tree.count_between(state, folder, numbered(item, low), numbered(item, middle))
    if taken < middle - low { high = middle } else { low = middle }
  }

  low
}

// ## Carrying out a plan

// `new_ids` has an id for each folder that the plan rebuilds.
fn apply(edit state: State, part: Part, plan: Plan, new_ids: [Text], created: Stamp) {
  require new_ids.size == plan.rebuilt.size
  proved require trash.is_in_trash(state, part)
  proved require is_live(state, plan.folder)
  proved require state.is_free(plan.folder, plan.name_at(0))
  claim if is_tree(old state) { is_tree(state) and erases_nothing(old state, state) }
  claim if is_tree(old state) { only_restores_parts(old state, state) }
  claim if is_tree(old state) and (old state).has_unique_names() { state.has_unique_names() }

  // The item goes where the plan says, and is otherwise as it was.
  claim has_folders(state, plan, new_ids, new_ids.size)
  claim every id in new_ids { not fate.exists(old state, id) }
  claim if new_ids.is_empty() { adds_nothing(old state, state) }
  claim identical(
    state.items.row(part.item_id),
    some(Item {
      ..part.item,
      parent: plan.folder_at(new_ids, new_ids.size),
      name: plan.name,
      status: :attached,
    }),
  )

  claim changes_only(old state, state, part.item_id)
  claim if is_tree(old state) { revives_exactly(old state, state, part.item_id) }
  claim if is_tree(old state) { spares_the_rest(old state, state, part.item_id) }

  Part { top_id, item_id, item, .. } = part
  proof fate.detached_is_not_live(state, item_id, top_id)
  parent = rebuild(edit state, plan, new_ids, created)
  spec rebuilt = state
  prove if is_tree(old state) {
    is_deletion(rebuilt, top_id)
      and goes_with(rebuilt, item_id, top_id)
      and not is_live(rebuilt, item_id)
  }

  state.items.put(item_id, Item { ..item, parent, name: plan.name, status: :attached })
  prove if is_tree(old state) { is_tree(state) } by {
    fate.live_is_outside(rebuilt, plan.folder_at(new_ids, new_ids.size), item_id)
    shape.placing_keeps_tree(rebuilt, state, item_id, item_id)
  }

  if item_id == top_id {
    erase.release(edit state, item.parent, created.at)
  } else {
    count_restored_part(edit state, top_id)
  }

  prove if is_tree(old state) { revives_exactly(old state, state, item_id) } by {
    fate.attaching_revives(rebuilt, state, item_id)
  }

  prove if is_tree(old state) { is_live(state, item_id) }

  prove if is_tree(old state) { erases_nothing(old state, state) } by {
    erasing.adding_is_harmless(old state, rebuilt)
    erasing.edit_is_harmless(rebuilt, state, item_id)
  }

  prove if is_tree(old state) { only_restores_parts(old state, state) } by {
    sealing.reviving_restores_part(rebuilt, state, item_id, top_id)
    sealing.adding_then_restoring(old state, rebuilt, state)
  }

  prove every other: Text, id: Text {
    if is_tree(old state)
        and is_deletion(old state, other)
        and goes_with(old state, id, other)
        and not goes_with(old state, id, item_id) {
      other != item_id and goes_with(state, id, other) and not is_live(state, id)
    }
  } by {
    fate.attaching_spares(rebuilt, state, item_id, other, id)
  }
}

fn count_restored_part(edit state: State, top_id: Str) {
  claim counts_part(old state, state, top_id)
  claim state.items.differs_only_at((old state).items, top_id)
  claim state.emptied_through == (old state).emptied_through
  claim if is_tree(old state) { is_tree(state) } by { shape.pruning_keeps_tree(old state, state) }

  top = state.items.get(top_id) else panic("the deletion was just found")
  :trashed(deletion) = top.status else panic("the rest is still in the trash")
  counted = Deletion { ..deletion, parts_restored: deletion.parts_restored + 1 }
  state.items.put(top_id, Item { ..top, status: :trashed(counted) })
}

// Makes the plan's folders, and returns the one that the item goes in.
fn rebuild(edit state: State, plan: Plan, new_ids: [Text], created: Stamp) -> Text {
  require new_ids.size == plan.rebuilt.size
  require every id in new_ids { id != root }
  proved require is_live(state, plan.folder), state.is_free(plan.folder, plan.name_at(0))
  claim only_adds_folders(old state, state)
  claim has_folders(state, plan, new_ids, new_ids.size)
  claim every id in new_ids { (old state).items.row(id) is none }
  claim if new_ids.is_empty() { identical(state, old state) }
  claim result == plan.folder_at(new_ids, new_ids.size)
  claim if is_tree(old state) {
    is_tree(state)
      and fate.only_adds_live(old state, state)
      and is_live(state, result)
      and state.is_free(result, plan.name)
  }

  claim if is_tree(old state) and (old state).has_unique_names() { state.has_unique_names() }

  var parent = plan.folder
  for at, rebuilt in plan.rebuilt {
    invariant only_adds_folders(old state, state)
    invariant has_folders(state, plan, new_ids, at) and parent == plan.folder_at(new_ids, at)
    invariant every level in 0..at { (old state).items.row(new_ids[level]) is none }
    invariant if is_tree(old state) { is_tree(state) and state.is_free(parent, plan.name_at(at)) }
    invariant if is_tree(old state) {
      fate.only_adds_live(old state, state) and is_live(state, parent)
    }

    spec before = state
    Rebuilt { name, stands_in_for } = rebuilt
    state.items.insert(new_ids[at], Item { parent, name, content: :folder, created, stands_in_for })
    proof fate.adding_is_live(before, state, new_ids[at])
    parent = new_ids[at]
  }

  parent
}

// The id of the folder that's `level` rebuilt folders below the plan's own.
spec fn Plan.folder_at(self, new_ids: [Text], level: Int) -> Text {
  if 0 < level <= new_ids.size { new_ids[level - 1] } else { @folder }
}

// Whether the first `count` of the plan's folders are there, each inside the last.
spec fn has_folders(state: State, plan: Plan, new_ids: [Text], count: Int) -> Bool {
  every level in 0..min(count, new_ids.size) {
    state.items.row(new_ids[level]) is some(folder)
      and folder.status is :attached
      and folder.content is :folder
      and folder.parent == plan.folder_at(new_ids, level)
      and folder.name == plan.name_at(level)
  }
}

proof fn folders_have_paths(state: State, plan: Plan, new_ids: [Text], start: [u8], level: Int) {
  require is_tree(state),
    has_folders(state, plan, new_ids, new_ids.size),
    0 <= level <= new_ids.size
  require shape.has_path(state, plan.folder, start)
  claim shape.has_path(state, plan.folder_at(new_ids, level), plan.path_at(start, level))
  decreases level

  if level > 0 { folders_have_paths(state, plan, new_ids, start, level - 1) }
}

spec fn only_adds_folders(before: State, after: State) -> Bool {
  after.emptied_through == before.emptied_through and every id: Text {
    identical(after.items.row(id), before.items.row(id))
      or (before.items.row(id) is none and after.items.row(id)?.content is some(:folder))
  }
}

// ## What a restore of `item_id` promises

// Whatever is live, is inside the item or is left in the trash stays just as it was, except that a
// part's deletion counts it. All that's added is folders, and an erased folder may be handed back
// to the sweep.
spec fn changes_only(before: State, after: State, item_id: Str) -> Bool {
  after.emptied_through == before.emptied_through and every id: Text {
    id == item_id
      or identical(after.items.row(id), before.items.row(id))
      or (before.items.row(id) is none and after.items.row(id)?.content is some(:folder))
      or erase.is_released(before, after, id)
      or (goes_with(before, item_id, id) and counts_part(before, after, id))
  }
}

spec fn adds_nothing(before: State, after: State) -> Bool {
  every id: Text {
    if fate.exists(after, id) { fate.exists(before, id) }
  }
}

// What's live afterward is what was live, what was trashed with the item, and what's new.
spec fn revives_exactly(before: State, after: State, item_id: Str) -> Bool {
  every id: Text {
    if fate.exists(before, id) {
      is_live(after, id) == (is_live(before, id) or goes_with(before, id, item_id))
    } else {
      not fate.exists(after, id) or is_live(after, id)
    }
  }
}

// All else in the trash is still in its own deletion: the rest of this one, and every other, even
// if it's inside the item.
spec fn spares_the_rest(before: State, after: State, item_id: Str) -> Bool {
  every other: Text, id: Text {
    if is_deletion(before, other)
        and goes_with(before, id, other)
        and not goes_with(before, id, item_id) {
      is_deletion(after, other) and goes_with(after, id, other) and not is_live(after, id)
    }
  }
}

// The item is as it was, but for its place. It has the name that was chosen, if one was, and is
// otherwise only renamed if its own was taken. The outcome says whether its name has changed.
spec fn tells_of_item(before: State, after: State, choice: Choice, outcome: Outcome) -> Bool {
  before.items.row(outcome.item) is some(was)
    and after.items.row(outcome.item) is some(now)
    and identical(now, Item { ..was, parent: now.parent, name: now.name, status: :attached })
    and outcome.is_renamed == (now.name != was.name)
    and if choice.name is some(name) {
      now.name == name
    } else {
      not (outcome.is_renamed and before.is_free(now.parent, was.name))
    }
}

// The item is in the kind of folder that the outcome's `placement` says.
spec fn tells_of_folder(before: State, after: State, outcome: Outcome) -> Bool {
  was = before.items.row(outcome.item) else return false
  now = after.items.row(outcome.item) else return false
  (outcome.placement is :rebuilt_parent) == (outcome.rebuilt_folders.size > 0)
    and match outcome.placement {
      :original_parent => now.parent == was.parent
      :replacement => not is_live(before, was.parent) and is_live(before, now.parent)
      :rebuilt_parent => not is_live(before, was.parent) and not fate.exists(before, now.parent)
      :top_folder => now.parent == root
      :chosen_folder => is_live(before, now.parent)
    }
}
