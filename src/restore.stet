// Bringing back a deletion, or a part of one. `plan` decides where it goes, and `apply` does just
// what that says. They're in parts of this module, and not in modules of their own, so that both
// can be private. A route can then only restore through `bring_back`, whose claims are proved.
//
// The server stops a change after about a second, and a restore that needs longer could never be
// done. So each loop in this module has a limit that doesn't depend on what's stored (see
// work.tests).
part restore/previews, restore/planning, restore/naming, restore/applying, restore/promises

import codec
import error
import json { Json }
import sha256
import server/http
import server/saved_state { Tx }
import ./erase
import ./erasing { erases_nothing }
import ./fate { goes_with, is_deletion, is_live }
import ./names { Name }
import ./sealing { counts_part, only_restores_parts }
import ./shape { is_tree }
import ./state { Deletion, Item, MissingFolder, Stamp, State, root }
import ./trash { Contents, Part }
import ./tree

pub type Placement =
  | original_parent  // wherever that is now
  | replacement      // a live folder that has taken the missing parent's place
  | rebuilt_parent
  | top_folder  // since it might be nested too deep otherwise
  | chosen_folder

// What a member has chosen for the item. Whatever they leave out is decided for them.
pub data Choice { parent: Text? = none, name: Name? = none }
pub Choice is http.Query { null_is_none = false }

// Where a restore puts the item. `rebuilt_folders` names the last folders of `path`, which are new.
pub data Outcome is Json {
  item: Text,
  path: Text,
  placement: Placement,
  rebuilt_folders: List<Text>,
  is_renamed: Bool,
}

// An `item_id` of none stands for the deletion's own item. With a preview's `tag`, the restore has
// that outcome or doesn't happen.
pub fn bring_back(
  edit state: State,
  deletion_id: Str,
  item_id: Text?,
  choice: Choice,
  tag: Text?,
  created: Stamp,
  edit tx: Tx,
) -> Outcome {
  claim if is_tree(old state) { is_tree(state) and erases_nothing(old state, state) }
  claim if is_tree(old state) { only_restores_parts(old state, state) }
  claim if is_tree(old state) and (old state).has_unique_names() { state.has_unique_names() }

  // Whatever is in the trash can be restored, and a restore that's refused changes nothing.
  claim if choice == Choice {} and tag is none {
    succeeds == trash.holds(old state, deletion_id, item_id)
  }

  claim if fails { identical(state, old state) }

  // It does what a preview would have shown, and takes that preview's tag and no other.
  claim if preview(old state, deletion_id, item_id, choice) returns shown {
    if tag is none or tag == shown.tag { succeeds and result == shown.outcome } else { fails }
  }

  // If that preview is refused, so is the restore, and for the same reason.
  claim if preview(old state, deletion_id, item_id, choice) fails refusal {
    fails e and identical(e, refusal)
  }

  // It brings back the deletion or the part that was asked for, all of it, and nothing else.
  claim if succeeds {
    trash.holds(old state, deletion_id, item_id)
      and if item_id is some(id) {
        result.item == id
      } else {
        trash.marks(old state, deletion_id, result.item)
      }
  }

  claim if succeeds { changes_only(old state, state, result.item) }

  claim if succeeds and is_tree(old state) {
    revives_exactly(old state, state, result.item)
      and spares_the_rest(old state, state, result.item)
  }

  // It goes directly into a chosen folder, and then nothing is made for it.
  claim if succeeds {
    (result.placement is :chosen_folder) == (choice.parent is not none)
  }

  claim if succeeds and choice.parent is some(folder) {
    state.items.row(result.item)?.parent == folder and adds_nothing(old state, state)
  }

  // Whatever was chosen, the item isn't put in a file, or lost inside something in the trash.
  claim if succeeds and choice.parent is some(folder) { (old state).has_folder(folder) }
  claim if succeeds and is_tree(old state) { is_live(state, result.item) }

  // The reply is true.
  claim if succeeds { tells_of_item(old state, state, choice, result) }
  claim if succeeds and is_tree(old state) {
    shape.has_path(state, result.item, result.path) and tells_of_folder(old state, state, result)
  }

  part = trash.find_part(state, deletion_id, item_id)
  planned = plan(state, part, choice)
  outcome = outcome_of(state, part, planned)
  if tag is some(previewed) and previewed != tag_of(part, outcome, planned) {
    fail error.conflict("The outcome has changed since that preview.", code: "stale_preview")
  }

  new_ids = planned.rebuilt.map(_ => tx.new_id())
  apply(edit state, part, planned, new_ids, created)
  prove if is_tree(old state) { shape.has_path(state, outcome.item, outcome.path) } by {
    spec start = tree.folder_path(old state, planned.folder)
    fate.detached_is_not_live(old state, part.item_id, part.top_id)
    fate.path_stays(old state, state, planned.folder, start)
    folders_have_paths(state, planned, new_ids, start, new_ids.size)
    shape.path_grows(state, outcome.item, planned.path_at(start, new_ids.size))
  }

  outcome
}
