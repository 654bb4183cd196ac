// Telling a member what a plan comes to, and the tag that holds a restore to that.
part of restore

pub data Preview is Json { outcome: Outcome, contents: Contents, tag: Text }

// It takes what `bring_back` does.
pub fn preview(state: State, deletion_id: Str, item_id: Text?, choice: Choice) -> Preview {
  claim if choice == Choice {} { succeeds == trash.holds(state, deletion_id, item_id) }
  claim if not trash.holds(state, deletion_id, item_id) { fails }
  claim if trash.find_part(state, deletion_id, item_id) returns found {
    succeeds == can_follow(state, found, choice)
  }

  part = trash.find_part(state, deletion_id, item_id)
  planned = plan(state, part, choice)
  outcome = outcome_of(state, part, planned)
  Preview { outcome, contents: trash.contents(state, part), tag: tag_of(part, outcome, planned) }
}

fn outcome_of(state: State, part: Part, plan: Plan) -> Outcome {
  claim result.path == plan.path_at(tree.folder_path(state, plan.folder), plan.rebuilt.size + 1)

  var path = tree.folder_path(state, plan.folder)
  spec start = path
  for at, folder in plan.rebuilt {
    invariant path == plan.path_at(start, at)

    path.add("/{folder.name}")
  }

  path.add("/{plan.name}")
  Outcome {
    item: part.item_id,
    path,
    placement: plan.placement,
    rebuilt_folders: plan.rebuilt.map(folder => "{folder.name}"),
    is_renamed: plan.name != part.item.name,
  }
}

// It covers the folder's id as well, since another folder may have taken the same path. A
// folder's tag changes with each part that leaves its deletion, since it may then hold less.
fn tag_of(part: Part, outcome: Outcome, plan: Plan) -> Text {
  var covered = "{plan.folder} {json.encode(outcome)}"
  if part.item.is_folder() and part.deletion.parts_restored > 0 {
    covered.add(" {part.deletion.id} {part.deletion.parts_restored}")
  }

  codec.hex(sha256.sha256(covered))
}
