// A slow, plain file store to compare the real one with. It calls none of the real code. A deletion
// is written on every item that it takes, and nothing is ever forgotten.
import json { Json }

pub data Node {
  id: Text,
  parent: Text,
  name: Text,
  is_folder: Bool,
  size: Int = 0,
  taken_by: Text? = none,
  path_when_taken: Text = "",
  rebuilt_for: (Text, Text)? = none,  // a folder, and the deletion that had taken it
}

// `trash` has each deletion's id and item, oldest first.
pub data Model { nodes: List<Node> = [], trash: List<(Text, Text)> = [] }

pub fn Model.live(self) -> List<Node> { @nodes.filter(node => node.taken_by is none) }

fn Model.at(self, id: Str) -> Int {
  @nodes.find_where(node => node.id == id) else panic("no node")
}

fn Model.is_live_folder(self, id: Str) -> Bool {
  id == "root" or @live().any(node => node.id == id and node.is_folder)
}

fn Model.is_within(self, id: Str, outer: Str) -> Bool {
  id == outer or (id != "root" and @is_within(@nodes[@at(id)].parent, outer))
}

pub fn Model.path(self, id: Str) -> Text {
  if id == "root" { return "" }

  node = @nodes[@at(id)]
  "{@path(node.parent)}/{node.name}"
}

// The only accent that the histories use is é, in both cases and typed in both ways.
fn folded(name: Str) -> Text {
  name.lower_ascii().replace("É", "é").replace("e\u{301}", "é")
}

fn Model.holder(self, parent: Str, name: Str) -> Node? {
  @live().first_where(node => node.parent == parent and folded(node.name) == folded(name))
}

fn Model.depth(self, id: Str) -> Int {
  if id == "root" { 0 } else { 1 + @depth(@nodes[@at(id)].parent) }
}

// Whether the live item `id` is, or holds, a folder that's nested more than 100 deep.
fn Model.is_too_deep(self, id: Str) -> Bool {
  @nodes[@at(id)].is_folder
    and (@depth(id) > 100 or @live().any(node => node.parent == id and @is_too_deep(node.id)))
}

// These three return false if they're refused.

pub fn Model.add(edit self, node: Node) -> Bool {
  if not @is_live_folder(node.parent) or @holder(node.parent, node.name) is not none {
    return false
  }

  if node.is_folder and @depth(node.parent) == 100 { return false }

  @nodes.push(node)
  true
}

pub fn Model.move(edit self, id: Str, parent: Str, name: Str) -> Bool {
  is_allowed = @live().any(node => node.id == id)
    and @is_live_folder(parent)
    and not @is_within(parent, id)
    and (@holder(parent, name)?.id else id) == id
  if not is_allowed { return false }

  var moved = copy self
  moved.place(id, parent, name)
  if moved.is_too_deep(id) { return false }

  self = moved
  true
}

pub fn Model.delete(edit self, id: Str, deletion: Str) -> Bool {
  if not @live().any(node => node.id == id) { return false }

  @mark_taken(id, deletion)
  @trash.push((deletion, id))
  true
}

fn Model.mark_taken(edit self, id: Str, deletion: Str) {
  @nodes[@at(id)].taken_by = deletion
  @nodes[@at(id)].path_when_taken = @path(id)
  for child in @live().filter(node => node.parent == id) { @mark_taken(child.id, deletion) }
}

pub fn Model.held_by(self, position: Int) -> List<Node> {
  @nodes.filter(node => node.taken_by == @trash[position].0)
}

pub data Match { deletion: Text, id: Text, path: Text }

pub fn Model.matches(self, text: Str) -> List<Match> {
  @trash.flat_map(((deletion, _)) => {
    @nodes
      .filter(node => node.taken_by == deletion and folded(node.name).contains(folded(text)))
      .map(node => Match { deletion, id: node.id, path: node.path_when_taken })
  })
}

// Picks an item in the trash, and returns its deletion's position too. It's seldom a deletion's own
// item, unless there are no others.
pub fn Model.pick_part(self, choice: Int) -> (Int, Text) {
  var parts = List<(Int, Text)>()
  for position in 0..@trash.size {
    for node in @held_by(position) { parts.push((position, node.id)) }
  }

  inner = parts.filter(((position, id)) => id != @trash[position].1)
  likely = if inner.is_empty() or choice % 7 == 6 { parts } else { inner }
  likely[choice / 7 % likely.size]
}

// Makes it as if `id` had been deleted alone, just before the rest of its deletion. Restoring the
// deletion that's then at `position` is restoring that part.
pub fn Model.split_off(edit self, position: Int, id: Str) {
  (deletion, top) = @trash[position]
  if id == top { return }

  alone = "{deletion} {id}"
  for node in @held_by(position) {
    if @is_within(node.id, id) { @nodes[@at(node.id)].taken_by = alone }
  }

  @trash.insert(position, (alone, id))
}

fn Model.place(edit self, id: Str, parent: Str, name: Str) {
  at = @at(id)
  @nodes[at].parent = parent
  @nodes[at].name = name
}

// These two are the replies that README.md describes, and are compared with the real ones as JSON.

pub data Counts is Json { files: Int, folders: Int, bytes: Int, earlier_deletions: Int }

pub data Landing is Json {
  item: Text,
  path: Text,
  placement: Text,
  rebuilt_folders: List<Text>,
  is_renamed: Bool,
}

pub fn Model.counts(self, position: Int) -> Counts {
  taken = @held_by(position)
  Counts {
    files: taken.count(node => not node.is_folder),
    folders: taken.count(node => node.is_folder),
    bytes: taken.sum(node => node.size),
    earlier_deletions: @trash.count(((_, id)) => {
      taken.any(node => node.id == @nodes[@at(id)].parent)
    }),
  }
}

// The cases are named for the replies' codes. A 404 has no `own_code`, and gets the server's.
pub table Refusal | status: u16 | own_code: Str {
  not_found       | 404         | ""
  too_deep        | 409         | "too_deep"
  name_taken      | 409         | "name_taken"
}

// Rebuilt folders get their ids from `new_id`, which is given the path that each will have. A
// refusal leaves the model half changed, so ask `refusal` first.
pub fn Model.restore(
  edit self,
  position: Int,
  chosen_parent: Text?,
  chosen_name: Text?,
  new_id: fn(Str) -> Text,
) -> Landing {
  (deletion, id) = @trash.remove(position)
  (node, untouched) = (@nodes[@at(id)], copy self)
  parent = chosen_parent else @home_for(node.parent, new_id)
  if not @is_live_folder(parent) { fail Refusal.not_found }

  var name = @bring_back(deletion, node, parent)
  is_too_deep = @depth(parent) > 100 or @is_too_deep(id)
  if is_too_deep {
    if chosen_parent is not none { fail Refusal.too_deep }
    self = copy untouched
    name = @bring_back(deletion, node, "root")
  }

  if chosen_name is some(typed) {
    if not @move(id, @nodes[@at(id)].parent, typed) { fail Refusal.name_taken }
    name = typed
  }

  rebuilt_folders = @nodes[untouched.nodes.size..].map(rebuilt => rebuilt.name)
  placement = if chosen_parent is not none {
    "chosen_folder"
  } else if is_too_deep {
    "top_folder"
  } else if parent == node.parent {
    "original_parent"
  } else if rebuilt_folders.is_empty() {
    "replacement"
  } else {
    "rebuilt_parent"
  }

  Landing { item: id, path: @path(id), placement, rebuilt_folders, is_renamed: name != node.name }
}

// Why that restore would be refused, if it would. A `part` of none is the whole deletion.
pub fn Model.refusal(self, position: Int, part: Text?, parent: Text?, name: Text?) -> Refusal? {
  var trial = copy self
  if part is some(id) { trial.split_off(position, id) }

  _ = trial.restore(position, parent, name, path => path) catch refusal { return refusal }
  none
}

// Returns the name that `node` comes back under.
fn Model.bring_back(edit self, deletion: Str, node: Node, parent: Str) -> Text {
  name = @free_name(parent, node)
  @place(node.id, parent, name)
  for edit each_node in @nodes {
    if each_node.taken_by == deletion { each_node.taken_by = none }
  }

  name
}

// The live folder for what used to be in `id`: itself, one that was rebuilt for it, one that has
// its place and name, or else a new one.
fn Model.home_for(edit self, id: Str, new_id: fn(Str) -> Text) -> Text {
  if id == "root" { return id }

  folder = @nodes[@at(id)]
  deletion = folder.taken_by else return id
  missing: (Text, Text) = (id, deletion)
  if @live().last_where(node => node.rebuilt_for == missing) is some(rebuilt) { return rebuilt.id }

  parent = @home_for(folder.parent, new_id)
  if @holder(parent, folder.name) is some(other) and other.is_folder { return other.id }

  name = @free_name(parent, folder)
  rebuilt_id = new_id("{@path(parent)}/{name}")
  @nodes.push(Node { id: rebuilt_id, parent, name, is_folder: true, rebuilt_for: missing })
  rebuilt_id
}

fn Model.free_name(self, parent: Str, node: Node) -> Text {
  (stem, ending) = match node.name.cut_last('.') {
    (before, some(after)) if before != "" and not node.is_folder => ("{before}", ".{after}")
    else => ("{node.name}", "")
  }

  var candidates: List<Text> = [node.name, "{stem} (restored){ending}"]
  for number in 2..=@nodes.size { candidates.push("{stem} (restored {number}){ending}") }

  candidates.first_where(each_name => @holder(parent, each_name) is none) else panic("one is free")
}
