// A slow, plain office to compare the real one with. It calls none of the real code. A deletion is
// written on every item that it takes, and nothing is ever forgotten.
import json { Json }

pub data Node {
  id: Text,
  parent: Text,
  name: Text,
  is_folder: Bool,
  size: Int = 0,
  taken_by: Text? = none,
  rebuilt_for: (Text, Text)? = none,  // a folder, and the deletion that had taken it
}

// `trash` has each deletion's id and item, oldest first.
pub data Model { nodes: List<Node> = [], trash: List<(Text, Text)> = [] }

pub fn Model.live(self) -> List<Node> { @nodes.filter(node => node.taken_by is none) }

fn Model.at(self, id: Str) -> Int {
  @nodes.find_where(node => node.id == id) else panic("no node")
}

fn Model.is_live_folder(self, id: Str) -> Bool {
  id == "root" or @live().any(node => node.id == id and node.is_folder)
}

fn Model.is_within(self, id: Str, outer: Str) -> Bool {
  id == outer or (id != "root" and @is_within(@nodes[@at(id)].parent, outer))
}

pub fn Model.path(self, id: Str) -> Text {
  if id == "root" { return "" }

  node = @nodes[@at(id)]
  "{@path(node.parent)}/{node.name}"
}

// The only accent that the histories use is é, in both cases and typed in both ways.
fn folded(name: Str) -> Text { name.lower_ascii().replace("É", "é").replace("e\u{301}", "é") }

fn Model.holder(self, parent: Str, name: Str) -> Node? {
  @live().first_where(node => node.parent == parent and folded(node.name) == folded(name))
}

// These three return false if they're refused.

pub fn Model.add(edit self, node: Node) -> Bool {
  if not @is_live_folder(node.parent) or @holder(node.parent, node.name) is not none {
    return false
  }

  @nodes.push(node)
  true
}

pub fn Model.move(edit self, id: Str, parent: Str, name: Str) -> Bool {
  is_allowed = @live().any(node => node.id == id)
    and @is_live_folder(parent)
    and not @is_within(parent, id)
    and (@holder(parent, name)?.id else id) == id
  if is_allowed { @place(id, parent, name) }

  is_allowed
}

pub fn Model.delete(edit self, id: Str, deletion: Str) -> Bool {
  if not @live().any(node => node.id == id) { return false }

  for node in @live() {
    if @is_within(node.id, id) { @nodes[@at(node.id)].taken_by = deletion }
  }

  @trash.push((deletion, id))
  true
}

fn Model.place(edit self, id: Str, parent: Str, name: Str) {
  at = @at(id)
  @nodes[at].parent = parent
  @nodes[at].name = name
}

// These two are the replies that README.md describes, and are compared with the real ones as JSON.

pub data Counts is Json { files: Int, folders: Int, bytes: Int, earlier_deletions: Int }

pub data Landing is Json {
  item: Text,
  path: Text,
  placement: Text,
  rebuilt_folders: List<Text>,
  is_renamed: Bool,
}

pub fn Model.counts(self, position: Int) -> Counts {
  taken = @nodes.filter(node => node.taken_by == @trash[position].0)
  Counts {
    files: taken.count(node => not node.is_folder),
    folders: taken.count(node => node.is_folder),
    bytes: taken.sum(node => node.size),
    earlier_deletions: @trash.count(((_, id)) => {
      taken.any(node => node.id == @nodes[@at(id)].parent)
    }),
  }
}

// Rebuilt folders take their ids from the front of `new_ids`.
pub fn Model.restore(edit self, position: Int, take new_ids: List<Text>) -> Landing {
  (deletion, id) = @trash.remove(position)
  (node, old_size) = (@nodes[@at(id)], @nodes.size)
  parent = @home_for(node.parent, edit new_ids)
  name = @free_name(parent, node)
  @place(id, parent, name)
  for edit each_node in @nodes {
    if each_node.taken_by == deletion { each_node.taken_by = none }
  }

  rebuilt_folders = @nodes[old_size..].map(rebuilt => rebuilt.name)
  placement = if parent == node.parent {
    "original_parent"
  } else if rebuilt_folders.is_empty() {
    "replacement"
  } else {
    "rebuilt_parent"
  }

  Landing { item: id, path: @path(id), placement, rebuilt_folders, is_renamed: name != node.name }
}

// The live folder for what used to be in `id`: itself, one that was rebuilt for it, one that has
// its place and name, or else a new one.
fn Model.home_for(edit self, id: Str, edit new_ids: List<Text>) -> Text {
  if id == "root" { return id }

  folder = @nodes[@at(id)]
  deletion = folder.taken_by else return id
  missing: (Text, Text) = (id, deletion)
  if @live().last_where(node => node.rebuilt_for == missing) is some(rebuilt) { return rebuilt.id }

  parent = @home_for(folder.parent, edit new_ids)
  if @holder(parent, folder.name) is some(other) and other.is_folder { return other.id }

  (new_id, name) = (new_ids.remove(0), @free_name(parent, folder))
  @nodes.push(Node { id: new_id, parent, name, is_folder: true, rebuilt_for: missing })
  new_id
}

fn Model.free_name(self, parent: Str, node: Node) -> Text {
  (stem, ending) = match node.name.cut_last('.') {
    (before, some(after)) if before != "" and not node.is_folder => ("{before}", ".{after}")
    else => ("{node.name}", "")
  }

  var candidates: List<Text> = [node.name, "{stem} (restored){ending}"]
  for number in 2..=@nodes.size { candidates.push("{stem} (restored {number}){ending}") }

  candidates.first_where(each_name => @holder(parent, each_name) is none) else panic("one is free")
}
