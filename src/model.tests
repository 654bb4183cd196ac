// A slow, plain office to compare the real one with. It calls none of the real code. A deletion is
// written on every item that it takes, and nothing is ever forgotten.

pub data Node {
  id: Text,
  parent: Text,
  name: Text,
  is_folder: Bool,
  taken_by: Text? = none,
  rebuilt_for: (Text, Text)? = none,  // a folder, and the deletion that had taken it
}

// `trash` has each deletion's id and item, oldest first.
pub data Model { nodes: List<Node> = [], trash: List<(Text, Text)> = [] }

pub fn Model.live(self) -> List<Node> { @nodes.filter(node => node.taken_by is none) }

fn Model.at(self, id: Str) -> Int {
  @nodes.find_where(node => node.id == id) else panic("no node")
}

fn Model.is_live_folder(self, id: Str) -> Bool {
  id == "root" or @live().any(node => node.id == id and node.is_folder)
}

fn Model.is_within(self, id: Str, outer: Str) -> Bool {
  id == outer or (id != "root" and @is_within(@nodes[@at(id)].parent, outer))
}

fn Model.holder(self, parent: Str, name: Str) -> Node? {
  @live().first_where(node => node.parent == parent and node.name.equals_no_case_ascii(name))
}

// These three return false if they're refused.

pub fn Model.add(edit self, node: Node) -> Bool {
  if not @is_live_folder(node.parent) or @holder(node.parent, node.name) is not none {
    return false
  }

  @nodes.push(node)
  true
}

pub fn Model.move(edit self, id: Str, parent: Str, name: Str) -> Bool {
  is_allowed = @live().any(node => node.id == id)
    and @is_live_folder(parent)
    and not @is_within(parent, id)
    and (@holder(parent, name)?.id else id) == id
  if is_allowed { @place(id, parent, name) }

  is_allowed
}

pub fn Model.delete(edit self, id: Str, deletion: Str) -> Bool {
  if not @live().any(node => node.id == id) { return false }

  for node in @live() {
    if @is_within(node.id, id) { @nodes[@at(node.id)].taken_by = deletion }
  }

  @trash.push((deletion, id))
  true
}

fn Model.place(edit self, id: Str, parent: Str, name: Str) {
  at = @at(id)
  @nodes[at].parent = parent
  @nodes[at].name = name
}

// Rebuilt folders take their ids from the front of `new_ids`.
pub fn Model.restore(edit self, position: Int, take new_ids: List<Text>) {
  (deletion, id) = @trash.remove(position)
  node = @nodes[@at(id)]
  parent = @home_for(node.parent, edit new_ids)
  @place(id, parent, @free_name(parent, node.name))
  for edit each_node in @nodes {
    if each_node.taken_by == deletion { each_node.taken_by = none }
  }
}

// The live folder for what used to be in `id`: itself, one that was rebuilt for it, one that has
// its place and name, or else a new one.
fn Model.home_for(edit self, id: Str, edit new_ids: List<Text>) -> Text {
  if id == "root" { return id }

  folder = @nodes[@at(id)]
  deletion = folder.taken_by else return id
  missing: (Text, Text) = (id, deletion)
  if @live().last_where(node => node.rebuilt_for == missing) is some(rebuilt) { return rebuilt.id }

  parent = @home_for(folder.parent, edit new_ids)
  if @holder(parent, folder.name) is some(other) and other.is_folder { return other.id }

  (new_id, name) = (new_ids.remove(0), @free_name(parent, folder.name))
  @nodes.push(Node { id: new_id, parent, name, is_folder: true, rebuilt_for: missing })
  new_id
}

fn Model.free_name(self, parent: Str, name: Str) -> Text {
  var candidates: List<Text> = [name, "{name} (restored)"]
  for number in 2..=@nodes.size { candidates.push("{name} (restored {number})") }

  candidates.first_where(each_name => @holder(parent, each_name) is none) else panic("one is free")
}
