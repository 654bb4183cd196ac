// These tests break each rule in `State.rules` on purpose. The routes never do, so nothing else
// would notice if a rule were weakened or removed.
import server/attachments { fake_file }

const made = Stamp { by: "ann", at: Moment.epoch() }

// Returns the rule that this edit breaks, or "". It starts from /outer/inner/file, and from
// /binned/packed, whose folder is in the trash, and /doomed/scrap, whose folder is being erased.
fn broken_rule(make_edit: fn(edit State), role: Int = 0) -> Text {
  var before = State { emptied_through: "d0" }
  put(edit before, "outer", root, :folder)
  put(edit before, "inner", "outer", :folder)
  put(edit before, "file", "inner", :file(fake_file("first")))
  put(edit before, "binned", root, :folder, trashed("d1"))
  put(edit before, "packed", "binned", :folder)
  put(edit before, "doomed", root, :folder, :erasing("d0"))
  put(edit before, "scrap", "doomed", :folder)

  var after = copy before, tx = saved_state.fake_tx("ann", Moment.epoch(), role)
  make_edit(edit after)
  saved_state.run_rules(before, after, edit tx)
  if tx.broken_rule is some(broken) { return "{broken}" }

  if has_repeated_key(after) { "a key is unique" } else { "" }
}

// The store keeps this rule itself, for each key that `add_keys` calls unique.
fn has_repeated_key(state: State) -> Bool {
  var earlier = State {}
  for (id, item) in state.items.all().to_list() {
    if earlier.items.has_conflict(id, item) { return true }
    earlier.items.put(id, item)
  }

  false
}

fn put(edit state: State, id: Name, parent: Str, content: Content, status: Status = :attached) {
  state.items.put(id, Item { parent, name: id, content, created: made, status })
}

fn trashed(id: Str, parts_restored: Int = 0) -> Status {
  :trashed(Deletion { id, deleted: made, path: "", parts_restored })
}

test "every item is in a folder" {
  expect broken_rule(state => put(edit state, "new", "inner", :folder)) == ""
  expect broken_rule(state => put(edit state, "new", each("file", "nowhere"), :folder))
    == "every item is in a folder"
  expect broken_rule(state => state.items.remove("doomed")) == "every item is in a folder"
}

test "no folder is inside itself" {
  expect broken_rule(state => put(edit state, "inner", root, :folder)) == ""
  expect broken_rule(state => put(edit state, "outer", each("outer", "inner"), :folder))
    == "no folder is inside itself"
}

fn put_named(edit state: State, id: Str, parent: Str, name: Name) {
  state.items.put(id, Item { parent, name, content: :folder, created: made })
}

test "no folder holds two live items with one name" {
  rule = "a key is unique"
  expect broken_rule(state => put_named(edit state, "new", "inner", each("file", "FILE"))) == rule
  expect broken_rule(state => put_named(edit state, "inner", root, "outer")) == rule
  expect broken_rule(state => put_named(edit state, "binned", root, "outer")) == rule

  // A name is free in another folder, and if what has it is in the trash.
  expect broken_rule(state => put_named(edit state, "new", "outer", "file")) == ""
  expect broken_rule(state => put_named(edit state, "new", root, each("binned", "doomed"))) == ""
}

test "a name is the same however its accent was typed" {
  (name, rule) = each(("CAFE\u{301}", "a key is unique"), ("Cafe", ""))
  expect broken_rule(state => {
    put_named(edit state, "first", root, "Café")
    put_named(edit state, "second", root, name)
  }) == rule
}

test "two deletions can't share an id" {
  expect broken_rule(state => put(edit state, "outer", root, :folder, trashed("d1")))
    == "a key is unique"
}

test "nothing is overwritten" {
  expect broken_rule(state => put(edit state, "file", "inner", :file(fake_file("second"))))
    == "nothing is overwritten"
}

test "only an administrator erases, from the trash and for good" {
  rule = "only an administrator erases, from the trash and for good"
  expect broken_rule(state => put(edit state, "binned", root, :folder, :erasing("d1")), 1) == ""
  expect broken_rule(state => put(edit state, "binned", root, :folder, :erasing("d1")), 0) == rule
  expect broken_rule(state => state.items.remove("scrap")) == ""
  expect broken_rule(state => state.items.remove("packed")) == rule

  role = each(0, 1)
  expect broken_rule(state => state.items.remove("file"), role) == rule
  expect broken_rule(state => put(edit state, "outer", "scrap", :folder), role) == rule
  expect broken_rule(state => put(edit state, each("doomed", "scrap"), root, :folder), role) == rule
}

test "only an administrator empties the trash, and for good" {
  rule = "only an administrator empties the trash, and for good"
  expect broken_rule(state => state.emptied_through = "d1", 1) == ""
  expect broken_rule(state => state.emptied_through = "d1", 0) == rule
  expect broken_rule(state => state.emptied_through = "", 1) == rule
}

test "a new deletion can't count as emptied already" {
  expect broken_rule(state => put(edit state, "outer", root, :folder, trashed("a")), each(0, 1))
    == "only an administrator erases, from the trash and for good"
}

test "what was trashed together stays together until restored" {
  rule = "what was trashed together stays together until restored"
  expect broken_rule(state => put(edit state, "outer", root, :folder, trashed("d2"))) == ""
  expect broken_rule(state => put(edit state, "binned", "inner", :folder)) == ""
  expect broken_rule(state => put(edit state, each("new", "outer"), "packed", :folder)) == rule
  expect broken_rule(state => put(edit state, "new", "scrap", :folder)) == rule
  expect broken_rule(state => put(edit state, "packed", root, :folder)) == rule
  expect broken_rule(state => put(edit state, "packed", "binned", :folder, trashed("d2"))) == rule
}

test "a part that its deletion counts may leave, but only to be live" {
  rule = "what was trashed together stays together until restored"
  (parent, status, broken) = each(
    ("inner", Status.attached, ""),
    ("inner", trashed("d2"), rule),
    ("binned", trashed("d2"), rule),
  )
  expect broken_rule(state => {
    put(edit state, "binned", root, :folder, trashed("d1", parts_restored: 1))
    put(edit state, "packed", parent, :folder, status)
  }) == broken
}
