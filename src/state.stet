// The stored data, and the rules that every change to it has to pass.
import server/attachments { File }
import server/saved_state { Tx }
import server/store
import ./erasing
import ./names { Name }
import ./sealing
import ./shape

// The id of the top folder. It has no row, so nothing can rename, move or trash it.
pub const root = "root"

// An administrator has at least this role. The one who's named in the server's settings outranks
// the rest, and so can remove them.
pub const admin_role = 1
pub const first_admin_role = 2

// Who did something, and when. It has the member's name, so that it outlasts their account.
pub data Stamp { by: Text, at: Moment }

pub type Content = folder | file(File)

// Later deletions have greater ids. `path` is where the item was at the time. `parts_restored`
// counts the restores that have taken something out of it since.
pub data Deletion { id: Text, deleted: Stamp, path: Text, parts_restored: Int = 0 }

// An item is *live* if it and every folder above it are attached.
pub type Status =
  | attached
  | trashed(Deletion)
  // It's out of the trash for good, and awaits the sweep.
  | erasing(ErasureMark)
  // An erased folder keeps its name and place while another deletion may need it rebuilt.
  | erased(ErasureMark)

// Only `State.deletion_of` reads one. On a deletion's own item, it's that deletion's id. On the
// folders inside, it's blank, since there can be any number of them, and memory may be too full to
// make each row longer.
pub type ErasureMark = Text

// The status of an erased folder that was inside its deletion.
pub const erased_inside: Status = :erased("")

// A folder, and the deletion that took it. If it's restored and trashed again, that's another one.
pub data MissingFolder { id: Text, deletion: Text }
pub MissingFolder is Ordered

// An item keeps its `parent` in the trash, which is how a restore finds that folder again.
pub data Item {
  parent: Text,
  name: Name,
  content: Content,
  created: Stamp,
  status: Status = :attached,
  stands_in_for: MissingFolder? = none,  // set on a folder that a restore has rebuilt
}

pub fn Item.is_attached(self) -> Bool { @status is :attached }

pub fn Item.is_folder(self) -> Bool { @content is :folder }

pub fn Item.file(self) -> File? {
  if @content is :file(file) { file } else { none }
}

pub data ItemIndexes {
  place: store.Index<(Text, Text)>,  // attached items, by parent and then by name
  subfolder_of: store.Index<Text>,   // attached folders, by parent
  parent: store.Index<Text>,         // all items
  deletion: store.Index<Text>,
  erasing: store.Index<Text>,
  folder_made_by: store.Index<Text>,
  stands_in_for: store.Index<MissingFolder>,
}

pub ItemIndexes is store.Indexes<Text, Item> {
  fn add_keys(edit self, _id: Text, item: Item) {
    if item.is_folder() { @folder_made_by.add(item.created.by) }
    if item.stands_in_for is some(missing) { @stands_in_for.add(missing) }
    @parent.add(item.parent)
    match item.status {
      :attached => {
        // The store refuses any change that would leave a folder with two items of one name.
        @place.add_unique((item.parent, names.key(item.name)))
        if item.is_folder() { @subfolder_of.add(item.parent) }
      }
      :trashed(deletion) => @deletion.add_unique(deletion.id)
      :erasing(mark) => @erasing.add(mark)
      :erased(_) => {}
    }
  }
}

pub data TimerIndexes { due: store.Due }

pub TimerIndexes is store.Indexes<Text, Moment> {
  fn add_keys(edit self, _name: Text, at: Moment) { @due.add(at) }
}

pub type State {
  pub items: store.Table<Text, Item, store.InMemory, ItemIndexes> = store.Table(),
  pub timers: store.Table<Text, Moment, store.InMemory, TimerIndexes> = store.Table(),
  // For each name, an id that was made when a member of that name was last removed.
  pub removals: store.Table<Text, Text> = store.Table(),
  // Emptying the trash only moves this. Deletions with ids up to it are gone, though their items
  // are marked as trashed until the sweep gets to them.
  pub emptied_through: Text = "",
  // The ids of the last few deletions that were made when there was no room (see room.stet).
  pub trashed_without_room: List<Text> = [],
}

pub State is store.Tables { trashed_without_room as "trashed_past_reserve" }  // its saved name

pub fn State.has_folder(self, id: Str) -> Bool {
  id == root or (@items.get(id) is some(item) and item.is_folder())
}

// How many folders the current member of that name has made. Later ids are greater, so those of any
// earlier member come before their removal's.
pub fn State.folders_made_by(self, member_name: Str) -> Int {
  @items
    .all_with_key(it => it.folder_made_by, member_name)
    .after(@removals.get(member_name))
    .count()
}

// The id of the deletion that took an item that's trashed or erased. If the item doesn't have that,
// a folder above it does. What's between was live together, so it isn't far.
pub fn State.deletion_of(self, item: Item) -> Text {
  require not item.is_attached()

  if own_deletion(item) is some(id) { return id }

  var at = item.parent
  loop {
    above = @items.get(at) else panic("a deletion's own item outlasts those inside it")
    if own_deletion(above) is some(id) { return id }
    at = above.parent
  }
}

// Returns none unless the item is a deletion's own.
fn own_deletion(item: Item) -> Text? {
  match item.status {
    :attached => none
    :trashed(deletion) => deletion.id
    :erasing(mark) | :erased(mark) => if mark.is_empty() { none } else { mark }
  }
}

pub fn State.has_children(self, id: Str) -> Bool { @items.count_by(it => it.parent, id) > 0 }

// Whether nothing that's attached to `folder` has a name that clashes with `name`.
pub spec fn State.is_free(self, folder: Str, name: Str) -> Bool {
  every id: Text {
    if @items.row(id) is some(item) and item.status is :attached and item.parent == folder {
      names.key(item.name) != names.key(name)
    }
  }
}

// No folder holds two items whose names clash. That includes a folder in the trash, so that it can
// be restored as it is.
pub spec fn State.has_unique_names(self) -> Bool {
  every a: Text, b: Text {
    if a != b
        and @items.row(a) is some(first)
        and @items.row(b) is some(second)
        and first.status is :attached
        and second.status is :attached
        and first.parent == second.parent {
      are_distinct(first.name, second.name)
    }
  }
}

// A call of `key` that panics has no answer to compare. The index makes the same call, so such a
// name couldn't be saved.
spec fn are_distinct(first: Name, second: Name) -> Bool {
  if names.key(first) returns first_key {
    if names.key(second) returns second_key { first_key != second_key }
  }
}

pub proof fn new_state_has_unique_names() { claim State {}.has_unique_names() }

pub const database = saved_state.Database<State>.new()

// Each member's quota. Their files count until they're erased from the trash.
pub const store_options = saved_state.Options {
  files: attachments.Options { max_bytes_per_owner: 100 << 30, max_files_per_owner: 250_000 },
}

pub fn stamp(tx: Tx) -> Stamp {
  member = tx.members.get(tx.user_id) else panic("only a member's change is stamped")
  Stamp { by: member.name, at: tx.now }
}

pub State is saved_state.Stored {
  keeps_members = true
  keeps_files = true

  fn rules(before: State, after: State, edit tx: Tx) {
    // A new field won't compile until it's listed here.
    State { items, timers: _, removals: _, emptied_through, trashed_without_room: _ } = after

    has_folder = items.all_new_values(before.items, item => item.parent, id => after.has_folder(id))
      and items.all_changes(
        before.items,
        (id, _, now) => now is not none or not after.has_children(id),
      )
    tx.guard_rule("every item is in a folder", has_folder)

    has_no_loop =
      items.all_new_values(before.items, item => item.parent, id => after.reaches_top(id))
    tx.guard_rule("no folder is inside itself", has_no_loop)
    if not tx.skips_proof {
      proved require if shape.is_tree(before) { shape.is_tree(after) }

      // As the server runs, it's the index `place` that checks this.
      proved require if shape.is_tree(before) and before.has_unique_names() {
        after.has_unique_names()
      }
    }

    keeps_content = items.all_changes(before.items, (_, was, now) => {
      was is none or now is none or was?.content == now?.content
    })

    kept_content = tx.keeps_rule("nothing is overwritten", keeps_content)
    proved require kept_content

    is_admin = tx.role >= admin_role
    erases_rightly = items.all_changes(before.items, (id, was, _) => {
      was is none or may_go(before.standing(id), after.standing(id), is_admin)
    })

    tx.guard_rule("only an administrator erases, from the trash and for good", erases_rightly)
    if not tx.skips_proof {
      proved require if shape.is_tree(before) {
        if is_admin {
          erasing.erases_only_trash(before, after)
        } else {
          erasing.erases_nothing(before, after)
        }
      }
    }

    empties_rightly = emptied_through == before.emptied_through
      or (is_admin and emptied_through > before.emptied_through)
    kept_emptying =
      tx.keeps_rule("only an administrator empties the trash, and for good", empties_rightly)
    proved require kept_emptying

    trash_is_sealed = items.all_changes(before.items, (id, was, now) => {
      leaves_a_deletion = was?.is_attached() == true and before.standing(id) is :in_trash
      joins_a_deletion = now?.is_attached() == true and after.standing(id) is not :live
      not joins_a_deletion and (not leaves_a_deletion or is_restored_part(before, after, id))
    })

    tx.guard_rule("what was trashed together stays together until restored", trash_is_sealed)
    if not tx.skips_proof {
      proved require if shape.is_tree(before) { sealing.only_restores_parts(before, after) }
    }
  }
}

// The rules do their own walking, so that a slip in tree.stet can't be in them too.

type Standing = live | in_trash | gone

table may_go(from: Standing, to: Standing, is_admin: Bool) -> Bool {
  :live or :in_trash | :live or :in_trash | _    => true
  :in_trash          | :gone              | true => true
  :gone              | :gone              | _    => true
  _                  | _                  | _    => false
}

// An item shares the fate of the nearest one, at or above it, that isn't attached.
fn State.standing(self, id: Str) -> Standing {
  var at: Text = id
  for _ in 0..=@items.size() {
    if at == root { return :live }
    item = @items.get(at) else break
    match item.status {
      :attached => at = item.parent
      :trashed(deletion) if deletion.id > @emptied_through => return :in_trash
      :trashed(_) | :erasing(_) | :erased(_) => break
    }
  }

  :gone
}

// Whether the item, which was inside a deletion, is now live, and that deletion has counted it.
fn is_restored_part(before: State, after: State, id: Str) -> Bool {
  var top: Text = id
  while before.items.get(top) is some(item) and item.is_attached() { top = item.parent }

  after.standing(id) is :live
    and before.items.get(top)?.status is some(:trashed(was))
    and after.items.get(top)?.status is some(:trashed(now))
    and now.parts_restored > was.parts_restored
}

// Whether going up from `id` leads to the top folder, and not round in a loop.
fn State.reaches_top(self, id: Str) -> Bool {
  var at: Text = id
  for _ in 0..@items.size() {
    if at == root { break }
    at = @items.get(at)?.parent else return false
  }

  at == root
}
