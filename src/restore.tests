// Runs long histories on both the real State and the model in model.tests.
import error
import random
import server/attachments { fake_file }
import server/saved_state
import ./model { Landing, Model, Node, Refusal }
import ./pager { Pager }
import ./state { Content, admin_role }

// A history takes all its names from one of these lists, so that they often clash.
const name_lists: List<List<Name>> = [
  ["a", "A", "b", "a (restored)"],
  ["a.txt", "A.TXT", "a (restored).txt", "a.txt (restored)"],
  ["é.b.c", "É.b.c", "e\u{301}.b.c", "e.b.c"],
  [".a", ".A", "a.", "a"],
]

// A number picks an item, a folder, a name or a deletion, by its remainder.
type Step =
  | add(parent: Size, name: Size, is_folder: Bool)
  | move(item: Size, parent: Size, name: Size)
  | sink(deletion: Size)  // moves the folder that a deletion came from to the end of the trunk
  | delete(item: Size)
  | restore(deletion: Size)
  | restore_part(item: Size)
  | restore_chosen(item: Size, is_whole: Bool, parent: Size?, name: Size?)
  | erase(deletion: Size)
  | empty_through(deletion: Size)
  | sweep(steps: u8)

const made = Stamp { by: "ann", at: Moment.epoch() }

// `is_part` says whether a restore left the rest of its deletion in the trash.
data Restored { is_part: Bool, landing: Landing }

// The real State and the model, which take the same steps, and what has come of those so far.
//
// `ids` only makes ids, each greater than the last. The first `trunk` items are folders, each
// inside the last. A history leaves them as they are, but puts things in the deepest.
type History {
  ids: Tx,
  names: List<Name>,
  trunk: Int,
  real: State = State {},
  model: Model = Model {},
  restores: List<Restored> = [],
  refusals: List<Refusal> = [],
  pager: Pager = Pager {},
}

// Mostly picks a live item, but now and then any that there has ever been.
fn History.pick(self, choice: Int, wants_folder: Bool) -> Text {
  nodes = @model.nodes[@trunk..]
  likely = nodes.filter(node => node.taken_by is none and (node.is_folder or not wants_folder))
  var ids: List<Text> = (if choice % 7 == 6 { nodes } else { likely }).map(node => node.id) + [root]
  if wants_folder and @trunk > 0 { ids.push(@model.nodes[@trunk - 1].id) }

  ids[choice / 7 % ids.size]
}

fn new_history(names: [Name], trunk: Int) -> History {
  var history = History { ids: saved_state.fake_tx("ann", made.at), names, trunk }
  var parent: Text = root
  for _ in 0..trunk {
    id = history.ids.new_id()
    tree.add(edit history.real, id, Item { parent, name: "d", content: :folder, created: made })
    expect history.model.add(Node { id, parent, name: "d", is_folder: true })
    parent = id
  }

  history
}

fn succeeds_at(action: fn() fails error.Error) -> Bool {
  action() catch _ { return false }
  true
}

fn History.take_step(edit self, step: Step) {
  (id, in_trash) = (@ids.new_id(), @model.trash.size)
  match step {
    :add(parent_choice, name_choice, is_folder) => {
      (parent, name) = (@pick(parent_choice, true), @names[name_choice % 4])
      size = if is_folder { 0 } else { name_choice % 100 }
      content: Content = if is_folder { :folder } else { :file(fake_file("x".repeat(size))) }
      expect succeeds_at(() => tree.add(edit @real, id, Item {
        parent,
        name,
        content,
        created: made,
      })) == @model.add(Node { id, parent, name, is_folder, size })
    }
    :move(item_choice, parent_choice, name_choice) => {
      @move(@pick(item_choice, false), @pick(parent_choice, true), name_choice)
    }
    :sink(choice) => if in_trash > 0 and @trunk > 0 {
      folder = trash.find(@real, @model.trash[choice % in_trash].0).item.parent
      @move(folder, @model.nodes[@trunk - 1].id, choice)
    }
    :delete(choice) => {
      item = @pick(choice, false)
      expect succeeds_at(() => { _ = trash.delete(edit @real, item, id, made) })
        == @model.delete(item, id)
    }
    :restore(choice) => if in_trash > 0 { @restore(choice % in_trash, none) }
    :restore_part(choice) => if in_trash > 0 {
      (position, item) = @model.pick_part(choice)
      @restore(position, item)
    }
    :restore_chosen(item_choice, is_whole, parent_choice, name_choice) => if in_trash > 0 {
      (position, item) = @model.pick_part(item_choice)
      @restore(position, if is_whole { none } else { item }, Choice {
        parent: parent_choice.map(number => @pick(number, true)),
        name: name_choice.map(number => @names[number % 4]),
      })
    }
    :erase(choice) => if in_trash > 0 {
      erase.erase(edit @real, @model.trash.remove(choice % in_trash).0, made.at)
    }
    :empty_through(choice) => if in_trash > 0 {
      erase.empty_through(edit @real, @model.trash[choice % in_trash].0, made.at)
      @model.trash.remove_range(0, choice % in_trash + 1)
    }
    :sweep(steps) => for _ in 0..steps { _ = checked_sweep_step(edit @real) }
  }
}

fn History.move(edit self, item: Text, parent: Text, name_choice: Int) {
  name = @names[name_choice % 4]
  expect succeeds_at(() => tree.move(edit @real, item, parent, name))
    == @model.move(item, parent, name)
}

fn History.restore(edit self, position: Int, part: Text?, choice: Choice = Choice {}) {
  (before, deletion) = (copy @real, @model.trash[position].0)
  if @model.refusal(position, part, choice.parent, choice.name) is some(refusal) {
    expect preview(@real, deletion, part, choice) fails e
      and e.status == refusal.status
      and e.code == refusal.own_code
    expect bring_back(edit @real, deletion, part, choice, none, made, edit @ids) fails e
      and e.status == refusal.status
      and e.code == refusal.own_code

    return @refusals.push(refusal)
  }

  is_part = part is some(id) and id != @model.trash[position].1
  if part is some(id) { @model.split_off(position, id) }

  previewed = preview(@real, deletion, part, choice)
  expect json.encode(previewed.contents) == json.encode(@model.counts(position))

  outcome = bring_back(edit @real, deletion, part, choice, previewed.tag, made, edit @ids)
  added = @real.items.all().to_list().filter(((id, _)) => not before.items.has(id))
  landing = @model.restore(position, choice.parent, choice.name, path => {
    added.first_where(((_, item)) => tree.path(@real, item.parent, item.name) == path)?.0 else path
  })

  expect outcome == previewed.outcome and json.encode(outcome) == json.encode(landing)
  @restores.push(Restored { is_part, landing })
}

fn History.expect_agreement(self) {
  rows = @real.items.all().to_list()[@trunk..]
  live = rows.filter(((id, _)) => tree.is_live(@real, id))
  expect live.map(((id, item)) => "{id} {item.parent} {item.name} {item.is_folder()}")
    == @model.live()[@trunk..].map(node => "{node.id} {node.parent} {node.name} {node.is_folder}")

  in_trash = rows.filter_map(((id, item)) => trash.trashed(@real, id, item))
  expect in_trash.map(trashed => (trashed.deletion.id, trashed.item_id)).sorted() == @model.trash
}

fn History.take_checked_step(edit self, step: Step) {
  before = copy @real
  @take_step(step)
  @expect_agreement()
  @pager.turn_page(@real, @model)

  role = if step is :erase(_) | :empty_through(_) { admin_role } else { 0 }
  var tx = saved_state.fake_tx("ann", made.at, role)
  saved_state.run_rules(before, @real, edit tx)
  expect tx.broken_rule is none
}

// Memory may be full when the sweep runs. So it never piles up marks, or makes a row longer.
fn checked_sweep_step(edit state: State) -> Bool {
  before = copy state
  has_more = erase.sweep_step(edit state)
  expect marked_for_sweep(state) <= max(marked_for_sweep(before), 1)
  expect state.items.all_changes(before.items, (_, was, now) => mark_size(now) <= mark_size(was))
  has_more
}

fn marked_for_sweep(state: State) -> Int { state.items.all_by(it => it.erasing).count() }

fn mark_size(item: Item?) -> Int {
  match item?.status {
    none | some(:attached) => 0
    some(:trashed(deletion)) => deletion.id.size
    some(:erasing(mark) | :erased(mark)) => mark.size
  }
}

// Returns the finished history, which says where each restore went.
fn run_history(names: [Name], steps: [Step], trunk: Int = 0) -> History {
  var history = new_history(names, trunk)
  for step in steps { history.take_checked_step(step) }

  // Once the trash is emptied and swept, only what's live has a row.
  var emptied = copy history.real
  erase.empty(edit emptied, made.at)
  while checked_sweep_step(edit emptied) {}
  expect emptied.items.all().keys() == history.model.live().map(node => node.id)

  // If it isn't emptied, all of it can be restored, in any order.
  while not history.model.trash.is_empty() { history.take_checked_step(:restore(7919)) }

  history
}

test "any steps agree with the model" (steps: List<Step>, list: u8) {
  _ = run_history(name_lists[list % 4], steps)
}

fn random_step(edit rng: random.Rng, with_parts: Bool = true) -> Step {
  (a, b, c) = (rng.below(10_000), rng.below(10_000), rng.below(10_000))
  match rng.below(if with_parts { 106 } else { 100 }) {
    0..=34 => :add(a, b, c % 4 > 0)
    35..=49 => :move(a, b, c)
    50..=73 => :delete(a)
    74..=89 => :restore(a)
    90..=94 => :erase(a)
    95 => :empty_through(a % 2)
    96..=99 => :sweep(u8(a % 6))
    else => :restore_part(a)
  }
}

fn landings_of(restores: [Restored], is_part: Bool) -> List<Landing> {
  restores.filter(restored => restored.is_part == is_part).map(restored => restored.landing)
}

test "long, busy histories agree with the model" {
  set_time_limit(120s)
  list = each(0..4)
  var restores = List<Restored>(), rng = random.new(u64(list))
  for _ in 0..150 {
    steps = List.filled_by(150, _ => random_step(edit rng))
    restores.append(run_history(name_lists[list], steps).restores)
  }

  // The histories are only worth running if they often reach the hard cases.
  (wholes, parts) = (landings_of(restores, is_part: false), landings_of(restores, is_part: true))
  for wanted in ["original_parent", "replacement", "rebuilt_parent"] {
    expect wholes.count(landing => landing.placement == wanted) > 50
  }

  expect wholes.count(landing => landing.is_renamed) > 50
  expect wholes.count(landing => landing.rebuilt_folders.size > 1) > 20
  expect parts.count(landing => landing.placement == "replacement") > 50
  expect parts.count(landing => landing.is_renamed) > 5
  expect parts.count(landing => landing.rebuilt_folders.size > 1) > 20
}

test "searches agree with the model while a full trash is restored and erased" {
  set_time_limit(120s)
  list = each(0..4)
  var pager = Pager {}, rng = random.new(u64(list))
  for _ in 0..100 {
    var history = new_history(name_lists[list], trunk: 0)
    history.pager = Pager { searches: pager.searches, gone_meanwhile: pager.gone_meanwhile }
    for at in 0..100 {
      (a, b) = (rng.below(10_000), rng.below(10_000))
      history.take_checked_step(match at {
        0..=49 => :add(a, b, is_folder: at % 4 > 0)
        50..=55 => :delete(a)
        else => [Step.restore_part(a), :restore_part(a), :sweep(1), random_step(edit rng)][b % 4]
      })
    }

    pager = history.pager
  }

  expect pager.gone_meanwhile > 50
}

fn run_deep_histories(with_parts: Bool) -> List<Restored> {
  var restores = List<Restored>(), rng = random.new(1)
  for number in 0..60 {
    steps = List.filled_by(150, at => {
      if at % 4 == 3 { Step.sink(rng.below(10_000)) } else { random_step(edit rng, with_parts) }
    })

    restores.append(run_history(name_lists[number % 4], steps, trunk: 97 + number % 3).restores)
  }

  restores
}

// Restoring parts leaves deletions shallower, so these histories have none.
test "histories at the limit on depth agree with the model" {
  set_time_limit(120s)
  landings = landings_of(run_deep_histories(with_parts: false), is_part: false)
  expect landings.count(landing => landing.placement == "top_folder") > 20

  // A rarer case is folders that are rebuilt at the limit, and only just fit.
  deepest = landings.filter(landing => landing.path.count("/") >= 100)
  expect deepest.any(landing => landing.placement == "rebuilt_parent")
}

test "parts that are restored at the limit on depth agree with the model" {
  set_time_limit(120s)
  landings = landings_of(run_deep_histories(with_parts: true), is_part: true)
  expect landings.any(landing => landing.placement == "top_folder")
  expect landings.any(landing => landing.path.count("/") >= 100)
}

// It's a restore with a parent, a name or both.
fn random_chosen_restore(edit rng: random.Rng) -> Step {
  (item, parent, name) = (rng.below(10_000), rng.below(10_000), rng.below(10_000))
  is_whole = rng.below(2) == 0
  match rng.below(3) {
    0 => :restore_chosen(item, is_whole, parent, none)
    1 => :restore_chosen(item, is_whole, none, name)
    else => :restore_chosen(item, is_whole, parent, name)
  }
}

test "restores with a chosen folder or name agree with the model" {
  set_time_limit(120s)
  (trunk, histories) = each((0, 150), (98, 30), (99, 30))
  var restores = List<Restored>(), refusals = List<Refusal>(), rng = random.new(u64(trunk))
  for number in 0..histories {
    steps = List.filled_by(150, at => match at % 10 {
      3 | 6 if trunk > 0 => Step.sink(rng.below(10_000))
      9 => random_chosen_restore(edit rng)
      else => random_step(edit rng)
    })

    history = run_history(name_lists[number % 4], steps, trunk)
    restores.extend(history.restores)
    refusals.extend(history.refusals)
  }

  for is_part in [false, true] {
    expect landings_of(restores, is_part).any(landing => landing.placement == "chosen_folder")
  }

  expect refusals.has(:not_found) and refusals.has(:name_taken)
  expect refusals.has(:too_deep) == (trunk > 0)
}

// ## The limits on a restore's work
// Histories are too short to reach these, and the model has none.

fn add_folder(edit state: State, id: Str, parent: Str, name: Name) {
  tree.add(edit state, id, Item { parent, name, content: :folder, created: made })
}

// The deletion has the item's id.
fn trash_item(edit state: State, id: Str) { _ = trash.delete(edit state, id, id, made) }

fn restored_path(before: State, deletion: Str, choice: Choice = Choice {}) -> Text {
  // At a later time, it makes other ids than a test's own Tx does.
  var state = copy before, tx = saved_state.fake_tx("ann", made.at + 1h)
  bring_back(edit state, deletion, none, choice, none, made, edit tx).path
}

// "a" is in the trash, and its name is taken, as are its alternatives up to the number `last`.
fn state_with_names_taken(last: Int) -> State {
  var state = State {}
  add_folder(edit state, "wanted", root, "a")
  trash_item(edit state, "wanted")
  add_folder(edit state, "live", root, "a")
  for number in 1..=last {
    add_folder(edit state, "{number}", root, names.alternative("a", number, false))
  }

  state
}

test "a restore doesn't search through more than 1,000 of its name's alternatives" {
  (taken, path) = each((999, "/a (restored 1000)"), (1_000, "/a (restored 1000000000)"))
  expect restored_path(state_with_names_taken(taken), "wanted") == path
}

// Only the first ending makes a name that the restore could want. The others sort among those.
test "a long number is free, whichever are taken" (taken: List<(u8, u8)>) {
  var state = state_with_names_taken(1_000)
  for (number, ending) in taken {
    text = "A (RESTORED {1_000_000_000 + Int(number) % 12}" + [")", ").txt", "0)", ""][ending % 4]
    name = Name.of(text) else panic("it's a valid name")
    if tree.child_named(state, root, name) is none { add_folder(edit state, name, root, name) }
  }

  path = restored_path(state, "wanted")
  expect path.starts_with("/a (restored 1000000")
    and tree.child_named(state, root, path[1..]) is none
}

test "a restore follows any of the last 10 folders that were rebuilt for its own" {
  (rebuilds, path) = each((10, "/Rescued/wanted"), (11, "/Reports/wanted"))
  var state = State {}, tx = saved_state.fake_tx("ann", made.at), rebuilt = List<Text>()
  add_folder(edit state, "reports", root, "Reports")
  for id in List.filled_by(rebuilds, number => "{number}") + ["wanted"] {
    add_folder(edit state, id, "reports", "wanted")
    trash_item(edit state, id)
  }

  trash_item(edit state, "reports")
  for number in 0..rebuilds {
    _ = bring_back(edit state, "{number}", none, Choice {}, none, made, edit tx)
    rebuilt.push(tree.live_item(state, "{number}").parent)
    trash_item(edit state, "{number}")
    trash_item(edit state, rebuilt[number])
  }

  _ = bring_back(edit state, rebuilt[0], none, Choice {}, none, made, edit tx)
  tree.move(edit state, rebuilt[0], root, "Rescued")
  expect restored_path(state, "wanted") == path
}

test "a deletion of over 100,000 folders follows its parent, unless that has gone deeper" {
  set_time_limit(120s)
  (count, path) = each((100_000, "/Archive/Reports/big"), (100_001, "/big"))
  var state = State {}
  add_folder(edit state, "archive", root, "Archive")
  add_folder(edit state, "reports", root, "Reports")
  add_folder(edit state, "big", "reports", "big")
  for number in 0..count {
    name = Name.of("{number}") else panic("it's a valid name")
    state.items.insert(name, Item { parent: "big", name, content: :folder, created: made })
  }

  trash_item(edit state, "big")
  expect restored_path(state, "big") == "/Reports/big"
  tree.move(edit state, "reports", "archive", "Reports")
  expect restored_path(state, "big") == path

  // A chosen folder is judged the same way, but there's no falling back from it.
  expect restored_path(state, "big", Choice { parent: "archive" }) == "/Archive/big"
  deeper = Choice { parent: "reports" }
  if count == 100_000 {
    expect restored_path(state, "big", deeper) == path
  } else {
    expect preview(state, "big", none, deeper) fails e and e.code == "too_deep"
    expect restored_path(state, "big", deeper) fails e and e.code == "too_deep"
  }
}
