// The server stops a change that runs for about a second, and it would stop a restore again each
// time it was tried. So nothing that members can pile up may add to the work of a restore, or of a
// step of the sweep, or of a page of a search. These tests count the steps that each takes, which
// doesn't depend on the machine.
import runtime
import tasks
import server/attachments { fake_file }
import server/saved_state { Tx }
import ./erase
import ./names { Name }
import ./restore { Choice, Outcome }
import ./search
import ./state { Content, Item, Stamp, State, root }
import ./trash
import ./tree

const made = Stamp { by: "ann", at: Moment.epoch() }

// What a deleted folder has many of.
type Inside = folders | files | earlier_deletions

// What there are then many of around it.
type Around = neighbors | taken_names | rebuilt_parents | trashed_ancestors | erased_ancestors

// A State that's edited directly, with no server.
type Workbench { state: State = State {}, tx: Tx }

fn Workbench.add(edit self, parent: Str, name: Str, content: Content = :folder) -> Text {
  (id, valid) = (@tx.new_id(), Name.of(name) else panic("the tests' names are valid"))
  tree.add(edit @state, id, Item { parent, name: valid, content, created: made })
  id
}

fn Workbench.trash(edit self, id: Str) -> Text {
  trash.delete(edit @state, id, @tx.new_id(), made).deletion.id
}

fn Workbench.restore(
  edit self,
  deletion: Str,
  part: Text? = none,
  choice: Choice = Choice {},
) -> Outcome {
  restore.bring_back(edit @state, deletion, part, choice, none, made, edit @tx)
}

fn Workbench.fill(edit self, folder: Str, inside: Inside, count: Int) {
  for number in 0..count {
    id = @add(folder, "{number}", if inside is :files { :file(fake_file()) } else { :folder })
    if inside is :earlier_deletions { _ = @trash(id) }
  }
}

// `deletion` is of "wanted", from `parent`, which is in the top folder.
fn Workbench.surround(edit self, parent: Str, deletion: Str, around: Around, count: Int) {
  match around {
    :neighbors => {
      @fill(parent, :earlier_deletions, count)
      @fill(parent, :folders, count)
    }
    :taken_names => {
      _ = @add(parent, "wanted")
      for number in 1..=1_000 { _ = @add(parent, names.alternative("wanted", number, false)) }

      // Wherever the numbers go on from there, a preview gives it away.
      for _ in 0..count by 50 {
        path = restore.preview(@state, deletion, none, Choice {}).outcome.path
        next = path.trim_prefix("/parent/wanted (restored ").trim_suffix(")").to_int()
          else panic("the name has a number")
        for more in 0..50 {
          _ = @add(parent, names.alternative("wanted", next + more, false))
        }
      }
    }
    :rebuilt_parents => {
      var others = List<Text>()
      for _ in 0..count { others.push(@trash(@add(parent, "other"))) }

      _ = @trash(parent)
      for other in others {
        restored = @restore(other).item
        _ = @trash(tree.live_item(@state, restored).parent)
      }
    }
    :trashed_ancestors | :erased_ancestors => {
      var inner: Text = parent
      for number in 0..count {
        outer = @add(root, "{number}")
        tree.move(edit @state, inner, outer, "inner")
        buried = @trash(inner)
        if around is :erased_ancestors { erase.erase(edit @state, buried, made.at) }
        inner = outer
      }

      while erase.sweep_step(edit @state) {}
    }
  }
}

// Returns the bench, the deletion that the piles are in and around, and a part with its own pile.
fn piled_up(inside: Inside, around: Around, count: Int) -> (Workbench, Text, Text) {
  var bench = Workbench { tx: saved_state.fake_tx("ann", made.at) }
  parent = bench.add(root, "parent")
  wanted = bench.add(parent, "wanted")
  part = bench.add(wanted, "part")
  for folder in [wanted, part] { bench.fill(folder, inside, count) }

  deletion = bench.trash(wanted)
  bench.surround(parent, deletion, around, count)
  (bench, deletion, part)
}

fn steps_so_far() -> Int {
  runtime.read(:test_steps) else panic("a test counts its steps")
}

// The work of restoring the deletion, just a part, or that part to a chosen folder and name, of a
// search's hardest page, and of the sweep's hardest step once the deletion is erased instead.
data Work {
  restore: Int,
  restore_part: Int,
  restore_chosen: Int,
  search_page: Int,
  sweep_step: Int,
}

fn steps_of_hardest_page(state: State) -> Int {
  var from = "", most = 0
  loop {
    began = steps_so_far()
    page = search.page(state, "needle", from, limit: 50, visits: 100)
    most = max(most, steps_so_far() - began)
    from = page.next else return most
  }
}

fn steps_to_check(before: State, edit after: Workbench) -> Int {
  began = steps_so_far()
  saved_state.run_rules(before, after.state, edit after.tx)
  steps_so_far() - began
}

// That includes checking the rules, which is part of the same change. The server gives them a list
// of its edits, but a test finds those by comparing every row, so that much is taken off.
fn steps_to_restore(
  before: Workbench,
  deletion: Str,
  part: Text?,
  choice: Choice = Choice {},
) -> Int {
  var bench = copy before
  comparing = steps_to_check(before.state, edit bench)
  began = steps_so_far()
  _ = bench.restore(deletion, part, choice)
  restoring = steps_so_far() - began
  restoring + steps_to_check(before.state, edit bench) - comparing
}

fn work_with(inside: Inside, around: Around, count: Int) -> Work {
  (piled, deletion, part) = piled_up(inside, around, count)
  var work = Work {
    restore: steps_to_restore(piled, deletion, none),
    restore_part: steps_to_restore(piled, deletion, part),
    restore_chosen: steps_to_restore(piled, deletion, part, Choice { parent: root, name: "new" }),
    search_page: steps_of_hardest_page(piled.state),
    sweep_step: 0,
  }

  var erasing = copy piled.state
  erase.erase(edit erasing, deletion, made.at)
  loop {
    began = steps_so_far()
    if not erase.sweep_step(edit erasing) { return work }
    work.sweep_step = max(work.sweep_step, steps_so_far() - began)
  }
}

// Tables get a little slower as they grow, and now and then an edit has to split or join a page.
fn most_allowed(steps_with_few: Int) -> Int { steps_with_few * 3 / 2 + 300_000 }

test "ten times as much in and around a deletion takes little more work" {
  set_time_limit(120s)
  (inside, around) = (each(Inside.all), each(Around.all))
  (few, many) = (work_with(inside, around, 150), work_with(inside, around, 1_500))
  expect many.restore <= most_allowed(few.restore)
  expect many.restore_part <= most_allowed(few.restore_part)
  expect many.restore_chosen <= most_allowed(few.restore_chosen)
  expect many.search_page <= most_allowed(few.search_page)
  expect many.sweep_step <= most_allowed(few.sweep_step)
}

// ## Memory
// In a full store, the server stops a request that holds more than about a megabyte. So nothing
// that members can pile up may add to what a preview holds either.

// Choosing a deeper folder has the deletion measured too.
fn preview_within(memory: Int, edit bench: Workbench, deletion: Str, part: Text? = none) {
  deeper = bench.add(bench.add(bench.add(root, bench.tx.new_id()), "two"), "three")
  for choice in [Choice {}, Choice { parent: deeper }] {
    expect tasks.isolated(
      limits: tasks.Limits { memory },
      () => restore.preview(bench.state, deletion, part, choice),
    ) succeeds
  }
}

test "a preview needs little memory, whatever is in and around the deletion" {
  set_time_limit(120s)
  (inside, around, count) = if each(false, true) {
    (each(Inside.all), Around.neighbors, 10_000)
  } else {
    (Inside.files, each(Around.all), 1_500)
  }

  var (bench, deletion, part) = piled_up(inside, around, count)
  for item in [none, some(part)] { preview_within(128 << 10, edit bench, deletion, item) }
}

test "a preview needs little memory, however long the paths of the folders that it rebuilds" {
  var bench = Workbench { tx: saved_state.fake_tx("ann", made.at) }
  var folders: List<Text> = [bench.add(root, "top")]
  for at in 0..99 { folders.push(bench.add(folders[at], "d".repeat(255))) }

  deletion = bench.trash(bench.add(folders[99], "wanted", :file(fake_file())))
  for folder in folders.reversed() { _ = bench.trash(folder) }

  preview_within(512 << 10, edit bench, deletion)  // It needs a few copies of its own path.
}
