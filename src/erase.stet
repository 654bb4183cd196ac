// Erasing for good. Deletions leave the trash in one small change, however much they hold, and
// the sweep then removes their rows and files a batch at a time.
import server/http
import server/jobs
import server/saved_state { Tx }
import ./shape { is_tree }
import ./state { Item, State, Status, database }
import ./trash

pub fn erase(edit state: State, deletion_id: Str, now: Moment) {
  trashed = trash.find(state, deletion_id)
  set_status(edit state, trashed.item_id, :erasing(deletion_id))
  schedule_sweep(edit state, now)
}

// Erases this deletion and all earlier ones.
pub fn empty_through(edit state: State, deletion_id: Str, now: Moment) {
  claim if is_tree(old state) { is_tree(state) }

  state.emptied_through = trash.find(state, deletion_id).deletion.id
  schedule_sweep(edit state, now)
}

pub fn empty(edit state: State, now: Moment) {
  in_trash = state.items.all_by(it => it.deletion).after(state.emptied_through)
  [newest] = in_trash.reversed().limit(1).values() else return
  :trashed(deletion) = newest.status else panic("only trashed items are indexed")
  empty_through(edit state, deletion.id, now)
}

fn set_status(edit state: State, id: Str, status: Status) {
  claim if is_tree(old state) { is_tree(state) } by { shape.pruning_keeps_tree(old state, state) }

  item = state.items.get(id) else panic("the item was just found")
  state.items.put(id, Item { ..item, status })
}

// ## The sweep

const steps_per_change = 500
const sweep_timer = "sweep"

pub fn sweep_in_background(edit router: http.Router<Text>) {
  router.background(() => jobs.when_due(database, s => s.timers.times(it => it.due), sweep_batch))
}

fn schedule_sweep(edit state: State, at: Moment) {
  claim if is_tree(old state) { is_tree(state) }

  state.timers.put(sweep_timer, at)
}

fn stop_sweep(edit state: State) {
  claim if is_tree(old state) { is_tree(state) }

  state.timers.remove(sweep_timer)
}

fn sweep_batch(edit state: State, edit tx: Tx, _timer: Str) {
  tx.allow_when_full()  // since this is what makes room
  for _ in 0..steps_per_change {
    invariant if is_tree(old state) { is_tree(state) }

    if not sweep_step(edit state) { return stop_sweep(edit state) }
  }

  schedule_sweep(edit state, tx.now + 1ms)
}

// Takes one item a step closer to being gone. Returns false if there's nothing left to do.
pub fn sweep_step(edit state: State) -> Bool {
  if state.items.all_by(it => it.erasing).limit(1).to_list() is [(id, item)] {
    :erasing(deletion_id) = item.status else panic("only items that are being erased are indexed")
    erase_part(edit state, id, deletion_id)
    return true
  }

  emptied = state.items.all_by(it => it.deletion).through(state.emptied_through)
  [(id, item)] = emptied.limit(1).to_list() else return false
  :trashed(deletion) = item.status else panic("only trashed items are indexed")
  set_status(edit state, id, :erasing(deletion.id))
  true
}

// Erases one thing that's attached to the item, or the item itself if there's none.
fn erase_part(edit state: State, id: Str, deletion_id: Str) {
  [(child_id, child)] = state.items.all_by(it => it.place).under(id).limit(1).to_list() else {
    set_status(edit state, id, :erased(deletion_id))
    return forget_unneeded(edit state, id)
  }

  if child.is_folder() {
    set_status(edit state, child_id, :erasing(deletion_id))
  } else {
    remove(edit state, child_id)  // allow(slow-guard): it's one lookup in an index
  }
}

// Removes the row of an erased item, and of those above it, unless something still leads to it.
pub fn forget_unneeded(edit state: State, id: Str) {
  claim only_forgets_erased(old state, state)
  claim if is_tree(old state) { is_tree(state) }

  var at: Text = id
  while state.items.get(at) is some(item)
      and item.status is :erased(_)
      and not state.has_children(at) {
    invariant only_forgets_erased(old state, state)
    invariant if is_tree(old state) { is_tree(state) }

    remove(edit state, at)  // allow(slow-guard): it's one lookup in an index
    at = item.parent
  }
}

pub spec fn only_forgets_erased(before: State, after: State) -> Bool {
  after.emptied_through == before.emptied_through and every id: Text {
    identical(after.items.row(id), before.items.row(id))
      or (before.items.row(id)?.status is some(:erased(_)) and after.items.row(id) is none)
  }
}

fn remove(edit state: State, id: Str) {
  require not state.has_children(id)
  claim if is_tree(old state) { is_tree(state) } by { shape.pruning_keeps_tree(old state, state) }

  state.items.remove(id)
}
