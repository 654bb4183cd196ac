// Erasing for good. Deletions leave the trash in one small change, however much they hold, and
// the sweep then removes their rows and files a batch at a time.
import server/http
import server/jobs
import server/saved_state { Tx }
import ./erasing { erases_only_trash, is_kept, touches_only_gone }
import ./fate { goes_with }
import ./sealing { keeps_deletions_whole }
import ./shape { is_tree }
import ./state { ErasureMark, Item, State, Status, database, erased_inside, root }
import ./trash

pub fn erase(edit state: State, deletion_id: Str, now: Moment) {
  claim if is_tree(old state) { is_tree(state) and erases_only_trash(old state, state) }
  claim if is_tree(old state) { keeps_deletions_whole(old state, state) }

  // Just what was trashed in that deletion goes, and not an earlier one from inside it.
  claim if succeeds and is_tree(old state) {
    any top: Text {
      trash.marks(old state, deletion_id, top) and erases_just(old state, state, top)
    }
  }

  trashed = trash.find(state, deletion_id)
  set_status(edit state, trashed.item_id, :erasing(deletion_id))
  schedule_sweep(edit state, now)
  proof sealing.edit_keeps_deletions(old state, state, trashed.item_id)
  prove if is_tree(old state) { erases_just(old state, state, trashed.item_id) } by {
    erasing.detached_fate(state, trashed.item_id)
    erasing.edit_decides(old state, state, trashed.item_id)
  }

  prove every id: Text {
    if is_tree(old state) and fate.is_live(old state, id) { is_kept(state, id) }
  } by {
    fate.step(old state, id, root)
    fate.detached_is_not_live(old state, id, trashed.item_id)
  }
}

spec fn erases_just(before: State, after: State, top: Str) -> Bool {
  every id: Text {
    if fate.exists(before, id) {
      is_kept(after, id) == (is_kept(before, id) and not goes_with(before, id, top))
    }
  }
}

// Erases this deletion and all earlier ones.
pub fn empty_through(edit state: State, deletion_id: Str, now: Moment) {
  claim if is_tree(old state) { is_tree(state) }
  claim if is_tree(old state) {
    erases_only_trash(old state, state) and keeps_deletions_whole(old state, state)
  }

  claim identical(state.items, old state.items)
  claim if succeeds { state.emptied_through == deletion_id }

  state.emptied_through = trash.find(state, deletion_id).deletion.id
  schedule_sweep(edit state, now)
}

pub fn empty(edit state: State, now: Moment) {
  [(item_id, item)] = trash.rows(state).reversed().limit(1).to_list() else return
  newest = trash.of_row(state, item_id, item)
  empty_through(edit state, newest.deletion.id, now)
}

fn set_status(edit state: State, id: Str, status: Status) {
  claim if is_tree(old state) { is_tree(state) } by { shape.pruning_keeps_tree(old state, state) }
  claim if is_tree(old state)
      and not is_kept(old state, id)
      and status is :erasing(_) | :erased(_) {
    touches_only_gone(old state, state)
  } by {
    erasing.sweeping_is_harmless(old state, state, id)
  }

  item = state.items.get(id) else panic("the item was just found")
  state.items.put(id, Item { ..item, status })
}

// ## The sweep

const steps_per_change = 500
const sweep_timer = "sweep"

pub fn sweep_in_background(edit router: http.Router<Text>) {
  router.background(() => jobs.when_due(database, s => s.timers.times(it => it.due), sweep_batch))
}

fn schedule_sweep(edit state: State, at: Moment) {
  claim if is_tree(old state) { is_tree(state) }
  claim if is_tree(old state) { touches_only_gone(old state, state) }

  state.timers.put(sweep_timer, at)
}

fn stop_sweep(edit state: State) {
  claim if is_tree(old state) { is_tree(state) }
  claim if is_tree(old state) { touches_only_gone(old state, state) }

  state.timers.remove(sweep_timer)
}

fn sweep_batch(edit state: State, edit tx: Tx, _timer: Str) {
  claim changes_no_contents(old state, state)
  claim if is_tree(old state) { is_tree(state) and touches_only_gone(old state, state) }
  claim Tx.allow_when_full called

  tx.allow_when_full()  // since this is what makes room
  for _ in 0..steps_per_change {
    invariant if is_tree(old state) { is_tree(state) and touches_only_gone(old state, state) }

    if not sweep_step(edit state) { return stop_sweep(edit state) }
  }

  schedule_sweep(edit state, tx.now + 1ms)
}

spec fn changes_no_contents(before: State, after: State) -> Bool {
  every id: Text {
    if after.items.row(id) is some(item) { before.items.row(id)?.content == item.content }
  }
}

// Takes one item a step closer to being gone. Returns false if there's nothing left to do.
pub fn sweep_step(edit state: State) -> Bool {
  claim changes_no_contents(old state, state)
  claim if is_tree(old state) { is_tree(state) and touches_only_gone(old state, state) }

  if state.items.all_by(it => it.erasing).limit(1).to_list() is [(id, item)] {
    :erasing(mark) = item.status else panic("only items that are being erased are indexed")
    erase_lowest(edit state, id, mark)
    return true
  }

  emptied = state.items.all_by(it => it.deletion).through(state.emptied_through)
  [(id, item)] = emptied.limit(1).to_list() else return false
  :trashed(deletion) = item.status else panic("only trashed items are indexed")
  proof erasing.detached_fate(state, id)
  set_status(edit state, id, :erasing(deletion.id))
  true
}

// Erases one thing from the bottom of what's attached to the item, or else the item itself. The
// folders on the way aren't marked, since marks take memory, and this is what has to free it.
fn erase_lowest(edit state: State, id: Str, mark: ErasureMark) {
  proved require state.items.row(id)?.status is some(:erasing(_))
  claim if is_tree(old state) { is_tree(state) and touches_only_gone(old state, state) }

  proof erasing.detached_fate(state, id)
  var at: Text = id
  while state.items.all_by(it => it.place).under(at).limit(1).to_list() is [(child_id, child)] {
    invariant if is_tree(state) { not is_kept(state, at) }

    prove child.parent == at
    proof fate.step(state, at, at)
    proof fate.step(state, child_id, at)
    proof erasing.shares_fate(state, child_id, at)
    at = child_id
  }

  if state.has_children(at) {
    return set_status(edit state, at, if at == id { :erased(mark) } else { erased_inside })
  }

  parent = state.items.get(at)?.parent else panic("the item was just found")
  remove(edit state, at)  // allow(slow-guard): it's one lookup in an index
  _ = reopen_if_unneeded(edit state, parent)
}

// Call this when something has left `folder`. If that's erased, the sweep may now remove its row.
pub fn release(edit state: State, folder: Str, now: Moment) {
  claim only_releases(old state, state)
  claim if is_tree(old state) { is_tree(state) and touches_only_gone(old state, state) }

  if reopen_if_unneeded(edit state, folder) { schedule_sweep(edit state, now) }
}

// Hands an erased folder back to the sweep, once nothing leads to it. Those above it wait their
// turns, since there can be any number. Returns false if there's nothing to do.
fn reopen_if_unneeded(edit state: State, folder: Str) -> Bool {
  claim only_releases(old state, state)
  claim if is_tree(old state) { is_tree(state) and touches_only_gone(old state, state) }

  some(:erased(mark)) = state.items.get(folder)?.status else return false
  if state.has_children(folder) { return false }

  proof erasing.detached_fate(state, folder)
  set_status(edit state, folder, :erasing(mark))
  true
}

spec fn only_releases(before: State, after: State) -> Bool {
  after.emptied_through == before.emptied_through and every id: Text {
    identical(after.items.row(id), before.items.row(id)) or is_released(before, after, id)
  }
}

// Whether the item was erased, and has only been handed back to the sweep.
pub spec fn is_released(before: State, after: State, id: Str) -> Bool {
  before.items.row(id) is some(was)
    and was.status is :erased(mark)
    and identical(after.items.row(id), some(Item { ..was, status: :erasing(mark) }))
}

fn remove(edit state: State, id: Str) {
  require not state.has_children(id)
  claim if is_tree(old state) { is_tree(state) } by { shape.pruning_keeps_tree(old state, state) }
  claim if is_tree(old state) and not is_kept(old state, id) {
    touches_only_gone(old state, state)
  } by {
    erasing.sweeping_is_harmless(old state, state, id)
  }

  state.items.remove(id)
}
