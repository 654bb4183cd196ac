// Erasing for good. A deletion leaves the trash in one small change, however much it holds, and
// the sweep then removes its rows and files a batch at a time.
import server/http
import server/jobs
import server/saved_state { Tx }
import ./state { Item, State, Status, database }
import ./trash

pub fn erase(edit state: State, deletion_id: Str, now: Moment) {
  trashed = trash.find(state, deletion_id)
  set_status(edit state, trashed.item_id, :erasing(deletion_id))
  schedule_sweep(edit state, now)
}

fn set_status(edit state: State, id: Str, status: Status) {
  item = state.items.get(id) else panic("the item was just found")
  state.items.put(id, Item { ..item, status })
}

// ## The sweep

const steps_per_change = 500
const sweep_timer = "sweep"

pub fn sweep_in_background(edit router: http.Router<Text>) {
  router.background(() => jobs.when_due(database, s => s.timers.times(it => it.due), sweep_batch))
}

fn schedule_sweep(edit state: State, at: Moment) { state.timers.put(sweep_timer, at) }

fn sweep_batch(edit state: State, edit tx: Tx, _timer: Str) {
  tx.allow_when_full()  // since this is what makes room
  for _ in 0..steps_per_change {
    if not sweep_step(edit state) { return state.timers.remove(sweep_timer) }
  }

  schedule_sweep(edit state, tx.now + 1ms)
}

// Takes one item a step closer to being gone. Returns false if there's nothing left to do.
pub fn sweep_step(edit state: State) -> Bool {
  [(id, item)] = state.items.all_by(it => it.erasing).limit(1).to_list() else return false
  :erasing(deletion_id) = item.status else panic("only items that are being erased are indexed")

  if state.items.all_by(it => it.place).under(id).limit(1).to_list() is [(child_id, child)] {
    if child.is_folder() {
      set_status(edit state, child_id, :erasing(deletion_id))
    } else {
      state.items.remove(child_id)
    }
  } else {
    set_status(edit state, id, :erased(deletion_id))
    forget_unneeded(edit state, id)
  }

  true
}

// Removes the row of an erased item, and of those above it, unless something still leads to it.
pub fn forget_unneeded(edit state: State, id: Str) {
  var at: Text = id
  while state.items.get(at) is some(item)
      and item.status is :erased(_)
      and not state.has_children(at) {
    state.items.remove(at)
    at = item.parent
  }
}
