// Keeping room to sign in, read and erase, however full the store gets.
//
// The server's library refuses what adds data from 75% of the memory limit, and sign-ins from 77%.
// But it lets other edits through, and those use up memory too, since a row's old space can't
// always be used again. So every write to files, folders or the trash has a line of its own here,
// unless it erases. The memory in use swings by about 1%, so the last line is well short of 77%.
import error
import runtime
import serving
import server/config
import ./state { State, admin_role }
import ./trash

// Under 112 MiB, the library sets no memory aside for checking passwords. The rest is for the
// largest page of a list, since a request in a full store may only use about 1% of the limit.
const least_limit_mib = 128

pub fn check_memory_limit() {
  if runtime.read(:memory_limit) is some(limit) and limit < (least_limit_mib << 20) {
    fail config.invalid(
      "STET_MEMORY",
      "the least limit is {least_limit_mib}M, so that everyone can sign in when the store is full",
    )
  }
}

// So things can be trashed once the store is full, and restored once trashing has stopped.
pub table Write | stops_at_percent: Int {
  adding        | 73
  trashing      | 74
  placing       | 75  // moving, renaming, or restoring with no folder rebuilt
}

// The kinds of write that there's room for.
pub type Room { allowed: List<Write> }

// A change can't do this itself, so call it just before. But check inside the change, so that a
// repeated request still gets its first reply.
pub fn measure() -> Room {
  Room { allowed: Write.all.filter(write => not serving.lasts_past(write.stops_at_percent, 0)) }
}

pub fn Room.check(self, write: Write) {
  if not @allowed.has(write) { fail memory_full() }
}

// The client gets what the library's own refusal gives.
fn memory_full() -> error.Error {
  error.new_with_cause(507, "memory is full, so nothing was saved", :no_memory, code: "memory")
}

// How many deletions administrators may have in the trash that there wasn't room for.
const most_without_room = 10

// Checks that there's room for a new deletion. Making room starts with trashing, and erasing small
// deletions may free none. So an administrator can always make a few more, by erasing the last few.
pub fn Room.admit_deletion(self, edit state: State, deletion_id: Str, role: Int) {
  if @allowed.has(:trashing) { return }

  unerased = state.trashed_without_room.filter(id => trash.has(state, id))
  if role < admin_role or unerased.size >= most_without_room { fail memory_full() }

  state.trashed_without_room = unerased + [deletion_id]
}
