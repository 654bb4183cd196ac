// The routes for the trash, which the whole office shares.
import format
import json { Json }
import server/http { Request, Response, SignedIn, Staff }
import server/saved_state { Tx }
import server/verbs { Verbs }
import ./erase
import ./paging { PageWanted }
import ./replies { Kind, kind_of }
import ./restore { Choice, Outcome, Preview }
import ./room
import ./state { database, stamp }
import ./strict { NoBody, NoParams, NoParamsBut }
import ./trash { Trashed }

pub fn add_routes(edit router: http.Router<Text>) {
  router.write("DELETE /items/:id", delete)
  router.read("GET /trash", list)
  router.read("GET /trash/:id/preview", preview_whole)
  router.write("POST /trash/:id/restore", restore_whole)
  router.read("GET /trash/:id/items/:item/preview", preview_part)
  router.write("POST /trash/:id/items/:item/restore", restore_part)
  router.write("DELETE /trash/:id", erase_one)
  router.write("DELETE /trash", empty)
}

data DeletionReply is Json {
  id: Text,
  item: Text,
  kind: Kind,
  name: Text,
  size: Int?,
  original_path: Text,
  deleted_by: Text,
  deleted_at: Moment,
}

fn deletion_reply(trashed: Trashed) -> DeletionReply {
  Trashed { deletion, item_id, item } = trashed
  DeletionReply {
    id: deletion.id,
    item: item_id,
    kind: kind_of(item),
    name: item.name,
    size: item.file()?.blob.size,
    original_path: deletion.path,
    deleted_by: deletion.deleted.by,
    deleted_at: deletion.deleted.at,
  }
}

fn delete(caller: SignedIn<Text>, request: Request, id: Str, _: NoParams, _: NoBody) -> Response {
  room_left = room.measure()
  database.write(request, caller, (state, tx) => {
    claim if succeeds { Tx.allow_when_full called }

    tx.allow_when_full()  // since making room starts here
    deletion_id = tx.new_id()

    // allow(slow-guard): the guard only compares two ids, and its loop is over their few bytes
    trashed = trash.delete(edit state, id, deletion_id, stamp(tx))
    room_left.admit_deletion(edit state, deletion_id, tx.role)
    http.json_of(200, deletion_reply(trashed))
  })
}

data Listing { deletions: List<DeletionReply>, next: Text? }
Listing is Json { writes_null = true }

fn list(_: SignedIn<Text>, request: Request, wanted: PageWanted) -> Listing {
  database.read(request, state => {
    page = paging.page(
      state,
      trash.rows(state).reversed(),
      wanted,
      to_entry: (item_id, item) => deletion_reply(trash.of_row(state, item_id, item)),
      path_of: entry => entry.original_path,
    )

    Listing { deletions: page.items, next: page.next }
  })
}

fn preview_whole(_: SignedIn<Text>, request: Request, id: Str, choice: Choice) -> Preview {
  database.read(request, state => restore.preview(state, id, none, choice))
}

fn preview_part(
  _: SignedIn<Text>,
  request: Request,
  id: Str,
  item: Str,
  choice: Choice,
) -> Preview {
  database.read(request, state => restore.preview(state, id, item, choice))
}

// A restore takes what its preview does, and that preview's tag.
data Restoring { choice: format.Flat<Choice>, tag: Text? }
Restoring is http.Query { null_is_none = false }

fn restore_whole(
  caller: SignedIn<Text>,
  request: Request,
  id: Str,
  _: NoParamsBut<Restoring>,
  restoring: Restoring,
  _: NoBody,
) -> Response {
  claim restore_and_reply.calls.size <= 1
  claim before restore_and_reply(_, _, deletion_id, item_id, given) {
    deletion_id == id and item_id is none and given == restoring
  }

  claim if succeeds {
    last restore_and_reply returned reply and identical(result, reply)
  }

  restore_and_reply(caller, request, id, none, restoring)
}

fn restore_part(
  caller: SignedIn<Text>,
  request: Request,
  id: Str,
  item: Str,
  _: NoParamsBut<Restoring>,
  restoring: Restoring,
  _: NoBody,
) -> Response {
  claim restore_and_reply.calls.size <= 1
  claim before restore_and_reply(_, _, deletion_id, item_id, given) {
    deletion_id == id and item_id == item and given == restoring
  }

  claim if succeeds {
    last restore_and_reply returned reply and identical(result, reply)
  }

  restore_and_reply(caller, request, id, item, restoring)
}

fn restore_and_reply(
  caller: SignedIn<Text>,
  request: Request,
  id: Str,
  item: Text?,
  restoring: Restoring,
) -> Response {
  room_left = room.measure()
  database.write(request, caller, (state, tx) => {
    // The reply is the outcome of one restore, of what was asked for.
    claim restore.bring_back.calls.size <= 1
    claim before restore.bring_back(_, deletion_id, item_id, choice, tag, _, _) {
      deletion_id == id
        and item_id == item
        and choice == restoring.choice.value
        and tag == restoring.tag
    }

    claim before http.json_of<Outcome>(_, reply) {
      last restore.bring_back returned outcome and reply == outcome
    }

    claim if succeeds {
      last http.json_of<Outcome> returned reply and identical(result, reply)
    }

    Restoring { choice, tag } = restoring
    restored = restore.bring_back(edit state, id, item, choice.value, tag, stamp(tx), edit tx)
    room_left.check(if restored.rebuilt_folders.is_empty() { :placing } else { :adding })
    http.json_of(200, restored)
  })
}

fn erase_one(admin: Staff<Text>, request: Request, id: Str, _: NoParams, _: NoBody) -> Response {
  database.write(request, admin, (state, tx) => {
    claim if succeeds { Tx.allow_when_full called }

    tx.allow_when_full()
    erase.erase(edit state, id, tx.now)
    http.empty(204)
  })
}

// `through` is the newest deletion to erase, so that an administrator can spare what was deleted
// after they last looked. A blank one mustn't be taken to mean everything.
data Emptying { through: Text? }
Emptying is http.Query { null_is_none = false }

fn empty(
  admin: Staff<Text>,
  request: Request,
  _: NoParamsBut<Emptying>,
  emptying: Emptying,
  _: NoBody,
) -> Response {
  database.write(request, admin, (state, tx) => {
    claim if succeeds { Tx.allow_when_full called }

    tx.allow_when_full()
    if emptying.through is some(newest) {
      erase.empty_through(edit state, newest, tx.now)
    } else {
      erase.empty(edit state, tx.now)
    }

    http.empty(204)
  })
}
