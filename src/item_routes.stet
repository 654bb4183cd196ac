// The routes for live files and folders. Every member may use all of them.
import json { Json }
import server/attachments
import server/http { Created, Reply, Request, Response, SignedIn }
import server/rules
import server/verbs { Verbs }
import ./names { Name }
import ./paging { PageWanted }
import ./replies { ItemReply, item_reply }
import ./room
import ./state { Item, database, stamp }
import ./strict { NoParams, NoParamsBut }
import ./tree

const max_file_bytes = 1 << 30

pub fn add_routes(edit router: http.Router<Text>) {
  router.read("GET /items/:id", show)
  router.write("PATCH /items/:id", move)
  router.read("GET /folders/:id/items", list)
  router.write("POST /folders/:id/folders", create_folder)
  router.stream("GET /files/:id/content", download)
  router.with(http.Options { max_body: max_file_bytes, stream_body: true }, group => {
    group.write_stream("POST /folders/:id/files", upload)
  })
}

fn show(_: SignedIn<Text>, request: Request, id: Str) -> ItemReply {
  database.read(request, state => item_reply(state, id, tree.live_item(state, id)))
}

data NewPlace { parent: Text?, name: Name? }
NewPlace is Json { null_is_none = false }

fn move(
  caller: SignedIn<Text>,
  request: Request,
  id: Str,
  _: NoParams,
  place: NewPlace,
) -> Response {
  room_left = room.measure()
  database.write(request, caller, (state, _) => {
    item = tree.live_item(state, id)
    tree.move(edit state, id, place.parent else item.parent, place.name else item.name)
    room_left.check(:placing)
    http.json_of(200, item_reply(state, id, tree.live_item(state, id)))
  })
}

data Listing { items: List<ItemReply>, next: Text? }
Listing is Json { writes_null = true }

fn list(_: SignedIn<Text>, request: Request, id: Str, wanted: PageWanted) -> Listing {
  database.read(request, state => {
    tree.check_folder(state, id)
    children = state.items.all_by(it => it.place).under(id)
    page = paging.page(
      state,
      children,
      wanted,
      to_entry: (child, item) => item_reply(state, child, item),
      path_of: entry => entry.path,
    )

    Listing { items: page.items, next: page.next }
  })
}

data NewFolder is Json { name: Name }

fn create_folder(
  caller: SignedIn<Text>,
  request: Request,
  id: Str,
  _: NoParams,
  new: NewFolder,
) -> Response {
  room_left = room.measure()
  database.write(request, caller, (state, tx) => {
    folder_id = tx.new_id()
    folder = Item { parent: id, name: new.name, content: :folder, created: stamp(tx) }
    tree.add(edit state, folder_id, folder)
    room_left.check(:adding)
    Created(item_reply(state, folder_id, folder)).respond()
  })
}

data NewFile is http.Query { name: Name }

fn upload(
  caller: SignedIn<Text>,
  edit out: http.Stream,
  request: Request,
  id: Str,
  _: NoParamsBut<NewFile>,
  new: NewFile,
) {
  room_left = room.measure()
  attachments.receive(
    request,
    rules.caller(caller),
    database.upload_folder(),
    max_file_bytes,
    edit out,
    database,
    // This runs before the body is read, so a doomed upload is refused at once.
    (state, tx) => {
      tree.check_vacant(state, id, new.name)
      room_left.check(:adding)
      tx.user_id
    },
    (state, tx, bytes) => {
      file_id = tx.new_id()
      file = Item { parent: id, name: new.name, content: :file(bytes), created: stamp(tx) }
      tree.add(edit state, file_id, file)
      Created(item_reply(state, file_id, file)).respond()
    },
  )
}

fn download(_: SignedIn<Text>, edit out: http.Stream, request: Request, id: Str) {
  item = database.read(request, state => tree.live_item(state, id))
  replies.send_file(request, item, edit out)
}
