// The routes for live files and folders. Every member may use all of them.
import json { Json }
import server/http { Created, Reply, Request, Response, SignedIn }
import server/verbs { Verbs }
import ./names { Name }
import ./state { Item, database, stamp }
import ./tree

pub fn add_routes(edit router: http.Router<Text>) {
  router.write("POST /folders/:id/folders", create_folder)
}

data ItemReply is Json { id: Text, parent: Text, name: Text, created_by: Text, created_at: Moment }

fn item_reply(id: Str, item: Item) -> ItemReply {
  Item { parent, name, created } = item
  ItemReply { id, parent, name, created_by: created.by, created_at: created.at }
}

data NewFolder is Json { name: Name }

fn create_folder(caller: SignedIn<Text>, request: Request, id: Str, new: NewFolder) -> Response {
  database.write(request, caller, (state, tx) => {
    folder_id = tx.new_id()
    folder = Item { parent: id, name: new.name, created: stamp(tx) }
    tree.add(edit state, folder_id, folder)
    Created(item_reply(folder_id, folder)).respond()
  })
}
