// The routes for looking inside deletions. Every member may use all of them.
import error
import json { Json }
import server/http { Request, SignedIn }
import server/verbs { Verbs }
import ./names
import ./paging { PageWanted }
import ./replies { Kind, kind_of }
import ./search
import ./state { database }
import ./trash { Part }

pub fn add_routes(edit router: http.Router<Text>) {
  router.read("GET /trash/search", find_by_name)
  router.read("GET /trash/:id/folders/:item/items", list)
  router.stream("GET /trash/:id/files/:item/content", download)
}

// Only a file has a `size` and a `sha256`.
data PartReply is Json {
  id: Text,
  kind: Kind,
  name: Text,
  size: Int?,
  sha256: Text?,
  deletion: Text,
  deleted_by: Text,
  deleted_at: Moment,
  original_path: Text,
}

fn part_reply(part: Part) -> PartReply {
  Part { deletion, item_id, item, path, .. } = part
  PartReply {
    id: item_id,
    kind: kind_of(item),
    name: item.name,
    size: item.file()?.blob.size,
    sha256: item.file()?.sha256,
    deletion: deletion.id,
    deleted_by: deletion.deleted.by,
    deleted_at: deletion.deleted.at,
    original_path: path,
  }
}

data Listing { items: List<PartReply>, next: Text? }
Listing is Json { writes_null = true }

type SearchText = Text where 1 <= it.size <= names.max_bytes
data Sought is http.Query { name: SearchText }

fn find_by_name(
  _: SignedIn<Text>,
  request: Request,
  sought: Sought,
  wanted: PageWanted,
) -> Listing {
  database.read(request, state => {
    page = search.page(state, sought.name, wanted.from, wanted.limit)
    items = page.hits.map(hit => part_reply(trash.find_part(state, hit.deletion_id, hit.item_id)))
    Listing { items, next: page.next }
  })
}

fn list(_: SignedIn<Text>, request: Request, id: Str, item: Str, wanted: PageWanted) -> Listing {
  database.read(request, state => {
    folder = trash.find_part(state, id, item)
    if not folder.item.is_folder() { fail error.not_found("There's no such folder.") }

    // Earlier deletions aren't attached, so this index leaves them out.
    children = state.items.all_by(it => it.place).under(item)
    page = paging.page(
      state,
      children,
      wanted,
      to_entry: (item_id, child) => {
        part_reply(Part { ..folder, item_id, item: child, path: "{folder.path}/{child.name}" })
      },
      path_of: entry => entry.original_path,
    )

    Listing { items: page.items, next: page.next }
  })
}

fn download(_: SignedIn<Text>, edit out: http.Stream, request: Request, id: Str, item: Str) {
  file = database.read(request, state => trash.find_part(state, id, item).item)
  replies.send_file(request, file, edit out)
}
