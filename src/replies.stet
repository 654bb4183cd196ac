// The parts of requests and replies that several routes share.
import error
import json { Json }
import server/attachments
import server/http
import server/store
import ./state { Item, State, database }
import ./tree

pub type PageSize = Int where 1 <= it <= 200
pub data PageWanted is http.Query { from: Text = "", limit: PageSize = 50 }

// A page's paths add up to no more than this, or it wouldn't fit in memory when the store is full.
// That's enough for the longest page of 1,000-byte paths, and for several of the longest paths.
pub const max_path_bytes = 200_000

// The wanted page of those rows, cut short if its paths are long. `path_size` gives an entry's.
pub fn page<Key: store.SavedKey, Entry: Owned>(
  rows: store.Iter<Text, Item, store.InMemory, store.ByIndex<Key>>,
  wanted: PageWanted,
  path_size: fn(Item) -> Int,
  to_entry: fn(Text, Item) -> Entry,
) -> store.Page<Entry> {
  var limit: Int = wanted.limit, bytes = 0
  for at, size in rows.page<Int>(wanted.from, wanted.limit, (_, item) => path_size(item)).items {
    bytes += size
    if bytes > max_path_bytes {
      limit = at
      break
    }
  }

  rows.page<Entry>(wanted.from, limit, (id, item) => to_entry(id, item))
}

pub type Kind = file | folder

pub fn kind_of(item: Item) -> Kind {
  if item.is_folder() { :folder } else { :file }
}

// Only a file has a `size` and a `sha256`.
pub data ItemReply is Json {
  id: Text,
  kind: Kind,
  name: Text,
  parent: Text,
  path: Text,
  size: Int?,
  sha256: Text?,
  created_by: Text,
  created_at: Moment,
}

pub fn item_reply(state: State, id: Str, item: Item) -> ItemReply {
  ItemReply {
    id,
    kind: kind_of(item),
    name: item.name,
    parent: item.parent,
    path: tree.path(state, item.parent, item.name),
    size: item.file()?.blob.size,
    sha256: item.file()?.sha256,
    created_by: item.created.by,
    created_at: item.created.at,
  }
}

pub fn send_file(request: http.Request, item: Item, edit out: http.Stream) {
  :file(bytes) = item.content else fail error.not_found("There's no such file.")

  media_type = "application/octet-stream"
  attachments.send(request, database.upload_folder(), bytes, media_type, item.name, edit out)
}
