// The parts of replies that several routes share.
import error
import json { Json }
import server/attachments
import server/http
import ./state { Item, State, database }
import ./tree

pub type Kind = file | folder

pub fn kind_of(item: Item) -> Kind {
  if item.is_folder() { :folder } else { :file }
}

// Only a file has a `size` and a `sha256`.
pub data ItemReply is Json {
  id: Text,
  kind: Kind,
  name: Text,
  parent: Text,
  path: Text,
  size: Int?,
  sha256: Text?,
  created_by: Text,
  created_at: Moment,
}

pub fn item_reply(state: State, id: Str, item: Item) -> ItemReply {
  ItemReply {
    id,
    kind: kind_of(item),
    name: item.name,
    parent: item.parent,
    path: tree.path(state, item.parent, item.name),
    size: item.file()?.blob.size,
    sha256: item.file()?.sha256,
    created_by: item.created.by,
    created_at: item.created.at,
  }
}

pub fn send_file(request: http.Request, item: Item, edit out: http.Stream) {
  :file(bytes) = item.content else fail error.not_found("There's no such file.")

  media_type = "application/octet-stream"
  attachments.send(request, database.upload_folder(), bytes, media_type, item.name, edit out)
}
