// The requests that the scenes make. One whose name begins with `try_` returns any reply, and its
// namesake expects that to be a success.
import json
import server/scenarios { Reply, TestClient, anonymous, as_user, stored_rows }

// ## Replies

// One field of each entry in a reply's list.
pub fn column(reply: Reply, list: Str, field: Str) -> List<Text> {
  List.filled_by(reply.int_at("{list}.size"), i => reply.text_at("{list}.{i}.{field}"))
}

pub fn expect_refusal(reply: Reply, status: Int, code: Str) {
  expect reply.status() == status and reply.contains(code)
}

pub fn expect_bad_field(reply: Reply, field: Str) {
  expect reply.status() == 400 and reply.text_at("field") == field
}

pub fn expect_outcome(outcome: Reply, path: Str, placement: Str) {
  expect outcome.text_at("path") == path and outcome.text_at("placement") == placement
}

// ## Members

pub fn try_log_in(name: Str, password: Str) -> Reply {
  anonymous().post("/login", json.object().put("name", name).put("password", password).finish())
}

pub fn log_in(name: Str) -> TestClient {
  as_user(name).with_login(try_log_in(name, "{name} password"))
}

pub fn try_add_member(client: TestClient, name: Str, is_admin: Bool = false) -> Reply {
  body = json.object().put("name", name).put("password", "{name} password")
  client.post("/members", body.put("is_admin", is_admin).finish())
}

pub fn member(name: Str) -> TestClient {
  expect try_add_member(log_in("boss"), name).status() == 201
  log_in(name)
}

// ## Files and folders

pub fn try_folder(client: TestClient, parent: Str, name: Str) -> Reply {
  client.post("/folders/{parent}/folders", json.object().put("name", name).finish())
}

pub fn folder(client: TestClient, parent: Str, name: Str) -> Text {
  reply = try_folder(client, parent, name)
  expect reply.status() == 201
  reply.text_at("id")
}

// Makes `count` folders called "d", each inside the last, and returns the deepest.
pub fn nest(client: TestClient, parent: Str, count: Int) -> Text {
  var deepest: Text = parent
  for _ in 0..count { deepest = folder(client, deepest, "d") }

  deepest
}

pub fn try_upload(client: TestClient, parent: Str, name: Str, contents: Str) -> Reply {
  client.call_with_bytes("POST", "/folders/{parent}/files?name={name.percent_encode()}", contents)
}

pub fn upload(client: TestClient, parent: Str, name: Str, contents: Str = "text") -> Text {
  reply = try_upload(client, parent, name, contents)
  expect reply.status() == 201
  reply.text_at("id")
}

pub fn move(client: TestClient, id: Str, parent: Str) -> Reply {
  client.patch("/items/{id}", json.object().put("parent", parent).finish())
}

pub fn rename(client: TestClient, id: Str, name: Str) -> Reply {
  client.patch("/items/{id}", json.object().put("name", name).finish())
}

pub fn names_in(client: TestClient, parent: Str) -> List<Text> {
  column(client.get("/folders/{parent}/items"), "items", "name")
}

// The ids of all that can be reached by listing `parent`, by path.
pub fn listed_ids(client: TestClient, parent: Str) -> Map<Text, Text> {
  listing = client.get("/folders/{parent}/items?limit=200")
  var ids = Map<Text, Text>()
  for at, id in column(listing, "items", "id") {
    ids[listing.text_at("items.{at}.path")] = id
    if listing.text_at("items.{at}.kind") == "folder" {
      for path, inner in listed_ids(client, id) { ids[path] = inner }
    }
  }

  ids
}

pub fn path_of(client: TestClient, id: Str) -> Text { client.get("/items/{id}").text_at("path") }

pub fn parent_of(client: TestClient, outcome: Reply) -> Text {
  client.get("/items/{outcome.text_at("item")}").text_at("parent")
}

// ## The trash

// Returns the deletion's id.
pub fn trash(client: TestClient, id: Str) -> Text {
  reply = client.delete("/items/{id}")
  expect reply.status() == 200
  reply.text_at("id")
}

pub fn paths_in_trash(client: TestClient) -> List<Text> {
  column(client.get("/trash"), "deletions", "original_path")
}

pub fn list_in(client: TestClient, deletion: Str, item: Str) -> Reply {
  client.get("/trash/{deletion}/folders/{item}/items")
}

pub fn download_from(client: TestClient, deletion: Str, item: Str) -> Reply {
  client.get("/trash/{deletion}/files/{item}/content")
}

pub fn try_search(client: TestClient, text: Str, query: Str = "") -> Reply {
  client.get("/trash/search?name={text.percent_encode()}{query}")
}

// The original paths of the matches, which have to fit on one page.
pub fn found(client: TestClient, text: Str) -> List<Text> {
  reply = try_search(client, text)
  expect reply.json_at("next") == "null"
  column(reply, "items", "original_path")
}

// ## Restoring
// In each of these, `part` is an item that the deletion holds, or else `whole`.

pub const whole: Text? = none

fn restoring_url(action: Str, deletion: Str, part: Text?, query: Str) -> Text {
  target = if part is some(item) { "{deletion}/items/{item}" } else { "{deletion}" }
  if query.is_empty() { "/trash/{target}/{action}" } else { "/trash/{target}/{action}?{query}" }
}

pub fn preview(client: TestClient, deletion: Str, part: Text? = whole, query: Str = "") -> Reply {
  client.get(restoring_url("preview", deletion, part, query))
}

// The query that holds a restore to that preview.
pub fn tag_query(previewed: Reply) -> Text { "tag={previewed.text_at("tag")}" }

pub fn try_restore(
  client: TestClient,
  deletion: Str,
  part: Text? = whole,
  query: Str = "",
) -> Reply {
  client.post(restoring_url("restore", deletion, part, query), "")
}

// Returns the outcome, which has to be the one that was previewed, whether or not its tag is sent.
pub fn restore(
  client: TestClient,
  deletion: Str,
  part: Text? = whole,
  query: Str = "",
  sends_tag: Bool = true,
) -> Reply {
  previewed = preview(client, deletion, part, query)
  tagged = "{query}&{tag_query(previewed)}".trim_prefix("&")
  reply = try_restore(client, deletion, part, if sends_tag { tagged } else { query })
  expect reply.status() == 200 and reply.body == previewed.json_at("outcome")
  expect path_of(client, part else reply.text_at("item")) == reply.text_at("path")
  reply
}

// Where the plainest restore, with no parameter at all, puts the deletion.
pub fn restored_path(client: TestClient, deletion: Str) -> Text {
  restore(client, deletion, sends_tag: false).text_at("path")
}

// Returns the restore's refusal, which has to be its preview's too, and to change nothing.
pub fn refusal_of(
  client: TestClient,
  deletion: Str,
  part: Text? = whole,
  query: Str = "",
) -> Reply {
  (before, previewed) = (stored_rows(), preview(client, deletion, part, query))
  reply = try_restore(client, deletion, part, query)
  expect reply.status() == previewed.status() and reply.body == previewed.body
  expect stored_rows() == before
  reply
}
