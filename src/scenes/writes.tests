// A request that works for each write, so that a scene can try a rule on all of them.
import url
import server/scenarios { TestClient }
import ../main { with_server }
import ./calls { folder, log_in, trash, upload }

// A request that works, and that has every parameter that its route takes.
pub data Write { method: Text, path: Text, query: List<url.Param> = [], body: Text? = none }

pub fn Write.target(self) -> Text {
  if @query.is_empty() { @path } else { "{@path}?{url.build_query(@query)}" }
}

// Returns none for a route that isn't a write to files, folders or the trash.
fn working_write(client: TestClient, method: Str, pattern: Str) -> Write? {
  route = "{method} {pattern}"
  is_for_accounts = pattern is "/login" | "/logout" | "/me/password" | "/members" | "/members/:id"
  if method is "GET" | "HEAD" or is_for_accounts { return none }

  place = folder(client, "root", route.replace("/", "_"))
  binned = folder(client, place, "Old")
  (item, deletion) = (upload(client, binned, "old.txt"), trash(client, binned))
  id = if pattern.starts_with("/trash") { deletion } else { place }
  bare = Write { method, path: pattern.replace(":id", id).replace(":item", item) }
  match route {
    "DELETE /items/:id" | "DELETE /trash/:id" => bare
    "DELETE /trash" => Write { ..bare, query: url.parse_query("through={deletion}") }
    "POST /trash/:id/restore" | "POST /trash/:id/items/:item/restore" => {
      choice = "parent={place}&name=New"
      tag = client.get("{bare.path.replace("restore", "preview")}?{choice}").text_at("tag")
      Write { ..bare, query: url.parse_query("{choice}&tag={tag}") }
    }
    "PATCH /items/:id" | "POST /folders/:id/folders" => Write { ..bare, body: `{"name":"New"}` }
    "POST /folders/:id/files" => Write { ..bare, query: url.parse_query("name=a"), body: "text" }
    else => panic("add a request that works for {route}")
  }
}

// Runs `check` on each write that the server has, including any that's added later.
pub fn for_each_write(check: fn(TestClient, Write)) {
  with_server(() => {
    boss = log_in("boss")
    var checked = 0
    for (method, pattern) in scenarios.served_routes() {
      check(boss, working_write(boss, method, pattern) else continue)
      checked += 1
    }

    expect checked >= 8
  })
}
