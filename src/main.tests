// These tests run the real server on a simulated network, disk and clock.
import json
import random
import runtime
import tasks
import url
import server/access_test { Customer }
import server/request_search
import server/scenarios {
  BodyType, Reply, TestClient, anonymous, count_files_containing, kill, start, stored_rows, wait,
}
import ./model { Model, Node }
import ./scenes/calls {
  column, download_from, expect_bad_field, expect_refusal, folder, list_in, listed_ids, log_in,
  member, names_in, path_of, paths_in_trash, preview, refusal_of, rename, restore, restored_path,
  tag_query, trash, try_add_member, try_folder, try_restore, try_search, try_upload, upload,
}
import ./scenes/fixtures { Clients, trashed_clients, work_with_two_deletions }

pub fn with_server(scene: fn()) {
  scenarios.run(main, settings: ["ADMIN_NAME=boss", "ADMIN_PASSWORD=boss password"], scene)
}

// ## Slips in a request

// Trashes a.txt, b.txt and c.txt in that order, and returns the first deletion's id.
fn trash_three(client: TestClient) -> Text {
  ["a.txt", "b.txt", "c.txt"].map(name => trash(client, upload(client, "root", name)))[0]
}

fn has_all_three(client: TestClient) -> Bool {
  paths_in_trash(client) == ["/c.txt", "/b.txt", "/a.txt"]
}

// Sends the body a byte at a time, with no content-length.
fn call_in_chunks(client: TestClient, method: Str, path: Str, body: Str) -> Reply {
  var request = "{method} {path} HTTP/1.1\r\nhost: 127.0.0.1\r\ntransfer-encoding: chunked\r\n"
  for (name, value) in client.headers { request.add("{name}: {value}\r\n") }
  request.add("connection: close\r\n\r\n")
  for byte in body.bytes { request.add("1\r\n{Char(byte)}\r\n") }
  request.add("0\r\n\r\n")

  var received = List<u8>()
  scenarios.exchange(scenarios.port, request, 5000, 0, edit received)
}

test "nothing is erased by a request with a parameter that its route doesn't take" with scenarios {
  with_server(() => {
    boss = log_in("boss")
    a = trash_three(boss)
    expect_bad_field(boss.delete("/trash?thru={a}"), "thru")
    expect_bad_field(boss.delete("/trash?Through={a}"), "Through")
    expect_bad_field(boss.delete("/trash?id={a}"), "id")
    expect_bad_field(boss.delete("/trash?{a}"), a)
    expect_bad_field(boss.delete("/trash?through={a}&dry_run=1"), "dry_run")
    expect_bad_field(boss.delete("/trash/{a}?dry_run=1"), "dry_run")
    expect has_all_three(boss)

    kill()
    start([])
    expect has_all_three(boss)
  })
}

test "the trash isn't emptied by a request with a body" with scenarios {
  with_server(() => {
    boss = log_in("boss")
    a = trash_three(boss)
    body = json.object().put("through", a).finish()
    expect boss.call("DELETE", "/trash", body).status() == 400
    expect call_in_chunks(boss, "DELETE", "/trash", body).status() == 400
    expect boss.call("DELETE", "/trash", "through={a}", :form).status() == 400
    expect has_all_three(boss)
  })
}

test "someone who may not erase is told that, and not of their slip" with scenarios {
  with_server(() => {
    (boss, ann) = (log_in("boss"), member("ann"))
    a = trash_three(boss)
    for (client, status) in [(anonymous(), 401), (ann, 403)] {
      expect client.delete("/trash?thru={a}").status() == status
      expect client.call("DELETE", "/trash/{a}", "dry_run=1", :form).status() == status
    }

    expect boss.delete("/trash?through={a}").status() == 204
    expect paths_in_trash(boss) == ["/c.txt", "/b.txt"]
    expect boss.delete("/trash").status() == 204
    expect paths_in_trash(boss) == []
  })
}

test "a restore is refused if its tag is misspelled, or is in the body" with scenarios {
  with_server(() => {
    ann = member("ann")
    a = trash_three(ann)
    (path, tag) = ("/trash/{a}/restore", preview(ann, a).text_at("tag"))
    _ = upload(ann, "root", "a.txt")
    expect_bad_field(ann.post("{path}?tga={tag}", ""), "tga")
    expect ann.post(path, json.object().put("tag", tag).finish()).status() == 400
    expect ann.post(path, `{"parent":"root"}`).status() == 400
    expect_refusal(ann.post("{path}?tag={tag}", ""), 409, "stale_preview")
    expect has_all_three(ann)

    outcome = ann.post(path, `{}`)
    expect outcome.status() == 200 and outcome.text_at("path") == "/a (restored).txt"
  })
}

test "no item is changed by a request with a parameter that its route doesn't take" with scenarios {
  with_server(() => {
    ann = member("ann")
    _ = trash_three(ann)
    (f, g) = (upload(ann, "root", "z.txt"), folder(ann, "root", "G"))
    expect_bad_field(ann.delete("/items/{f}?permanent=true"), "permanent")
    expect_bad_field(ann.patch("/items/{f}?parent={g}", `{}`), "parent")
    expect_bad_field(ann.post("/folders/root/files?name=w.txt&replace=1", "text"), "replace")
    expect_bad_field(ann.post("/folders/root/folders?parent={g}", `{"name":"H"}`), "parent")

    // The slip is what's named, and not the field that's missing because of it.
    expect_bad_field(ann.post("/folders/root/files?nmae=w.txt", "text"), "nmae")
    expect_bad_field(ann.post("/folders/root/folders?title=H", `{}`), "title")
    expect names_in(ann, "root") == ["G", "z.txt"] and has_all_three(ann)
  })
}

test "reads and the routes for accounts ignore what they don't take" with scenarios {
  with_server(() => {
    ann = member("ann")
    _ = trash_three(ann)
    expect column(ann.get("/trash?limt=1"), "deletions", "name") == ["c.txt", "b.txt", "a.txt"]
    expect ann.post("/logout?everywhere=1", "goodbye", :text).status() == 204
  })
}

// A request that works, and that has every parameter that its route takes.
data Write { method: Text, path: Text, query: List<url.Param> = [], body: Text? = none }

// Returns none for a route that isn't a write to files, folders or the trash.
fn working_write(client: TestClient, method: Str, pattern: Str) -> Write? {
  route = "{method} {pattern}"
  is_for_accounts = pattern is "/login" | "/logout" | "/me/password" | "/members" | "/members/:id"
  if method is "GET" | "HEAD" or is_for_accounts { return none }

  place = folder(client, "root", route.replace("/", "_"))
  binned = folder(client, place, "Old")
  (item, deletion) = (upload(client, binned, "old.txt"), trash(client, binned))
  id = if pattern.starts_with("/trash") { deletion } else { place }
  bare = Write { method, path: pattern.replace(":id", id).replace(":item", item) }
  match route {
    "DELETE /items/:id" | "DELETE /trash/:id" => bare
    "DELETE /trash" => Write { ..bare, query: url.parse_query("through={deletion}") }
    "POST /trash/:id/restore" | "POST /trash/:id/items/:item/restore" => {
      choice = "parent={place}&name=New"
      tag = client.get("{bare.path.replace("restore", "preview")}?{choice}").text_at("tag")
      Write { ..bare, query: url.parse_query("{choice}&tag={tag}") }
    }
    "PATCH /items/:id" | "POST /folders/:id/folders" => Write { ..bare, body: `{"name":"New"}` }
    "POST /folders/:id/files" => Write { ..bare, query: url.parse_query("name=a"), body: "text" }
    else => panic("add a request that works for {route}")
  }
}

// Runs `check` on each write that the server has, including any that's added later.
fn for_each_write(check: fn(TestClient, Write)) {
  with_server(() => {
    boss = log_in("boss")
    var checked = 0
    for (method, pattern) in scenarios.served_routes() {
      check(boss, working_write(boss, method, pattern) else continue)
      checked += 1
    }

    expect checked >= 8
  })
}

fn Write.target(self) -> Text {
  if @query.is_empty() { @path } else { "{@path}?{url.build_query(@query)}" }
}

test "each write refuses any parameter that it doesn't take" (drawn: Text) with scenarios {
  set_time_limit(120s)
  for_each_write((boss, write) => {
    (taken, body) = (write.query.map(param => param.name), write.body else "")
    near_misses = taken.flat_map(name => [name.upper_ascii(), "{name} ", "{name}[]", name[1..]])
    before = stored_rows()
    for name in near_misses + ["id", "name", "parent", "tag", "through", "x{drawn}"] {
      if taken.has(name) { continue }

      (stray, rest) = (name.percent_encode(), url.build_query(write.query))
      for query in [stray, "{stray}=1&{rest}", "{rest}&{stray}="] {
        expect_bad_field(boss.call(write.method, "{write.path}?{query}", body), name)
      }
    }

    expect stored_rows() == before
    expect boss.call(write.method, write.target(), body).status() is 200 | 201 | 204
  })
}

test "each write refuses any body that it doesn't take" (drawn: List<u8>) with scenarios {
  set_time_limit(120s)
  for_each_write((boss, write) => {
    if write.path.ends_with("/files") { return }  // An upload takes any body.

    (method, target, before) = (write.method, write.target(), stored_rows())
    for body in [`{"dry_run":true}`, `{"":null}`, "dry_run=1", "[]", "null", " ", `{}{}`] {
      for body_type in [BodyType.json, :form, :text] {
        expect boss.call(method, target, body, body_type).status() == 400
      }

      expect call_in_chunks(boss, method, target, body).status() == 400
    }

    expect boss.call_with_bytes(method, target, concat([drawn, "!"])).status() == 400
    expect stored_rows() == before
    expect boss.call(method, target, write.body else "").status() is 200 | 201 | 204
  })
}

test "each write that takes no body lets an empty one by, or an empty object" with scenarios {
  (body, in_chunks) = (each("", `{}`, "\{ }\n"), each(false, true))
  for_each_write((boss, write) => {
    if write.body is not none { return }

    reply = if in_chunks {
      call_in_chunks(boss, write.method, write.target(), body)
    } else {
      boss.call(write.method, write.target(), body, :form)
    }

    expect reply.status() is 200 | 204
  })
}

// ## When memory is short
// A simulated shortage is at 79% of the limit, which is past every line in room.stet.

fn short_of_memory(scene: fn()) {
  runtime.simulate_memory_shortage(true)
  scene()
  runtime.simulate_memory_shortage(false)
}

test "while memory is short, each write is refused unless it erases" with scenarios {
  for_each_write((boss, write) => {
    is_erasing = write.method == "DELETE" and write.path.starts_with("/trash")
    client = if is_erasing { boss } else { member("m{stored_rows("items").size}") }
    (method, target, body) = (write.method, write.target(), write.body else "")
    short_of_memory(() => {
      before = stored_rows()
      reply = client.call(method, target, body)
      if is_erasing {
        expect reply.status() == 204
      } else {
        expect reply.status() == 507 and reply.text_at("error") == "memory"
        expect stored_rows() == before
      }
    })

    if not is_erasing {
      expect client.call(method, target, body).status() is 200 | 201
    }
  })
}

test "while memory is short, a repeated write still gets its first reply" with scenarios {
  for_each_write((boss, write) => {
    keyed = boss.with_header("idempotency-key", "{write.method}{write.path}")
    first = keyed.call(write.method, write.target(), write.body else "")
    short_of_memory(() => {
      second = keyed.call(write.method, write.target(), write.body else "")
      expect second.status() == first.status() and second.body == first.body
    })
  })
}

test "while memory is short, administrators can trash ten things, and more as those leave the trash"
    with scenarios {
  with_server(() => {
    expect try_add_member(log_in("boss"), "deputy", is_admin: true).status() == 201
    admins = [log_in("boss"), log_in("deputy")]
    older = trash(admins[0], folder(admins[0], "root", "older"))
    ids = List.filled_by(12, number => folder(admins[0], "root", "{number}"))
    short_of_memory(() => {
      replies = tasks.map_index(12, i => admins[i % 2].delete("/items/{ids[i]}"))
      deletions = replies.filter(reply => reply.status() == 200).map(reply => reply.text_at("id"))
      expect deletions.size == 10 and replies.count(reply => reply.status() == 507) == 2

      live = column(admins[0].get("/folders/root/items"), "items", "id")
      expect admins[0].delete("/trash/{older}").status() == 204
      expect_refusal(admins[0].delete("/items/{live[0]}"), 507, "memory")

      oldest = deletions.sorted()[0]
      expect admins[0].delete(each("/trash/{oldest}", "/trash?through={oldest}")).status() == 204
      _ = trash(admins[0], live[0])
      expect_refusal(admins[0].delete("/items/{live[1]}"), 507, "memory")
    })
  })
}

test "while memory is short, an administrator can sign in and remove a member" with scenarios {
  with_server(() => {
    ann = member("ann")
    short_of_memory(() => {
      boss = log_in("boss")
      expect boss.delete("/members/{boss.get("/members").text_at("members.1.id")}").status() == 204
      expect ann.get("/trash").status() == 401
    })
  })
}

// ## The routes against the model
// restore.tests runs far more histories, but without the routes or the store.

// Returns the restore's placement, or else its refusal's code.
fn restore_in_both(
  client: TestClient,
  edit model: Model,
  position: Int,
  part: Text?,
  parent: Text? = none,
  name: Text? = none,
) -> Text {
  deletion = model.trash[position].0
  var query = ""
  if parent is some(id) { query.add("&parent={id}") }
  if name is some(typed) { query.add("&name={typed.percent_encode()}") }

  if model.refusal(position, part, parent, name) is some(refusal) {
    expect_refusal(refusal_of(client, deletion, part, query), refusal.status, refusal.name)
    return refusal.name
  }

  if part is some(item) { model.split_off(position, item) }

  previewed = preview(client, deletion, part, query)
  expect previewed.json_at("contents") == json.encode(model.counts(position))

  reply = try_restore(client, deletion, part, "{tag_query(previewed)}{query}")
  ids = listed_ids(client, "root")
  landing = model.restore(position, parent, name, path => ids.get(path) else path)
  expect reply.body == json.encode(landing) and reply.body == previewed.json_at("outcome")
  landing.placement
}

// The parent may be any item that there has ever been.
fn choose_in_both(client: TestClient, edit model: Model, edit rng: random.Rng) -> Text {
  (position, item) = model.pick_part(rng.below(10_000))
  part: Text? = if rng.below(2) == 0 { item } else { none }
  parents: List<Text?> = [none, "root", rng.choice(model.nodes)?.id]
  names: List<Text?> = [none, "É.TXT", "b", "new"]
  restore_in_both(client, edit model, position, part, parents[rng.below(3)], names[rng.below(4)])
}

// Makes one request that adds, moves or trashes an item.
fn edit_in_both(client: TestClient, edit model: Model, edit rng: random.Rng) {
  live = model.live()
  folders: List<Text> = live.filter(node => node.is_folder).map(node => node.id) + ["root"]
  parent = folders[rng.below(folders.size)]
  name = ["é.txt", "E\u{301}.txt", "b"][rng.below(3)]
  kind = rng.below(10)
  if kind < 6 or live.is_empty() {
    (is_folder, size) = if kind < 4 { (true, 0) } else { (false, rng.below(9)) }
    reply = if is_folder {
      try_folder(client, parent, name)
    } else {
      try_upload(client, parent, name, "x".repeat(size))
    }

    id = if reply.status() == 201 { reply.text_at("id") } else { "" }
    expect reply.status()
      == if model.add(Node { id, parent, name, is_folder, size }) { 201 } else { 409 }
    return
  }

  item = live[rng.below(live.size)].id
  if kind == 6 {
    place = json.object().put("parent", parent).put("name", name).finish()
    expect client.patch("/items/{item}", place).status()
      == if model.move(item, parent, name) { 200 } else { 409 }
  } else {
    expect model.delete(item, trash(client, item))
  }
}

test "the routes agree with the model, through sweeps and crashes" with scenarios {
  set_time_limit(120s)
  with_server(() => {
    (boss, ann) = (log_in("boss"), member("ann"))
    var model = Model {}, placements = Set<Text>(), rng = random.new(each(1, 2, 3))
    choices = each(100, 106, 120)  // without parts, with them, and with chosen folders and names
    for _ in 0..150 {
      position = rng.below(max(model.trash.size, 1))
      match rng.below(if model.trash.is_empty() { 80 } else { choices }) {
        0..=76 => edit_in_both(ann, edit model, edit rng)
        77 | 78 => wait(1m)
        79 => {
          kill()
          start([])
        }
        80..=96 => placements.add(restore_in_both(ann, edit model, position, none))
        97 | 98 => expect boss.delete("/trash/{model.trash.remove(position).0}").status() == 204
        99 => {
          expect boss.delete("/trash?through={model.trash[position].0}").status() == 204
          model.trash.remove_range(0, position + 1)
        }
        100..=105 => {
          (holder, item) = model.pick_part(rng.below(10_000))
          placements.add(restore_in_both(ann, edit model, holder, item))
        }
        else => placements.add(choose_in_both(ann, edit model, edit rng))
      }

      expect listed_ids(ann, "root") == Map.of(model.live(), node => (model.path(node.id), node.id))
      expect column(ann.get("/trash?limit=200"), "deletions", "id")
        == model.trash.map(((id, _)) => id).reversed()
    }

    expect placements.has("original_parent") and placements.has("rebuilt_parent")
    expect placements.has("chosen_folder") == (choices == 120)
  })
}

// ## Faults and strangers

// Sends a request with faults, and then again with the same key, as a client does if it's unsure.
fn send_through_faults(
  client: TestClient,
  status: Int,
  send: concurrent fn(TestClient) -> Reply,
) -> Reply {
  keyed = client.with_header("idempotency-key", "key")
  first = simulate(() => send(keyed))
  second = send(keyed)
  expect second.status() == status
  if first.end == second.end { expect first.body == second.body }

  second
}

test "whatever fails, an upload is kept whole, and once" with scenarios {
  with_server(() => {
    ann = member("ann")
    id = send_through_faults(ann, 201, client => try_upload(client, "root", "a", "text"))
      .text_at("id")
    expect names_in(ann, "root") == ["a"] and ann.get("/files/{id}/content").body == "text"
  })
}

test "whatever fails, a restore happens whole, and once" with scenarios {
  with_server(() => {
    ann = member("ann")
    work = work_with_two_deletions(ann)
    _ = (trash(ann, work.top), upload(ann, "root", "Work"))
    outcome = send_through_faults(ann, 200, client => try_restore(client, work.a_deletion))
    expect path_of(ann, outcome.text_at("item")) == "/Work (restored)/Reports/a.txt"
    expect names_in(ann, "root") == ["Work", "Work (restored)"]
    expect paths_in_trash(ann) == ["/Work", "/Work/Reports/b.txt"]
  })
}

test "whatever fails, a part is restored whole, and once" with scenarios {
  with_server(() => {
    ann = member("ann")
    Clients { top, acme, folder_deletion, .. } = trashed_clients(ann)
    _ = send_through_faults(ann, 200, client => try_restore(client, folder_deletion, acme))
    expect path_of(ann, acme) == "/Clients/Acme" and names_in(ann, "root") == ["Clients"]
    expect names_in(ann, acme) == ["Invoice 1.pdf", "invoice 2.pdf"]
    expect column(list_in(ann, folder_deletion, top), "items", "name") == ["Bolt", "notes.txt"]
  })
}

test "whatever fails, a restore gets its chosen folder and name, once" with scenarios {
  with_server(() => {
    ann = member("ann")
    Clients { acme, folder_deletion, .. } = trashed_clients(ann)
    desk = folder(ann, "root", "Desk")
    _ = send_through_faults(
      ann,
      200,
      client => try_restore(client, folder_deletion, acme, "parent={desk}&name=A"),
    )
    expect path_of(ann, acme) == "/Desk/A" and names_in(ann, "root") == ["Desk"]

    keyed = ann.with_header("idempotency-key", "key")
    expect_refusal(
      try_restore(keyed, folder_deletion, acme, "parent={desk}&name=B"),
      409,
      "key_reused",
    )
  })
}

test "whatever fails, the sweep ends, and spares other deletions" with scenarios {
  with_server(() => {
    boss = log_in("boss")
    work = work_with_two_deletions(boss)
    _ = upload(boss, work.top, "secret.txt", "the secret figures")
    tuesday = trash(boss, work.top)
    _ = send_through_faults(boss, 204, client => {
      reply = client.delete("/trash/{tuesday}")
      wait(5s)
      reply
    })

    wait(1h)
    expect stored_rows("items").size == 4  // the two deletions, and their two erased folders
    expect count_files_containing("the secret figures") == 0
    expect restored_path(boss, work.a_deletion) == "/Work/Reports/a.txt"
  })
}

// The next two tests find each route by themselves. This shows them a request that works for each.
fn set_up_customer(name: Str) -> Customer {
  (boss, added) = (log_in("boss"), member(name))
  same = json.object().put("old_password", "{name} password").put("new_password", "{name} password")
  _ = added.put("/me/password", same.finish())
  person = log_in(name)
  top = folder(person, "root", "{name} top")
  inner = folder(person, top, "{name} inner")
  file = upload(person, inner, "{name}.txt", "{name} wrote this")
  _ = (rename(person, file, "{name} notes.txt"), person.get("/files/{file}/content"))
  _ = restored_path(person, trash(person, file))
  _ = boss.delete("/trash?through={trash(person, folder(person, top, "{name} scrap"))}")
  _ = trash(person, upload(person, inner, "{name} old.txt"))
  binned = folder(person, top, "{name} old")
  packed = upload(person, binned, "{name} packed.txt")
  wanted = upload(person, binned, "{name} wanted.txt")
  deletion = trash(person, binned)
  _ = (list_in(person, deletion, binned), download_from(person, deletion, packed))
  _ = (try_search(person, "wanted"), restore(person, deletion, wanted))
  _ = restore(person, trash(person, wanted), query: "parent={inner}&name={name}-chosen.txt")

  leaver_id = try_add_member(boss, "ex-{name}").text_at("id")
  leaver = log_in("ex-{name}")
  _ = boss.delete("/members/{leaver_id}")
  Customer {
    people: [person],
    staff: [boss],
    staff_only: ["/members/*", "DELETE /trash/*"],
    refused: [(leaver, "/* except /login /healthz")],
  }
}

test "each route turns away strangers, and members who were removed" with scenarios {
  set_time_limit(5m)
  access_test.run(with_server, set_up_customer, [:shared("/*")])
}

test "no sequence of requests breaks a rule" (seed: request_search.Seed) with scenarios {
  set_time_limit(5m)
  request_search.run(with_server, seed, set_up_customer)
}
