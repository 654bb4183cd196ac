// These tests run the real server on a simulated network, disk and clock.
import json
import random
import server/access_test { Customer }
import server/request_search
import server/scenarios {
  Reply, TestClient, count_files_containing, kill, start, stored_rows, wait,
}
import ./model { Model, Node }
import ./scenes/calls {
  column, download_from, expect_refusal, folder, list_in, listed_ids, log_in, member, names_in,
  path_of, paths_in_trash, preview, refusal_of, rename, restore, restored_path, tag_query, trash,
  try_add_member, try_folder, try_restore, try_search, try_upload, upload,
}
import ./scenes/fixtures { Clients, trashed_clients, work_with_two_deletions }

pub fn with_server(scene: fn()) {
  scenarios.run(main, settings: ["ADMIN_NAME=boss", "ADMIN_PASSWORD=boss password"], scene)
}

// ## The routes against the model
// restore.tests runs far more histories, but without the routes or the store.

// Returns the restore's placement, or else its refusal's code.
fn restore_in_both(
  client: TestClient,
  edit model: Model,
  position: Int,
  part: Text?,
  parent: Text? = none,
  name: Text? = none,
) -> Text {
  deletion = model.trash[position].0
  var query = ""
  if parent is some(id) { query.add("&parent={id}") }
  if name is some(typed) { query.add("&name={typed.percent_encode()}") }

  if model.refusal(position, part, parent, name) is some(refusal) {
    expect_refusal(refusal_of(client, deletion, part, query), refusal.status, refusal.name)
    return refusal.name
  }

  if part is some(item) { model.split_off(position, item) }

  previewed = preview(client, deletion, part, query)
  expect previewed.json_at("contents") == json.encode(model.counts(position))

  reply = try_restore(client, deletion, part, "{tag_query(previewed)}{query}")
  ids = listed_ids(client, "root")
  landing = model.restore(position, parent, name, path => ids.get(path) else path)
  expect reply.body == json.encode(landing) and reply.body == previewed.json_at("outcome")
  landing.placement
}

// The parent may be any item that there has ever been.
fn choose_in_both(client: TestClient, edit model: Model, edit rng: random.Rng) -> Text {
  (position, item) = model.pick_part(rng.below(10_000))
  part: Text? = if rng.below(2) == 0 { item } else { none }
  parents: List<Text?> = [none, "root", rng.choice(model.nodes)?.id]
  names: List<Text?> = [none, "É.TXT", "b", "new"]
  restore_in_both(client, edit model, position, part, parents[rng.below(3)], names[rng.below(4)])
}

// Makes one request that adds, moves or trashes an item.
fn edit_in_both(client: TestClient, edit model: Model, edit rng: random.Rng) {
  live = model.live()
  folders: List<Text> = live.filter(node => node.is_folder).map(node => node.id) + ["root"]
  parent = folders[rng.below(folders.size)]
  name = ["é.txt", "E\u{301}.txt", "b"][rng.below(3)]
  kind = rng.below(10)
  if kind < 6 or live.is_empty() {
    (is_folder, size) = if kind < 4 { (true, 0) } else { (false, rng.below(9)) }
    reply = if is_folder {
      try_folder(client, parent, name)
    } else {
      try_upload(client, parent, name, "x".repeat(size))
    }

    id = if reply.status() == 201 { reply.text_at("id") } else { "" }
    expect reply.status()
      == if model.add(Node { id, parent, name, is_folder, size }) { 201 } else { 409 }
    return
  }

  item = live[rng.below(live.size)].id
  if kind == 6 {
    place = json.object().put("parent", parent).put("name", name).finish()
    expect client.patch("/items/{item}", place).status()
      == if model.move(item, parent, name) { 200 } else { 409 }
  } else {
    expect model.delete(item, trash(client, item))
  }
}

test "the routes agree with the model, through sweeps and crashes" with scenarios {
  set_time_limit(120s)
  with_server(() => {
    (boss, ann) = (log_in("boss"), member("ann"))
    var model = Model {}, placements = Set<Text>(), rng = random.new(each(1, 2, 3))
    choices = each(100, 106, 120)  // without parts, with them, and with chosen folders and names
    for _ in 0..150 {
      position = rng.below(max(model.trash.size, 1))
      match rng.below(if model.trash.is_empty() { 80 } else { choices }) {
        0..=76 => edit_in_both(ann, edit model, edit rng)
        77 | 78 => wait(1m)
        79 => {
          kill()
          start([])
        }
        80..=96 => placements.add(restore_in_both(ann, edit model, position, none))
        97 | 98 => expect boss.delete("/trash/{model.trash.remove(position).0}").status() == 204
        99 => {
          expect boss.delete("/trash?through={model.trash[position].0}").status() == 204
          model.trash.remove_range(0, position + 1)
        }
        100..=105 => {
          (holder, item) = model.pick_part(rng.below(10_000))
          placements.add(restore_in_both(ann, edit model, holder, item))
        }
        else => placements.add(choose_in_both(ann, edit model, edit rng))
      }

      expect listed_ids(ann, "root") == Map.of(model.live(), node => (model.path(node.id), node.id))
      expect column(ann.get("/trash?limit=200"), "deletions", "id")
        == model.trash.map(((id, _)) => id).reversed()
    }

    expect placements.has("original_parent") and placements.has("rebuilt_parent")
    expect placements.has("chosen_folder") == (choices == 120)
  })
}

// ## Faults and strangers

// Sends a request with faults, and then again with the same key, as a client does if it's unsure.
fn send_through_faults(
  client: TestClient,
  status: Int,
  send: concurrent fn(TestClient) -> Reply,
) -> Reply {
  keyed = client.with_header("idempotency-key", "key")
  first = simulate(() => send(keyed))
  second = send(keyed)
  expect second.status() == status
  if first.end == second.end { expect first.body == second.body }

  second
}

test "whatever fails, an upload is kept whole, and once" with scenarios {
  with_server(() => {
    ann = member("ann")
    id = send_through_faults(ann, 201, client => try_upload(client, "root", "a", "text"))
      .text_at("id")
    expect names_in(ann, "root") == ["a"] and ann.get("/files/{id}/content").body == "text"
  })
}

test "whatever fails, a restore happens whole, and once" with scenarios {
  with_server(() => {
    ann = member("ann")
    work = work_with_two_deletions(ann)
    _ = (trash(ann, work.top), upload(ann, "root", "Work"))
    outcome = send_through_faults(ann, 200, client => try_restore(client, work.a_deletion))
    expect path_of(ann, outcome.text_at("item")) == "/Work (restored)/Reports/a.txt"
    expect names_in(ann, "root") == ["Work", "Work (restored)"]
    expect paths_in_trash(ann) == ["/Work", "/Work/Reports/b.txt"]
  })
}

test "whatever fails, a part is restored whole, and once" with scenarios {
  with_server(() => {
    ann = member("ann")
    Clients { top, acme, folder_deletion, .. } = trashed_clients(ann)
    _ = send_through_faults(ann, 200, client => try_restore(client, folder_deletion, acme))
    expect path_of(ann, acme) == "/Clients/Acme" and names_in(ann, "root") == ["Clients"]
    expect names_in(ann, acme) == ["Invoice 1.pdf", "invoice 2.pdf"]
    expect column(list_in(ann, folder_deletion, top), "items", "name") == ["Bolt", "notes.txt"]
  })
}

test "whatever fails, a restore gets its chosen folder and name, once" with scenarios {
  with_server(() => {
    ann = member("ann")
    Clients { acme, folder_deletion, .. } = trashed_clients(ann)
    desk = folder(ann, "root", "Desk")
    _ = send_through_faults(
      ann,
      200,
      client => try_restore(client, folder_deletion, acme, "parent={desk}&name=A"),
    )
    expect path_of(ann, acme) == "/Desk/A" and names_in(ann, "root") == ["Desk"]

    keyed = ann.with_header("idempotency-key", "key")
    expect_refusal(
      try_restore(keyed, folder_deletion, acme, "parent={desk}&name=B"),
      409,
      "key_reused",
    )
  })
}

test "whatever fails, the sweep ends, and spares other deletions" with scenarios {
  with_server(() => {
    boss = log_in("boss")
    work = work_with_two_deletions(boss)
    _ = upload(boss, work.top, "secret.txt", "the secret figures")
    tuesday = trash(boss, work.top)
    _ = send_through_faults(boss, 204, client => {
      reply = client.delete("/trash/{tuesday}")
      wait(5s)
      reply
    })

    wait(1h)
    expect stored_rows("items").size == 4  // the two deletions, and their two erased folders
    expect count_files_containing("the secret figures") == 0
    expect restored_path(boss, work.a_deletion) == "/Work/Reports/a.txt"
  })
}

// The next two tests find each route by themselves. This shows them a request that works for each.
fn set_up_customer(name: Str) -> Customer {
  (boss, added) = (log_in("boss"), member(name))
  same = json.object().put("old_password", "{name} password").put("new_password", "{name} password")
  _ = added.put("/me/password", same.finish())
  person = log_in(name)
  top = folder(person, "root", "{name} top")
  inner = folder(person, top, "{name} inner")
  file = upload(person, inner, "{name}.txt", "{name} wrote this")
  _ = (rename(person, file, "{name} notes.txt"), person.get("/files/{file}/content"))
  _ = restored_path(person, trash(person, file))
  _ = boss.delete("/trash?through={trash(person, folder(person, top, "{name} scrap"))}")
  _ = trash(person, upload(person, inner, "{name} old.txt"))
  binned = folder(person, top, "{name} old")
  packed = upload(person, binned, "{name} packed.txt")
  wanted = upload(person, binned, "{name} wanted.txt")
  deletion = trash(person, binned)
  _ = (list_in(person, deletion, binned), download_from(person, deletion, packed))
  _ = (try_search(person, "wanted"), restore(person, deletion, wanted))
  _ = restore(person, trash(person, wanted), query: "parent={inner}&name={name}-chosen.txt")

  leaver_id = try_add_member(boss, "ex-{name}").text_at("id")
  leaver = log_in("ex-{name}")
  _ = boss.delete("/members/{leaver_id}")
  Customer {
    people: [person],
    staff: [boss],
    staff_only: ["/members/*", "DELETE /trash/*"],
    refused: [(leaver, "/* except /login /healthz")],
  }
}

test "each route turns away strangers, and members who were removed" with scenarios {
  set_time_limit(5m)
  access_test.run(with_server, set_up_customer, [:shared("/*")])
}

test "no sequence of requests breaks a rule" (seed: request_search.Seed) with scenarios {
  set_time_limit(5m)
  request_search.run(with_server, seed, set_up_customer)
}
