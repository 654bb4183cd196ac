// The tests that try every route. Those in scenes/ each cover one subject. All of them run the real
// server, on a simulated network, disk and clock.
import json
import server/access_test { Customer }
import server/request_search
import server/scenarios
import ./scenes/calls {
  download_from, folder, list_in, log_in, member, rename, restore, restored_path, trash,
  try_add_member, try_search, upload,
}

pub fn with_server(scene: fn()) {
  scenarios.run(main, settings: ["ADMIN_NAME=boss", "ADMIN_PASSWORD=boss password"], scene)
}

// The next two tests find each route by themselves. This shows them a request that works for each.
fn set_up_customer(name: Str) -> Customer {
  (boss, added) = (log_in("boss"), member(name))
  same = json.object().put("old_password", "{name} password").put("new_password", "{name} password")
  _ = added.put("/me/password", same.finish())
  person = log_in(name)
  top = folder(person, "root", "{name} top")
  inner = folder(person, top, "{name} inner")
  file = upload(person, inner, "{name}.txt", "{name} wrote this")
  _ = (rename(person, file, "{name} notes.txt"), person.get("/files/{file}/content"))
  _ = restored_path(person, trash(person, file))
  _ = boss.delete("/trash?through={trash(person, folder(person, top, "{name} scrap"))}")
  _ = trash(person, upload(person, inner, "{name} old.txt"))
  binned = folder(person, top, "{name} old")
  packed = upload(person, binned, "{name} packed.txt")
  wanted = upload(person, binned, "{name} wanted.txt")
  deletion = trash(person, binned)
  _ = (list_in(person, deletion, binned), download_from(person, deletion, packed))
  _ = (try_search(person, "wanted"), restore(person, deletion, wanted))
  _ = restore(person, trash(person, wanted), query: "parent={inner}&name={name}-chosen.txt")

  leaver_id = try_add_member(boss, "ex-{name}").text_at("id")
  leaver = log_in("ex-{name}")
  _ = boss.delete("/members/{leaver_id}")
  Customer {
    people: [person],
    staff: [boss],
    staff_only: ["/members/*", "DELETE /trash/*"],
    refused: [(leaver, "/* except /login /healthz")],
  }
}

test "each route turns away strangers, and members who were removed" with scenarios {
  set_time_limit(5m)
  access_test.run(with_server, set_up_customer, [:shared("/*")])
}

test "no sequence of requests breaks a rule" (seed: request_search.Seed) with scenarios {
  set_time_limit(5m)
  request_search.run(with_server, seed, set_up_customer)
}
