// Writes with a parameter or a body that their route doesn't take.
import json
import url
import server/scenarios { BodyType, Reply, TestClient, anonymous, kill, start, stored_rows }
import ../main { with_server }
import ./calls {
  column, expect_bad_field, expect_refusal, folder, log_in, member, names_in, paths_in_trash,
  preview, trash, upload,
}
import ./writes { for_each_write }

// Sends the body a byte at a time, with no content-length.
fn call_in_chunks(client: TestClient, method: Str, path: Str, body: Str) -> Reply {
  var request = "{method} {path} HTTP/1.1\r\nhost: 127.0.0.1\r\ntransfer-encoding: chunked\r\n"
  for (name, value) in client.headers { request.add("{name}: {value}\r\n") }
  request.add("connection: close\r\n\r\n")
  for byte in body.bytes { request.add("1\r\n{Char(byte)}\r\n") }
  request.add("0\r\n\r\n")

  var received = List<u8>()
  scenarios.exchange(scenarios.port, request, 5000, 0, edit received)
}

// Trashes a.txt, b.txt and c.txt in that order, and returns the first deletion's id.
fn trash_three(client: TestClient) -> Text {
  ["a.txt", "b.txt", "c.txt"].map(name => trash(client, upload(client, "root", name)))[0]
}

fn has_all_three(client: TestClient) -> Bool {
  paths_in_trash(client) == ["/c.txt", "/b.txt", "/a.txt"]
}

test "nothing is erased by a request with a parameter that its route doesn't take" with scenarios {
  with_server(() => {
    boss = log_in("boss")
    a = trash_three(boss)
    expect_bad_field(boss.delete("/trash?thru={a}"), "thru")
    expect_bad_field(boss.delete("/trash?Through={a}"), "Through")
    expect_bad_field(boss.delete("/trash?id={a}"), "id")
    expect_bad_field(boss.delete("/trash?{a}"), a)
    expect_bad_field(boss.delete("/trash?through={a}&dry_run=1"), "dry_run")
    expect_bad_field(boss.delete("/trash/{a}?dry_run=1"), "dry_run")
    expect has_all_three(boss)

    kill()
    start([])
    expect has_all_three(boss)
  })
}

test "the trash isn't emptied by a request with a body" with scenarios {
  with_server(() => {
    boss = log_in("boss")
    a = trash_three(boss)
    body = json.object().put("through", a).finish()
    expect boss.call("DELETE", "/trash", body).status() == 400
    expect call_in_chunks(boss, "DELETE", "/trash", body).status() == 400
    expect boss.call("DELETE", "/trash", "through={a}", :form).status() == 400
    expect has_all_three(boss)
  })
}

test "the empty object that stands for no body may be padded to 64 KiB, and no more"
    with scenarios {
  with_server(() => {
    boss = log_in("boss")
    _ = (upload(boss, "root", "a.txt"), trash(boss, upload(boss, "root", "b.txt")))
    expect boss.call("DELETE", "/trash", `{}`.pad_end(65_537)).status() == 413
    expect paths_in_trash(boss) == ["/b.txt"]
    expect boss.call("DELETE", "/trash", `{}`.pad_end(65_536)).status() == 204
    expect paths_in_trash(boss) == [] and names_in(boss, "root") == ["a.txt"]
  })
}

test "someone who may not erase is told that, and not of their slip" with scenarios {
  with_server(() => {
    (boss, ann) = (log_in("boss"), member("ann"))
    a = trash_three(boss)
    for (client, status) in [(anonymous(), 401), (ann, 403)] {
      expect client.delete("/trash?thru={a}").status() == status
      expect client.call("DELETE", "/trash/{a}", "dry_run=1", :form).status() == status
    }

    expect boss.delete("/trash?through={a}").status() == 204
    expect paths_in_trash(boss) == ["/c.txt", "/b.txt"]
    expect boss.delete("/trash").status() == 204
    expect paths_in_trash(boss) == []
  })
}

test "a restore is refused if its tag is misspelled, or is in the body" with scenarios {
  with_server(() => {
    ann = member("ann")
    a = trash_three(ann)
    (path, tag) = ("/trash/{a}/restore", preview(ann, a).text_at("tag"))
    _ = upload(ann, "root", "a.txt")
    expect_bad_field(ann.post("{path}?tga={tag}", ""), "tga")
    expect ann.post(path, json.object().put("tag", tag).finish()).status() == 400
    expect ann.post(path, `{"parent":"root"}`).status() == 400
    expect_refusal(ann.post("{path}?tag={tag}", ""), 409, "stale_preview")
    expect has_all_three(ann)

    outcome = ann.post(path, `{}`)
    expect outcome.status() == 200 and outcome.text_at("path") == "/a (restored).txt"
  })
}

test "no item is changed by a request with a parameter that its route doesn't take" with scenarios {
  with_server(() => {
    ann = member("ann")
    _ = trash_three(ann)
    (f, g) = (upload(ann, "root", "z.txt"), folder(ann, "root", "G"))
    expect_bad_field(ann.delete("/items/{f}?permanent=true"), "permanent")
    expect_bad_field(ann.patch("/items/{f}?parent={g}", `{}`), "parent")
    expect_bad_field(ann.post("/folders/root/files?name=w.txt&replace=1", "text"), "replace")
    expect_bad_field(ann.post("/folders/root/folders?parent={g}", `{"name":"H"}`), "parent")

    // The slip is what's named, and not the field that's missing because of it.
    expect_bad_field(ann.post("/folders/root/files?nmae=w.txt", "text"), "nmae")
    expect_bad_field(ann.post("/folders/root/folders?title=H", `{}`), "title")
    expect names_in(ann, "root") == ["G", "z.txt"] and has_all_three(ann)
  })
}

test "reads and the routes for accounts ignore what they don't take" with scenarios {
  with_server(() => {
    ann = member("ann")
    _ = trash_three(ann)
    expect column(ann.get("/trash?limt=1"), "deletions", "name") == ["c.txt", "b.txt", "a.txt"]
    expect ann.post("/logout?everywhere=1", "goodbye", :text).status() == 204
  })
}

test "each write refuses any parameter that it doesn't take" (drawn: Text) with scenarios {
  set_time_limit(120s)
  for_each_write((boss, write) => {
    (taken, body) = (write.query.map(param => param.name), write.body else "")
    near_misses = taken.flat_map(name => [name.upper_ascii(), "{name} ", "{name}[]", name[1..]])
    before = stored_rows()
    for name in near_misses + ["id", "name", "parent", "tag", "through", "x{drawn}"] {
      if taken.has(name) { continue }

      (stray, rest) = (name.percent_encode(), url.build_query(write.query))
      for query in [stray, "{stray}=1&{rest}", "{rest}&{stray}="] {
        expect_bad_field(boss.call(write.method, "{write.path}?{query}", body), name)
      }
    }

    expect stored_rows() == before
    expect boss.call(write.method, write.target(), body).status() is 200 | 201 | 204
  })
}

test "each write refuses any body that it doesn't take" (drawn: List<u8>) with scenarios {
  set_time_limit(120s)
  for_each_write((boss, write) => {
    if write.path.ends_with("/files") { return }  // An upload takes any body.

    (method, target, before) = (write.method, write.target(), stored_rows())
    for body in [`{"dry_run":true}`, `{"":null}`, "dry_run=1", "[]", "null", " ", `{}{}`] {
      for body_type in [BodyType.json, :form, :text] {
        expect boss.call(method, target, body, body_type).status() == 400
      }

      expect call_in_chunks(boss, method, target, body).status() == 400
    }

    expect boss.call_with_bytes(method, target, concat([drawn, "!"])).status() == 400
    expect stored_rows() == before
    expect boss.call(method, target, write.body else "").status() is 200 | 201 | 204
  })
}

test "each write that takes no body lets an empty one by, or an empty object" with scenarios {
  (body, in_chunks) = (each("", `{}`, "\{ }\n"), each(false, true))
  for_each_write((boss, write) => {
    if write.body is not none { return }

    reply = if in_chunks {
      call_in_chunks(boss, write.method, write.target(), body)
    } else {
      boss.call(write.method, write.target(), body, :form)
    }

    expect reply.status() is 200 | 204
  })
}
