// These tests run the real server on a simulated network, disk and clock.
import json
import tasks
import server/scenarios { Reply, TestClient, anonymous, as_user, kill, start }

fn with_server(scene: fn()) {
  scenarios.run(main, settings: ["ADMIN_NAME=boss", "ADMIN_PASSWORD=boss password"], scene)
}

fn try_log_in(name: Str, password: Str) -> Reply {
  anonymous().post("/login", json.object().put("name", name).put("password", password).finish())
}

fn log_in(name: Str) -> TestClient {
  as_user(name).with_login(try_log_in(name, "{name} password"))
}

fn try_add_member(client: TestClient, name: Str, is_admin: Bool = false) -> Reply {
  body = json.object().put("name", name).put("password", "{name} password")
  client.post("/members", body.put("is_admin", is_admin).finish())
}

fn member(name: Str) -> TestClient {
  expect try_add_member(log_in("boss"), name).status() == 201
  log_in(name)
}

fn try_folder(client: TestClient, parent: Str, name: Str) -> Reply {
  client.post("/folders/{parent}/folders", json.object().put("name", name).finish())
}

fn folder(client: TestClient, parent: Str, name: Str) -> Text {
  reply = try_folder(client, parent, name)
  expect reply.status() == 201
  reply.text_at("id")
}

// ## Members

test "only an administrator adds, lists and removes members" with scenarios {
  with_server(() => {
    (boss, ann) = (log_in("boss"), member("ann"))
    ann_id = boss.get("/members").text_at("members.1.id")
    expect try_add_member(anonymous(), "eve").status() == 401
    expect try_add_member(ann, "eve").status() == 403
    expect ann.get("/members").status() == 403
    expect ann.delete("/members/{ann_id}").status() == 403

    expect boss.delete("/members/{ann_id}").status() == 204
    expect try_folder(ann, "root", "A").status() == 401
  })
}

test "the first administrator can remove another, but can't be removed" with scenarios {
  with_server(() => {
    boss = log_in("boss")
    boss_id = boss.get("/members").text_at("members.0.id")
    deputy_id = try_add_member(boss, "deputy", is_admin: true).text_at("id")
    deputy = log_in("deputy")
    expect try_add_member(deputy, "ann").status() == 201
    expect deputy.delete("/members/{boss_id}").status() == 403
    expect boss.delete("/members/{boss_id}").status() == 403
    expect boss.delete("/members/{deputy_id}").status() == 204
  })
}

test "a member replaces the password that they were given" with scenarios {
  with_server(() => {
    change = `{"old_password":"ann password","new_password":"only ann knows"}`
    expect member("ann").put("/me/password", change).status() == 200
    expect try_log_in("ann", "ann password").status() == 401
    expect try_log_in("ann", "only ann knows").status() == 200
  })
}

// ## Folders

test "folders nest, and each has its own names" with scenarios {
  with_server(() => {
    ann = member("ann")
    reports = folder(ann, "root", "Reports")
    expect try_folder(ann, reports, "Reports").text_at("created_by") == "ann"
    expect try_folder(ann, "nowhere", "Reports").status() == 404
    expect try_folder(ann, "root", "a/b").status() == 400

    kill()
    start([])
    expect try_folder(ann, "root", "REPORTS").status() == 409
  })
}

test "when two members want one name, only one gets it" with scenarios {
  with_server(() => {
    people = [member("ann"), member("bo")]
    statuses =
      simulate(only: [], () => tasks.map_index(2, i => try_folder(people[i], "root", "A").status()))
    expect statuses.sorted() == [201, 409]
  })
}
