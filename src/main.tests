// These tests run the real server on a simulated network, disk and clock.
import json
import tasks
import server/scenarios { Reply, TestClient, anonymous, as_user, kill, start }

fn with_server(scene: fn()) { scenarios.run(main, scene) }

fn member(name: Str) -> TestClient {
  as_user(name).with_login(anonymous().post("/join", "name={name}&password={name}+password", :form))
}

fn try_folder(client: TestClient, parent: Str, name: Str) -> Reply {
  client.post("/folders/{parent}/folders", json.object().put("name", name).finish())
}

fn folder(client: TestClient, parent: Str, name: Str) -> Text {
  reply = try_folder(client, parent, name)
  expect reply.status() == 201
  reply.text_at("id")
}

// ## Folders

test "folders nest, and each has its own names" with scenarios {
  with_server(() => {
    ann = member("ann")
    reports = folder(ann, "root", "Reports")
    expect try_folder(ann, reports, "Reports").text_at("created_by") == "ann"
    expect try_folder(ann, "nowhere", "Reports").status() == 404
    expect try_folder(ann, "root", "a/b").status() == 400

    kill()
    start([])
    expect try_folder(ann, "root", "REPORTS").status() == 409
  })
}

test "when two members want one name, only one gets it" with scenarios {
  with_server(() => {
    people = [member("ann"), member("bo")]
    statuses =
      simulate(only: [], () => tasks.map_index(2, i => try_folder(people[i], "root", "A").status()))
    expect statuses.sorted() == [201, 409]
  })
}
