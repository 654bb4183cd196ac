// Writes under crashes, disk faults and lost replies.
import server/scenarios { Reply, TestClient, count_files_containing, stored_rows, wait }
import ../main { with_server }
import ./calls {
  column, expect_refusal, folder, list_in, log_in, member, names_in, path_of, paths_in_trash,
  restored_path, trash, try_restore, try_upload, upload,
}
import ./fixtures { Clients, trashed_clients, work_with_two_deletions }

// Sends a request with faults, and then again with the same key, as a client does if it's unsure.
fn send_through_faults(
  client: TestClient,
  status: Int,
  send: concurrent fn(TestClient) -> Reply,
) -> Reply {
  keyed = client.with_header("idempotency-key", "key")
  first = simulate(() => send(keyed))
  second = send(keyed)
  expect second.status() == status
  if first.end == second.end { expect first.body == second.body }

  second
}

test "whatever fails, an upload is kept whole, and once" with scenarios {
  with_server(() => {
    ann = member("ann")
    id = send_through_faults(ann, 201, client => try_upload(client, "root", "a", "text"))
      .text_at("id")
    expect names_in(ann, "root") == ["a"] and ann.get("/files/{id}/content").body == "text"
  })
}

test "whatever fails, a restore happens whole, and once" with scenarios {
  with_server(() => {
    ann = member("ann")
    work = work_with_two_deletions(ann)
    _ = (trash(ann, work.top), upload(ann, "root", "Work"))
    outcome = send_through_faults(ann, 200, client => try_restore(client, work.a_deletion))
    expect path_of(ann, outcome.text_at("item")) == "/Work (restored)/Reports/a.txt"
    expect names_in(ann, "root") == ["Work", "Work (restored)"]
    expect paths_in_trash(ann) == ["/Work", "/Work/Reports/b.txt"]
  })
}

test "whatever fails, a part is restored whole, and once" with scenarios {
  with_server(() => {
    ann = member("ann")
    Clients { top, acme, folder_deletion, .. } = trashed_clients(ann)
    _ = send_through_faults(ann, 200, client => try_restore(client, folder_deletion, acme))
    expect path_of(ann, acme) == "/Clients/Acme" and names_in(ann, "root") == ["Clients"]
    expect names_in(ann, acme) == ["Invoice 1.pdf", "invoice 2.pdf"]
    expect column(list_in(ann, folder_deletion, top), "items", "name") == ["Bolt", "notes.txt"]
  })
}

test "whatever fails, a restore gets its chosen folder and name, once" with scenarios {
  with_server(() => {
    ann = member("ann")
    Clients { acme, folder_deletion, .. } = trashed_clients(ann)
    desk = folder(ann, "root", "Desk")
    _ = send_through_faults(
      ann,
      200,
      client => try_restore(client, folder_deletion, acme, "parent={desk}&name=A"),
    )
    expect path_of(ann, acme) == "/Desk/A" and names_in(ann, "root") == ["Desk"]

    keyed = ann.with_header("idempotency-key", "key")
    expect_refusal(
      try_restore(keyed, folder_deletion, acme, "parent={desk}&name=B"),
      409,
      "key_reused",
    )
  })
}

test "whatever fails, the sweep ends, and spares other deletions" with scenarios {
  with_server(() => {
    boss = log_in("boss")
    work = work_with_two_deletions(boss)
    _ = upload(boss, work.top, "secret.txt", "the secret figures")
    tuesday = trash(boss, work.top)
    _ = send_through_faults(boss, 204, client => {
      reply = client.delete("/trash/{tuesday}")
      wait(5s)
      reply
    })

    wait(1h)
    expect stored_rows("items").size == 4  // the two deletions, and their two erased folders
    expect count_files_containing("the secret figures") == 0
    expect restored_path(boss, work.a_deletion) == "/Work/Reports/a.txt"
  })
}
