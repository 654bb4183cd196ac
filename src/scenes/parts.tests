// Restoring a part of a deletion.
import tasks
import server/scenarios { kill, start, stored_rows, wait }
import ../main { with_server }
import ./calls {
  column, download_from, expect_bad_field, expect_outcome, expect_refusal, folder, found, list_in,
  listed_ids, log_in, member, move, names_in, nest, parent_of, path_of, paths_in_trash, preview,
  rename, restore, restored_path, tag_query, trash, try_restore, try_search, upload,
}
import ./fixtures { Clients, trashed_clients }

test "parts and earlier deletions come back to one folder, and the rest follows" with scenarios {
  with_server(() => {
    ann = member("ann")
    Clients { top, acme, bolt, one, two, file_deletion, folder_deletion, .. } = trashed_clients(ann)
    listed = ann.get("/trash").json_at("deletions.0")
    expect preview(ann, folder_deletion, one).json_at("contents")
      == `{"files":1,"folders":0,"bytes":3,"earlier_deletions":0}`
    outcome = restore(ann, folder_deletion, one)
    expect_outcome(outcome, "/Clients/Acme/Invoice 1.pdf", "rebuilt_parent")
    expect outcome.json_at("rebuilt_folders") == `["Clients","Acme"]`

    _ = rename(ann, parent_of(ann, outcome), "Acme Ltd")
    expect_outcome(
      restore(ann, folder_deletion, two),
      "/Clients/Acme Ltd/invoice 2.pdf",
      "replacement",
    )
    expect_outcome(
      try_restore(ann, file_deletion),
      "/Clients/Acme Ltd/old invoice.pdf",
      "replacement",
    )
    expect ann.get("/trash").json_at("deletions") == "[{listed}]"

    rest = preview(ann, folder_deletion)
    expect rest.json_at("contents") == `{"files":2,"folders":3,"bytes":9,"earlier_deletions":0}`
    expect preview(ann, folder_deletion, top).body == rest.body
    restored = if each(false, true) {
      try_restore(ann, folder_deletion)
    } else {
      restore(ann, folder_deletion, top)
    }

    expect restored.text_at("path") == "/Clients (restored)" and paths_in_trash(ann) == []
    expect names_in(ann, top) == ["Acme", "Bolt", "notes.txt"]
    expect names_in(ann, acme) == [] and names_in(ann, bolt) == ["Café.txt"]
  })
}

test "each part that's restored makes the tags of folders stale, but not of files" with scenarios {
  with_server(() => {
    ann = member("ann")
    Clients { bolt, notes, one, folder_deletion, .. } = trashed_clients(ann)
    hers = upload(ann, folder(ann, folder(ann, "root", "clients"), "Acme"), "INVOICE 1.PDF", "hers")
    whole_tag = tag_query(preview(ann, folder_deletion))
    bolt_tag = tag_query(preview(ann, folder_deletion, bolt))
    notes_tag = tag_query(preview(ann, folder_deletion, notes))

    outcome = restore(ann, folder_deletion, one)
    expect_outcome(outcome, "/clients/Acme/Invoice 1 (restored).pdf", "replacement")
    expect outcome.json_at("is_renamed") == "true"
    expect path_of(ann, hers) == "/clients/Acme/INVOICE 1.PDF"
    expect ann.get("/files/{hers}/content").body == "hers"

    kill()
    start([])
    expect_refusal(try_restore(ann, folder_deletion, query: whole_tag), 409, "stale_preview")
    expect_refusal(try_restore(ann, folder_deletion, bolt, bolt_tag), 409, "stale_preview")
    second_tag = tag_query(preview(ann, folder_deletion, bolt))
    expect try_restore(ann, folder_deletion, notes, notes_tag).text_at("path")
      == "/clients/notes.txt"
    expect_refusal(try_restore(ann, folder_deletion, bolt, second_tag), 409, "stale_preview")
  })
}

test "a restored part outlasts the erasing of the rest" with scenarios {
  with_server(() => {
    (boss, ann) = (log_in("boss"), member("ann"))
    Clients { acme, notes, one, two, file_deletion, folder_deletion, .. } = trashed_clients(ann)
    expect preview(ann, folder_deletion, acme).json_at("contents")
      == `{"files":2,"folders":1,"bytes":6,"earlier_deletions":1}`
    outcome = restore(ann, folder_deletion, acme)
    expect_outcome(outcome, "/Clients/Acme", "rebuilt_parent")
    expect outcome.json_at("rebuilt_folders") == `["Clients"]`
    expect names_in(ann, acme) == ["Invoice 1.pdf", "invoice 2.pdf"]
    expect column(ann.get("/trash"), "deletions", "id") == [folder_deletion, file_deletion]

    expect boss.delete("/trash/{folder_deletion}").status() == 204
    expect found(ann, "notes") == [] and download_from(ann, folder_deletion, notes).status() == 404
    expect try_restore(ann, folder_deletion, notes).status() == 404

    wait(1h)
    expect stored_rows("items").size == 5  // the new Clients, Acme and the three invoices
    kill()
    start([])
    expect [one, two].map(id => ann.get("/files/{id}/content").body) == ["one", "two"]
    expect_outcome(
      try_restore(ann, file_deletion),
      "/Clients/Acme/old invoice.pdf",
      "original_parent",
    )
  })
}

test "a part is restored once, and doesn't rejoin its deletion if trashed again" with scenarios {
  with_server(() => {
    ann = member("ann")
    Clients { acme, one, file_deletion, folder_deletion, .. } = trashed_clients(ann)
    before = stored_rows()
    expect_bad_field(try_restore(ann, folder_deletion, one, "tga=x"), "tga")
    expect stored_rows() == before

    keyed = ann.with_header("idempotency-key", "key")
    (first, second) =
      (try_restore(keyed, folder_deletion, one), try_restore(keyed, folder_deletion, one))
    expect first.status() == 200 and second.status() == 200 and first.body == second.body
    expect try_restore(ann, folder_deletion, one).status() == 404

    again = trash(ann, one)
    expect column(try_search(ann, "invoice 1"), "items", "deletion") == [again]
    _ = restored_path(ann, folder_deletion)
    expect names_in(ann, acme) == ["invoice 2.pdf"]
    expect column(ann.get("/trash"), "deletions", "id") == [again, file_deletion]
  })
}

test "a part that's too deep goes to the top, and the rest then fits" with scenarios {
  with_server(() => {
    ann = member("ann")
    a = folder(ann, "root", "A")
    b = folder(ann, a, "B")
    c = folder(ann, b, "C")
    _ = nest(ann, c, 97)
    d = trash(ann, b)
    expect move(ann, a, folder(ann, "root", "X")).status() == 200

    expect preview(ann, d).text_at("outcome.placement") == "top_folder"
    expect column(list_in(ann, d, b), "items", "original_path") == ["/A/B/C"]
    expect_outcome(restore(ann, d, c), "/C", "top_folder")
    expect_outcome(try_restore(ann, d), "/X/A/B", "original_parent")
    expect names_in(ann, b) == []
  })
}

test "when parts and the rest are restored at once, each item comes back once" with scenarios {
  with_server(() => {
    people = [member("ann"), member("bo"), member("cy")]
    Clients { top, acme, one, folder_deletion, .. } = trashed_clients(people[0])
    items = [one, acme, top]
    replies = simulate(
      only: [],
      () => tasks.map_index(3, i => try_restore(people[i], folder_deletion, items[i])),
    )

    // A part is too late if something that holds it has already come back.
    expect replies[2].status() == 200
    for i, reply in replies {
      expect reply.status() == 404 or reply.text_at("path") == path_of(people[0], items[i])
    }

    live = listed_ids(people[0], "root").values()
    expect items.all(item => live.count(id => id == item) == 1)
    expect paths_in_trash(people[0]) == ["/Clients/Acme/old invoice.pdf"]
  })
}

test "a part that's restored as its deletion is erased is either kept or refused" with scenarios {
  with_server(() => {
    (boss, ann) = (log_in("boss"), member("ann"))
    Clients { acme, one, folder_deletion, .. } = trashed_clients(ann)
    statuses = simulate(only: [], () => tasks.map_index(2, i => {
      if i == 0 {
        try_restore(ann, folder_deletion, acme)
      } else {
        boss.delete("/trash/{folder_deletion}")
      }
    })).map(reply => reply.status())

    wait(1h)
    expect statuses == [200, 204] or statuses == [404, 204]
    expect ann.get("/files/{one}/content").status() == statuses[0]
  })
}
