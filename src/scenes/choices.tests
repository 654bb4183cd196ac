// Restoring with a `parent`, a `name` or both.
import tasks
import server/scenarios { kill, start, stored_rows, wait }
import ../main { with_server }
import ./calls {
  column, expect_bad_field, expect_outcome, expect_refusal, folder, found, log_in, member, move,
  names_in, nest, path_of, paths_in_trash, preview, refusal_of, restore, restored_path, trash,
  try_restore, try_search, try_upload, upload, whole,
}
import ./fixtures { Clients, trashed_clients }

// ## Choosing where a restore goes

test "a part goes to a chosen folder with nothing rebuilt, and the rest goes as before"
    with scenarios {
  with_server(() => {
    ann = member("ann")
    Clients { one, two, folder_deletion, .. } = trashed_clients(ann)
    desk = folder(ann, "root", "Desk")
    outcome = restore(ann, folder_deletion, one, "parent={desk}")
    expect_outcome(outcome, "/Desk/Invoice 1.pdf", "chosen_folder")
    expect outcome.json_at("rebuilt_folders") == "[]" and outcome.json_at("is_renamed") == "false"
    expect outcome.text_at("item") == one and ann.get("/files/{one}/content").body == "one"
    expect names_in(ann, "root") == ["Desk"]
    expect_outcome(
      restore(ann, folder_deletion, two),
      "/Clients/Acme/invoice 2.pdf",
      "rebuilt_parent",
    )
  })
}

test "an item's own folder can be chosen, and it gives way there to a live name" with scenarios {
  with_server(() => {
    ann = member("ann")
    parent = if each(false, true) { folder(ann, "root", "Desk") } else { "root" }
    deletion = trash(ann, upload(ann, parent, "a.txt"))
    _ = upload(ann, parent, "A.txt")
    outcome = restore(ann, deletion, query: "parent={parent}")
    expect outcome.text_at("placement") == "chosen_folder"
      and outcome.json_at("is_renamed") == "true"
    expect names_in(ann, parent) == ["a (restored).txt", "A.txt"]
  })
}

test "a parent has to be a folder's id" with scenarios {
  with_server(() => {
    ann = member("ann")
    Clients { one, file_deletion, folder_deletion, .. } = trashed_clients(ann)
    desk = folder(ann, "root", "Desk")
    for parent in [upload(ann, desk, "a.txt"), "nope", "", "ROOT", file_deletion] {
      for (deletion, part) in [(file_deletion, whole), (folder_deletion, some(one))] {
        expect refusal_of(ann, deletion, part, "parent={parent}").status() == 404
      }
    }

    expect_bad_field(try_restore(ann, file_deletion, query: "parnet=root"), "parnet")
    expect_bad_field(refusal_of(ann, file_deletion, query: "parent=root&parent={desk}"), "parent")
    expect column(ann.get("/trash"), "deletions", "id") == [folder_deletion, file_deletion]
    expect names_in(ann, "root") == ["Desk"]

    // A preview is a read, so it ignores the slip, as it always has.
    expect preview(ann, file_deletion, query: "parnet=root").body
      == preview(ann, file_deletion).body
  })
}

test "a folder that a search finds can't be chosen until it's restored" with scenarios {
  with_server(() => {
    ann = member("ann")
    Clients { top, acme, one, file_deletion, folder_deletion, .. } = trashed_clients(ann)
    expect try_search(ann, "acme").text_at("items.0.id") == acme
    for (deletion, part) in [
      (file_deletion, whole),
      (folder_deletion, whole),
      (folder_deletion, some(acme)),
      (folder_deletion, some(one)),
    ] {
      for parent in [top, acme] {
        expect refusal_of(ann, deletion, part, "parent={parent}").status() == 404
      }
    }

    _ = restored_path(ann, folder_deletion)
    expect_outcome(
      restore(ann, file_deletion, query: "parent={acme}"),
      "/Clients/Acme/old invoice.pdf",
      "chosen_folder",
    )
  })
}

test "an erased folder can't be chosen, and its row goes once its file is elsewhere"
    with scenarios {
  with_server(() => {
    boss = log_in("boss")
    Clients { acme, file_deletion, folder_deletion, .. } = trashed_clients(boss)
    desk = folder(boss, "root", "Desk")
    expect boss.delete("/trash/{folder_deletion}").status() == 204
    wait(1h)
    expect refusal_of(boss, file_deletion, query: "parent={acme}").status() == 404
    expect restore(boss, file_deletion, query: "parent={desk}").text_at("path")
      == "/Desk/old invoice.pdf"

    wait(1h)
    expect stored_rows("items").size == 2  // Desk and the file
  })
}

test "a restore that's too deep for its chosen folder doesn't go to the top one" with scenarios {
  with_server(() => {
    ann = member("ann")
    Clients { acme, file_deletion, folder_deletion, .. } = trashed_clients(ann)
    at_98 = nest(ann, "root", 98)
    expect_refusal(
      refusal_of(ann, folder_deletion, query: "parent={nest(ann, at_98, 1)}"),
      409,
      "too_deep",
    )
    expect restore(ann, folder_deletion, query: "parent={at_98}").text_at("path")
      == "/d".repeat(98) + "/Clients"
    outcome = restore(ann, file_deletion, query: "parent={acme}")
    expect_outcome(outcome, "/d".repeat(98) + "/Clients/Acme/old invoice.pdf", "chosen_folder")
  })
}

// ## Choosing what a restored item is called

test "with just a name, a restore's folder is chosen as usual" with scenarios {
  with_server(() => {
    ann = member("ann")
    Clients { top, acme, file_deletion, folder_deletion, .. } = trashed_clients(ann)
    file = restore(ann, file_deletion, query: "name=Acme%202025.pdf")
    expect_outcome(file, "/Clients/Acme/Acme 2025.pdf", "rebuilt_parent")
    expect file.json_at("rebuilt_folders") == `["Clients","Acme"]`

    rest = restore(ann, folder_deletion, query: "name=Old%20clients")
    expect_outcome(rest, "/Old clients", "original_parent")
    expect [file, rest].all(outcome => outcome.json_at("is_renamed") == "true")
    expect names_in(ann, top) == ["Acme", "Bolt", "notes.txt"]
    expect names_in(ann, acme) == ["Invoice 1.pdf", "invoice 2.pdf"]
  })
}

test "earlier deletions follow a part that's sent elsewhere, and the rest doesn't" with scenarios {
  with_server(() => {
    ann = member("ann")
    Clients { top, acme, file_deletion, folder_deletion, .. } = trashed_clients(ann)
    desk = folder(ann, "root", "Desk")
    outcome = restore(ann, folder_deletion, acme, "parent={desk}&name=Acme%202026")
    expect_outcome(outcome, "/Desk/Acme 2026", "chosen_folder")
    expect names_in(ann, acme) == ["Invoice 1.pdf", "invoice 2.pdf"]
    expect column(ann.get("/trash"), "deletions", "id") == [folder_deletion, file_deletion]

    kill()
    start([])
    expect_outcome(
      try_restore(ann, file_deletion),
      "/Desk/Acme 2026/old invoice.pdf",
      "original_parent",
    )
    expect restored_path(ann, folder_deletion) == "/Clients"
      and names_in(ann, top) == ["Bolt", "notes.txt"]
  })
}

test "a tag is good for the outcome that was previewed, however that's asked for" with scenarios {
  with_server(() => {
    ann = member("ann")
    Clients { file_deletion, .. } = trashed_clients(ann)
    desk = folder(ann, "root", "Desk")
    tag = preview(ann, file_deletion, query: "parent={desk}").text_at("tag")
    for choice in [
      "",
      "&parent=root",
      "&parent={desk}&name=new.pdf",
      "&parent={desk}&name=OLD%20invoice.pdf",
    ] {
      expect_refusal(
        try_restore(ann, file_deletion, query: "tag={tag}{choice}"),
        409,
        "stale_preview",
      )
    }

    outcome =
      try_restore(ann, file_deletion, query: "tag={tag}&parent={desk}&name=old%20invoice.pdf")
    expect outcome.text_at("path") == "/Desk/old invoice.pdf"
      and outcome.json_at("is_renamed") == "false"
  })
}

test "a name is kept exactly as it was typed" with scenarios {
  with_server(() => {
    ann = member("ann")
    Clients { file_deletion, .. } = trashed_clients(ann)
    desk = folder(ann, "root", "Desk")
    name = each("OLD invoice.pdf", "no extension", "e\u{301}", "1+1 & 100%41?", "x".repeat(255))
    outcome = restore(ann, file_deletion, query: "parent={desk}&name={name.percent_encode()}")
    expect names_in(ann, desk) == [name] and outcome.json_at("is_renamed") == "true"
  })
}

test "a name has to be a valid one" with scenarios {
  with_server(() => {
    ann = member("ann")
    Clients { one, file_deletion, folder_deletion, .. } = trashed_clients(ann)
    for name in ["a/b", "", "..", "%20a", "a+", "a%0Ab", "a%FF", "x".repeat(256), "a&name=b"] {
      for (deletion, part) in [(file_deletion, whole), (folder_deletion, some(one))] {
        expect_bad_field(refusal_of(ann, deletion, part, "name={name}"), "name")
      }
    }
  })
}

test "a chosen name that's taken is refused, wherever the item is going" with scenarios {
  with_server(() => {
    ann = member("ann")
    Clients { one, file_deletion, folder_deletion, .. } = trashed_clients(ann)
    desk = folder(ann, "root", "Desk")
    _ = upload(ann, desk, "old invoice.pdf")
    _ = folder(ann, folder(ann, folder(ann, "root", "Clients"), "Acme"), "Café")
    for (deletion, part, query) in [
      (file_deletion, whole, "parent={desk}&name=old%20invoice.pdf"),
      (folder_deletion, some(one), "parent={desk}&name=OLD%20INVOICE.PDF"),
      (file_deletion, whole, "name=cafe%CC%81"),
      (folder_deletion, whole, "name=desk"),
      (folder_deletion, whole, "name=Clients"),
    ] {
      expect_refusal(refusal_of(ann, deletion, part, query), 409, "name_taken")
    }

    expect restored_path(ann, folder_deletion) == "/Clients (restored)"
  })
}

test "a restore with several faults is refused for the first of them" with scenarios {
  with_server(() => {
    ann = member("ann")
    deletion = trash(ann, folder(ann, "root", "F"))
    deepest = nest(ann, "root", 100)
    _ = upload(ann, deepest, "x")

    expect_bad_field(try_restore(ann, "nope", query: "name=a/b&tag=old"), "name")
    for (choice, status, code) in [
      ("parent=nope&name=d", 404, "not_found"),
      ("parent={deepest}&name=x", 409, "too_deep"),
      ("parent=root&name=d", 409, "name_taken"),
      ("parent=root&name=e", 409, "stale_preview"),
    ] {
      expect_refusal(try_restore(ann, deletion, query: "{choice}&tag=old"), status, code)
    }

    expect paths_in_trash(ann) == ["/F"]
  })
}

test "with just a name, what's too deep still goes to the top, if the name is free there"
    with scenarios {
  with_server(() => {
    ann = member("ann")
    Clients { top, acme, bolt, folder_deletion, .. } = trashed_clients(ann)
    _ = restored_path(ann, folder_deletion)
    _ = (folder(ann, "root", "Desk"), trash(ann, bolt))  // Clients has to be empty to go so deep.
    deletion = trash(ann, acme)
    expect move(ann, top, nest(ann, "root", 99)).status() == 200
    expect_refusal(refusal_of(ann, deletion, query: "name=Desk"), 409, "name_taken")
    expect_outcome(restore(ann, deletion, query: "name=Shelf"), "/Shelf", "top_folder")
  })
}

test "a part that takes the place and name of the rest isn't disturbed by it" with scenarios {
  with_server(() => {
    ann = member("ann")
    Clients { acme, folder_deletion, .. } = trashed_clients(ann)
    _ = restore(ann, folder_deletion, acme, "parent=root&name=Clients")
    expect restored_path(ann, folder_deletion) == "/Clients (restored)"
      and path_of(ann, acme) == "/Clients"
  })
}

// ## Races
// These make only what they need, since a simulation tries fewer orders the longer its scene is.

test "when two restores and an upload want one name, only one gets it" with scenarios {
  with_server(() => {
    people = [member("ann"), member("bo"), member("cy")]
    (desk, top) = (folder(people[0], "root", "Desk"), folder(people[0], "root", "Clients"))
    acme = folder(people[0], top, "Acme")
    one = upload(people[0], acme, "Invoice 1.pdf", "one")
    older = upload(people[0], acme, "old.pdf", "old")
    (deletions, parts) = ([trash(people[0], older), trash(people[0], top)], [whole, some(one)])
    replies = simulate(only: [], () => tasks.map_index(3, i => {
      if i == 2 { return try_upload(people[i], desk, "a.pdf", "new") }
      try_restore(people[i], deletions[i], parts[i], "parent={desk}&name=a.pdf")
    }))

    winner = replies.find_where(reply => reply.status() is 200 | 201) else panic("one gets it")
    expect replies.count(reply => reply.status() == 409 and reply.contains("name_taken")) == 2
    [id] = column(people[0].get("/folders/{desk}/items"), "items", "id") else panic("only one")
    expect people[0].get("/files/{id}/content").body == ["old", "one", "new"][winner]
  })
}

test "a restore to a folder that's being trashed goes in first, or is refused" with scenarios {
  with_server(() => {
    (ann, bo) = (member("ann"), member("bo"))
    (desk, top) = (folder(ann, "root", "Desk"), folder(ann, "root", "Clients"))
    file_deletion = trash(ann, upload(ann, folder(ann, top, "Acme"), "old.pdf"))
    _ = trash(ann, top)
    replies = simulate(only: [], () => tasks.map_index(2, i => {
      if i == 0 {
        try_restore(ann, file_deletion, query: "parent={desk}")
      } else {
        bo.delete("/items/{desk}")
      }
    }))

    expect replies[0].status() is 200 | 404 and replies[1].status() == 200
    expect found(ann, "old.pdf")
      == if replies[0].status() == 200 { ["/Desk/old.pdf"] } else { ["/Clients/Acme/old.pdf"] }
  })
}
