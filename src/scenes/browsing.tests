// Finding what's in the trash.
import json
import server/scenarios { Reply, anonymous, wait }
import ../main { with_server }
import ./calls {
  column, download_from, expect_bad_field, expect_refusal, found, list_in, log_in, member, preview,
  rename, restore, restored_path, trash, try_restore, try_search, try_upload, upload,
}
import ./fixtures { Clients, trashed_clients, work_with_two_deletions }

// ## Looking inside a deletion

test "a trashed folder lists what was trashed with it, by name, a page at a time" with scenarios {
  with_server(() => {
    (clients, bo) = (trashed_clients(member("ann")), member("bo"))
    path = "/trash/{clients.folder_deletion}/folders/{clients.top}/items?limit=2"
    first = bo.get(path)
    expect column(first, "items", "name") == ["Acme", "Bolt"]
    expect column(first, "items", "kind") == ["folder", "folder"]
    second = bo.get("{path}&from={first.text_at("next")}")
    expect column(second, "items", "name") == ["notes.txt"] and second.json_at("next") == "null"

    acme = list_in(bo, clients.folder_deletion, clients.acme)
    expect column(acme, "items", "name") == ["Invoice 1.pdf", "invoice 2.pdf"]
    expect acme.json_at("items.0")
      == json.object()
        .put("id", clients.one)
        .put("kind", "file")
        .put("name", "Invoice 1.pdf")
        .put("size", 3)
        .put("sha256", "7692c3ad3540bb803c020b3aee66cd8887123234ea0c6e7143c0add73ff431ed")
        .put("deletion", clients.folder_deletion)
        .put("deleted_by", "ann")
        .put("deleted_at", bo.get("/trash").text_at("deletions.0.deleted_at"))
        .put("original_path", "/Clients/Acme/Invoice 1.pdf")
        .finish()
  })
}

test "an item is only reached through the deletion that holds it, and as what it is"
    with scenarios {
  with_server(() => {
    ann = member("ann")
    Clients { acme, notes, one, older, file_deletion, folder_deletion, .. } = trashed_clients(ann)
    expect download_from(ann, folder_deletion, one).body == "one"
      and download_from(ann, file_deletion, older).body == "old"

    replies = [
      download_from(ann, folder_deletion, older),
      preview(ann, folder_deletion, older),
      try_restore(ann, folder_deletion, older),
      try_restore(ann, file_deletion, acme),
      download_from(ann, folder_deletion, acme),
      download_from(ann, folder_deletion, upload(ann, "root", "live.txt")),
      download_from(ann, folder_deletion, "nothing"),
      list_in(ann, file_deletion, acme),
      list_in(ann, folder_deletion, notes),
      list_in(ann, folder_deletion, "root"),
      ann.get("/files/{one}/content"),
    ]
    expect replies.all(reply => reply.status() == 404)

    stranger = anonymous()
    refusals = [
      try_search(stranger, "invoice"),
      list_in(stranger, folder_deletion, acme),
      download_from(stranger, folder_deletion, one),
      preview(stranger, folder_deletion, one),
      try_restore(stranger, folder_deletion, one),
    ]
    expect refusals.all(reply => reply.status() == 401)
  })
}

fn expect_attachment(download: Reply, name: Str, contents: Str) {
  expect download.body == contents and download.header("content-type") == "application/octet-stream"
  expect download.header("content-disposition").starts_with("attachment; filename=\"{name}\"")
}

test "a download is an attachment with the file's current name, even from the trash"
    with scenarios {
  with_server(() => {
    (ann, markup) = (member("ann"), "<b>hi</b>")
    file = upload(ann, "root", "a.html", markup)
    expect_attachment(ann.get("/files/{file}/content"), "a.html", markup)

    deletion = trash(ann, file)
    expect_attachment(download_from(ann, deletion, file), "a.html", markup)
    _ = restore(ann, deletion, query: "name=b.html")
    expect_attachment(ann.get("/files/{file}/content"), "b.html", markup)
  })
}

test "an item's original path is where it was when its deletion was made" with scenarios {
  with_server(() => {
    ann = member("ann")
    work = work_with_two_deletions(ann)
    deletion = trash(ann, work.reports)
    _ = rename(ann, work.top, "Play")
    expect column(list_in(ann, deletion, work.reports), "items", "original_path")
      == ["/Work/Reports/kept.txt"]
  })
}

test "nothing of a deletion is shown once it's erased or emptied" with scenarios {
  with_server(() => {
    boss = log_in("boss")
    Clients { top, acme, one, folder_deletion, .. } = trashed_clients(boss)
    expect boss.delete(each("/trash/{folder_deletion}", "/trash?through={folder_deletion}"))
        .status()
      == 204
    wait(each(0s, 1h))

    replies = [
      list_in(boss, folder_deletion, top),
      list_in(boss, folder_deletion, acme),
      download_from(boss, folder_deletion, one),
      preview(boss, folder_deletion, one),
      try_restore(boss, folder_deletion, one),
    ]
    expect replies.all(reply => reply.status() == 404)
    expect found(boss, "clients") == [] and found(boss, "invoice 1") == []
  })
}

// ## Searching

test "a search finds trashed items at any depth, the newest deletion's first" with scenarios {
  with_server(() => {
    ann = member("ann")
    Clients { acme, file_deletion, folder_deletion, .. } = trashed_clients(ann)
    _ = upload(ann, "root", "invoice 3.pdf")
    invoices = try_search(ann, "INVOICE")
    expect column(invoices, "items", "name")
      == ["Invoice 1.pdf", "invoice 2.pdf", "old invoice.pdf"]
    expect column(invoices, "items", "deletion")
      == [folder_deletion, folder_deletion, file_deletion]
    expect invoices.json_at("items.0") == list_in(ann, folder_deletion, acme).json_at("items.0")

    expect found(ann, "CAFE\u{301}") == ["/Clients/Bolt/Café.txt"]
    expect found(ann, "clients") == ["/Clients"]
    expect found(ann, " invoice") == ["/Clients/Acme/old invoice.pdf"]
    for text in ["*", "cafe", "Clients/Acme", "\n", "a".repeat(255)] {
      expect found(ann, text) == []
    }
  })
}

test "a sharp s counts as ss, both in a clash and in a search" with scenarios {
  with_server(() => {
    ann = member("ann")
    file = upload(ann, "root", "Maße.txt")
    expect_refusal(try_upload(ann, "root", "MASSE.TXT", "text"), 409, "name_taken")

    deletion = trash(ann, file)
    expect found(ann, "ss") == ["/Maße.txt"]
    _ = upload(ann, "root", "MASSE.TXT")
    expect restored_path(ann, deletion) == "/Maße (restored).txt"
  })
}

test "a search needs 1 to 255 bytes of text" with scenarios {
  with_server(() => {
    ann = member("ann")
    for query in ["", "?name=", "?name={"a".repeat(256)}", "?name={"%C3%A9".repeat(128)}"] {
      expect_bad_field(ann.get("/trash/search{query}"), "name")
    }
  })
}

test "a search gives each match once, though each is restored before the next page" with scenarios {
  with_server(() => {
    ann = member("ann")
    Clients { one, two, older, .. } = trashed_clients(ann)
    var from = ""
    for id in [one, two, older] {
      page = try_search(ann, "invoice", "&limit=1&from={from}")
      expect column(page, "items", "id") == [id]
      expect (page.json_at("next") == "null") == (id == older)
      _ = restore(ann, page.text_at("items.0.deletion"), id)
      if id != older { from = page.text_at("next") }
    }
  })
}

test "a search starts again if its cursor is damaged, or is for another text" with scenarios {
  with_server(() => {
    ann = member("ann")
    Clients { one, two, .. } = trashed_clients(ann)
    next = try_search(ann, "invoice", "&limit=1").text_at("next")
    expect try_search(ann, "INVOICE", "&from={next}").text_at("items.0.id") == two
    expect try_search(ann, "pdf", "&from={next}").text_at("items.0.id") == one
    for from in [
      "x",
      ".",
      next.first_bytes(20),
      "{next}0",
      ann.get("/trash?limit=1").text_at("next"),
    ] {
      expect try_search(ann, "invoice", "&from={from}").text_at("items.0.id") == one
    }
  })
}
