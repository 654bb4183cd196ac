// Live files and folders.
import tasks
import server/scenarios { anonymous, kill, start }
import ../main { with_server }
import ./calls {
  column, expect_refusal, folder, member, move, names_in, nest, path_of, rename, try_folder,
  try_upload, upload,
}

// ## Folders

test "folders nest, and each has its own names" with scenarios {
  with_server(() => {
    ann = member("ann")
    reports = folder(ann, "root", "Reports")
    expect try_folder(ann, reports, "Reports").text_at("created_by") == "ann"
    expect try_folder(ann, "nowhere", "Reports").status() == 404
    expect try_folder(ann, "root", "a/b").status() == 400

    kill()
    start([])
    expect try_folder(ann, "root", "REPORTS").status() == 409
  })
}

test "when two members want one name, only one gets it" with scenarios {
  with_server(() => {
    people = [member("ann"), member("bo")]
    statuses =
      simulate(only: [], () => tasks.map_index(2, i => try_folder(people[i], "root", "A").status()))
    expect statuses.sorted() == [201, 409]
  })
}

test "folders nest 100 deep, and the deepest can still hold a file" with scenarios {
  with_server(() => {
    ann = member("ann")
    deepest = nest(ann, "root", 100)
    expect_refusal(try_folder(ann, deepest, "d"), 409, "too_deep")
    expect path_of(ann, upload(ann, deepest, "f")) == "/d".repeat(100) + "/f"
  })
}

test "a folder is listed by name, a page at a time" with scenarios {
  with_server(() => {
    ann = member("ann")
    _ = upload(ann, folder(ann, "root", "c"), "nested")
    for name in ["B", "a"] { _ = upload(ann, "root", name) }

    first = ann.get("/folders/root/items?limit=2")
    expect column(first, "items", "name") == ["a", "B"]
    second = ann.get("/folders/root/items?limit=2&from={first.text_at("next")}")
    expect column(second, "items", "kind") == ["folder"] and second.json_at("next") == "null"
  })
}

// ## Files

test "a colleague downloads what was uploaded, even after a crash" with scenarios {
  with_server(() => {
    (ann, bo) = (member("ann"), member("bo"))
    contents = each("", "figures")
    id = upload(ann, folder(ann, "root", "Reports"), "Q1 été.txt", contents)

    kill()
    start([])
    expect path_of(bo, id) == "/Reports/Q1 été.txt"
    expect bo.get("/items/{id}").int_at("size") == contents.size
    expect bo.get("/files/{id}/content").body == contents
    expect anonymous().get("/files/{id}/content").status() == 401
  })
}

test "an upload never replaces an item, and files and folders aren't mixed up" with scenarios {
  with_server(() => {
    ann = member("ann")
    (file, reports) = (upload(ann, "root", "a.txt", "first"), folder(ann, "root", "Reports"))
    expect_refusal(try_upload(ann, "root", "A.TXT", "second"), 409, "name_taken")
    expect_refusal(try_upload(ann, "root", "reports", "second"), 409, "name_taken")
    expect try_upload(ann, "root", "..", "second").status() == 400
    expect try_upload(ann, file, "b.txt", "second").status() == 404
    expect ann.get("/folders/{file}/items").status() == 404
    expect ann.get("/files/{reports}/content").status() == 404

    expect ann.get("/files/{file}/content").body == "first"
    expect names_in(ann, "root") == ["a.txt", "Reports"]
  })
}

// ## Moving and renaming

test "a folder's contents go along when it's moved or renamed" with scenarios {
  with_server(() => {
    ann = member("ann")
    (reports, archive) = (folder(ann, "root", "Reports"), folder(ann, "root", "Archive"))
    file = upload(ann, reports, "a.txt")
    expect rename(ann, reports, "REPORTS").text_at("path") == "/REPORTS"
    expect move(ann, reports, archive).text_at("path") == "/Archive/REPORTS"
    expect path_of(ann, file) == "/Archive/REPORTS/a.txt"
    expect ann.patch("/items/{file}", `{"parent":"root","name":"b"}`).text_at("path") == "/b"
  })
}

test "a move may leave out both the name and the parent, but neither can be null" with scenarios {
  with_server(() => {
    ann = member("ann")
    path = "/items/{upload(ann, "root", "a.txt")}"
    reply = ann.patch(path, `{}`)
    expect reply.status() == 200 and reply.body == ann.get(path).body
    for body in [`{"name":null}`, `{"parent":null}`] {
      expect ann.patch(path, body).status() == 400
    }
  })
}

test "a move can't make a loop or a clash" with scenarios {
  with_server(() => {
    ann = member("ann")
    outer = folder(ann, "root", "d")
    (inner, file) = (nest(ann, outer, 2), upload(ann, "root", "f"))
    expect_refusal(move(ann, outer, outer), 409, "inside_itself")
    expect_refusal(move(ann, outer, inner), 409, "inside_itself")
    expect_refusal(move(ann, inner, "root"), 409, "name_taken")
    expect_refusal(rename(ann, file, "D"), 409, "name_taken")
    expect move(ann, outer, file).status() == 404
    expect move(ann, "root", outer).status() == 404
    expect path_of(ann, inner) == "/d/d/d"
  })
}

test "a move can't nest folders too deep" with scenarios {
  with_server(() => {
    ann = member("ann")
    (at_98, top) = (nest(ann, "root", 98), folder(ann, "root", "top"))
    _ = upload(ann, folder(ann, top, "sub"), "f")
    expect_refusal(move(ann, top, nest(ann, at_98, 1)), 409, "too_deep")
    expect move(ann, top, at_98).status() == 200
  })
}

test "when two folders are moved into each other at once, only one goes" with scenarios {
  with_server(() => {
    people = [member("ann"), member("bo")]
    ids = [folder(people[0], "root", "A"), folder(people[1], "root", "B")]
    statuses = simulate(
      only: [],
      () => tasks.map_index(2, i => move(people[i], ids[i], ids[1 - i]).status()),
    )
    expect statuses.sorted() == [200, 409]
  })
}
