// Putting things in the trash.
import tasks
import server/scenarios { day, wait }
import ../main { with_server }
import ./calls {
  column, folder, member, move, names_in, paths_in_trash, rename, trash, try_folder, try_upload,
  upload,
}

test "the trash remembers each deletion separately, newest first" with scenarios {
  with_server(() => {
    (ann, bo) = (member("ann"), member("bo"))
    reports = folder(ann, "root", "Reports")
    _ = trash(ann, upload(ann, reports, "a.txt"))
    _ = trash(ann, upload(ann, reports, "a.txt"))
    wait(day)
    _ = trash(bo, reports)

    expect paths_in_trash(ann) == ["/Reports", "/Reports/a.txt", "/Reports/a.txt"]
    first = ann.get("/trash?limit=2")
    expect column(first, "deletions", "deleted_by") == ["bo", "ann"]
    expect first.text_at("deletions.0.deleted_at").starts_with("2027-03-02")
    expect ann.get("/trash?from={first.text_at("next")}").int_at("deletions.size") == 1
    expect names_in(ann, "root") == []
  })
}

test "nothing in a trashed folder can be reached, and nothing can be put there" with scenarios {
  with_server(() => {
    ann = member("ann")
    outer = folder(ann, "root", "Outer")
    (inner, loose) = (folder(ann, outer, "Inner"), upload(ann, "root", "loose"))
    file = upload(ann, inner, "a.txt")
    _ = trash(ann, outer)

    replies = [
      ann.get("/items/{file}"),
      ann.get("/files/{file}/content"),
      ann.get("/folders/{inner}/items"),
      ann.delete("/items/{file}"),
      ann.delete("/items/{outer}"),
      ann.delete("/items/root"),
      rename(ann, outer, "Other"),
      move(ann, file, "root"),
      move(ann, loose, inner),
      try_folder(ann, inner, "New"),
      try_upload(ann, inner, "new.txt", ""),
    ]
    expect replies.all(reply => reply.status() == 404)
  })
}

test "an upload is refused if its folder is trashed while it arrives" with scenarios {
  with_server(() => {
    (ann, bo) = (member("ann"), member("bo"))
    reports = folder(ann, "root", "Reports")
    statuses = tasks.map_index(2, i => {
      if i == 0 {
        return try_upload(ann.with_slow_body(10s), reports, "a", "slow text").status()
      }

      wait(5s)
      bo.delete("/items/{reports}").status()
    })

    expect statuses == [404, 200]
  })
}
