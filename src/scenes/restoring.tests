// Restoring and previewing a whole deletion, to its usual place.
import tasks
import server/scenarios { day, wait }
import ../main { with_server }
import ./calls {
  expect_refusal, folder, member, move, names_in, nest, parent_of, path_of, paths_in_trash, preview,
  rename, restored_path, tag_query, trash, try_restore, try_upload, upload,
}
import ./fixtures { work_with_two_deletions }

// ## Restoring

test "Tuesday's folder comes back without Monday's file" with scenarios {
  with_server(() => {
    ann = member("ann")
    reports = folder(ann, "root", "Reports")
    kept = upload(ann, folder(ann, reports, "Drafts"), "kept.txt", "kept text")
    monday = trash(ann, upload(ann, reports, "monday.txt"))
    wait(day)
    tuesday = trash(ann, reports)
    wait(day * 3)

    expect restored_path(ann, tuesday) == "/Reports"
    expect names_in(ann, reports) == ["Drafts"]
    expect ann.get("/files/{kept}/content").body == "kept text"
    expect paths_in_trash(ann) == ["/Reports/monday.txt"]
    expect try_restore(ann, tuesday).status() == 404
    expect restored_path(ann, monday) == "/Reports/monday.txt"
  })
}

test "a restore follows its folder, and not a new one at the old path" with scenarios {
  with_server(() => {
    ann = member("ann")
    reports = folder(ann, "root", "Reports")
    deletion = trash(ann, upload(ann, reports, "a.txt"))
    _ = move(ann, reports, folder(ann, "root", "Archive"))
    _ = rename(ann, reports, "2026")
    _ = folder(ann, "root", "Reports")
    expect restored_path(ann, deletion) == "/Archive/2026/a.txt"
  })
}

test "a restored item gives way to a live one of its name" with scenarios {
  with_server(() => {
    ann = member("ann")
    versions = ["first", "second"].map(text => trash(ann, upload(ann, "root", "a.txt", text)))
    old_folder = trash(ann, folder(ann, "root", "v1.2"))
    live = upload(ann, "root", "A.txt", "live")
    _ = folder(ann, "root", "v1.2")

    expect restored_path(ann, versions[0]) == "/a (restored).txt"
    expect restored_path(ann, versions[1]) == "/a (restored 2).txt"
    expect restored_path(ann, old_folder) == "/v1.2 (restored)"
    expect path_of(ann, live) == "/A.txt" and ann.get("/files/{live}/content").body == "live"
  })
}

test "a folder that no longer fits under its parent comes back at the top" with scenarios {
  with_server(() => {
    ann = member("ann")
    parent = folder(ann, "root", "Parent")
    (fits, tall) = (trash(ann, folder(ann, parent, "Fits")), folder(ann, parent, "Tall"))
    _ = folder(ann, tall, "Sub")
    too_tall = trash(ann, tall)
    expect move(ann, parent, nest(ann, "root", 98)).status() == 200

    expect restored_path(ann, fits) == "/d".repeat(98) + "/Parent/Fits"
    expect restored_path(ann, too_tall) == "/Tall"
  })
}

test "when a deletion is restored twice while its name is taken, nothing clashes" with scenarios {
  with_server(() => {
    people = [member("ann"), member("bo"), member("cy")]
    deletion = trash(people[0], upload(people[0], "root", "a"))
    statuses = simulate(only: [], () => tasks.map_index(3, i => {
      if i < 2 { try_restore(people[i], deletion) } else { try_upload(people[i], "root", "a", "") }
    })).map(reply => reply.status())

    expect statuses[..2].sorted() == [200, 404] and statuses[2] is 201 | 409
    expect names_in(people[0], "root")
      == if statuses[2] == 201 { ["a", "a (restored)"] } else { ["a"] }
  })
}

// ## Restoring when folders are missing

test "Monday's file comes back without Tuesday's folder, which can still follow" with scenarios {
  with_server(() => {
    ann = member("ann")
    work = work_with_two_deletions(ann)
    tuesday = trash(ann, work.top)

    outcome = try_restore(ann, work.a_deletion)
    expect outcome.text_at("path") == "/Work/Reports/a.txt"
    expect outcome.text_at("placement") == "rebuilt_parent"
    expect outcome.json_at("rebuilt_folders") == `["Work","Reports"]`
    expect names_in(ann, parent_of(ann, outcome)) == ["a.txt"]

    expect restored_path(ann, tuesday) == "/Work (restored)"
    expect names_in(ann, work.reports) == ["kept.txt"]
    expect restored_path(ann, work.b_deletion) == "/Work (restored)/Reports/b.txt"
  })
}

test "a missing folder is rebuilt where it last was, under its last name" with scenarios {
  with_server(() => {
    ann = member("ann")
    work = work_with_two_deletions(ann)
    archive = folder(ann, "root", "Archive")
    _ = (move(ann, work.reports, archive), rename(ann, work.reports, "2026"))
    _ = (trash(ann, work.reports), rename(ann, archive, "Attic"))
    expect restored_path(ann, work.a_deletion) == "/Attic/2026/a.txt"
  })
}

test "a folder that has replaced a missing one is used, but a file isn't disturbed" with scenarios {
  with_server(() => {
    ann = member("ann")
    work = work_with_two_deletions(ann)
    _ = trash(ann, work.top)
    new_work = folder(ann, "root", "WORK")
    new_reports = folder(ann, new_work, "Reports")
    outcome = try_restore(ann, work.a_deletion)
    expect outcome.text_at("placement") == "replacement" and parent_of(ann, outcome) == new_reports

    _ = (trash(ann, new_reports), upload(ann, new_work, "Reports"))
    expect restored_path(ann, work.b_deletion) == "/WORK/Reports (restored)/b.txt"
  })
}

test "later restores follow a rebuilt folder, until its original has been back" with scenarios {
  with_server(() => {
    ann = member("ann")
    work = work_with_two_deletions(ann)
    c = trash(ann, upload(ann, work.reports, "c.txt"))
    tuesday = trash(ann, work.reports)
    rebuilt = parent_of(ann, try_restore(ann, work.a_deletion))
    _ = (move(ann, rebuilt, "root"), rename(ann, rebuilt, "Rescued"))
    expect restored_path(ann, work.b_deletion) == "/Rescued/b.txt"

    expect restored_path(ann, tuesday) == "/Work/Reports"
    _ = trash(ann, work.reports)
    expect restored_path(ann, c) == "/Work/Reports/c.txt"
  })
}

test "two restores at once rebuild their folder once" with scenarios {
  with_server(() => {
    people = [member("ann"), member("bo")]
    work = work_with_two_deletions(people[0])
    _ = (trash(people[0], work.top), upload(people[0], "root", "Work"))
    deletions = [work.a_deletion, work.b_deletion]
    outcomes =
      simulate(only: [], () => tasks.map_index(2, i => try_restore(people[i], deletions[i])))
    expect outcomes.map(outcome => outcome.text_at("path"))
      == ["/Work (restored)/Reports/a.txt", "/Work (restored)/Reports/b.txt"]
    expect outcomes.count(outcome => outcome.text_at("placement") == "rebuilt_parent") == 1
  })
}

// ## Previews

test "a preview counts what would come back, and changes nothing" with scenarios {
  with_server(() => {
    ann = member("ann")
    work = work_with_two_deletions(ann)
    _ = upload(ann, work.top, "plan.txt", "123")
    tuesday = trash(ann, work.top)
    _ = upload(ann, "root", "work")

    previewed = preview(ann, tuesday)
    expect previewed.json_at("contents")
      == `{"files":2,"folders":2,"bytes":7,"earlier_deletions":2}`
    expect previewed.text_at("outcome.path") == "/Work (restored)"
    expect previewed.json_at("outcome.is_renamed") == "true"
    expect preview(ann, work.a_deletion).int_at("contents.bytes") == 4
    expect names_in(ann, "root") == ["work"] and paths_in_trash(ann).size == 3
  })
}

test "a restore with a preview's tag is refused once the outcome has changed" with scenarios {
  with_server(() => {
    ann = member("ann")
    work = work_with_two_deletions(ann)
    tag = tag_query(preview(ann, work.a_deletion))
    clash = upload(ann, work.reports, "a.txt")
    expect_refusal(try_restore(ann, work.a_deletion, query: tag), 409, "stale_preview")

    _ = rename(ann, clash, "z.txt")
    expect_refusal(try_restore(ann, work.a_deletion, query: "tag="), 409, "stale_preview")
    expect try_restore(ann, work.a_deletion, query: tag).text_at("path") == "/Work/Reports/a.txt"
  })
}

test "a preview's tag is stale if another folder has taken the previewed path" with scenarios {
  with_server(() => {
    ann = member("ann")
    work = work_with_two_deletions(ann)
    _ = trash(ann, work.reports)
    first = folder(ann, work.top, "Reports")
    previewed = preview(ann, work.a_deletion)
    _ = (rename(ann, first, "Other"), folder(ann, work.top, "Reports"))

    expect preview(ann, work.a_deletion).json_at("outcome") == previewed.json_at("outcome")
    stale = try_restore(ann, work.a_deletion, query: tag_query(previewed))
    expect_refusal(stale, 409, "stale_preview")
  })
}
