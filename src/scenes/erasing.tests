// Erasing a deletion, emptying the trash, and the sweep that follows.
import tasks
import server/scenarios { count_files_containing, kill, move_clock, start, stored_rows, wait }
import ../main { with_server }
import ./calls {
  log_in, member, names_in, parent_of, paths_in_trash, preview, rename, restored_path, trash,
  try_restore, upload,
}
import ./fixtures { work_with_two_deletions }

test "only an administrator erases a deletion, and it can't be restored afterward" with scenarios {
  with_server(() => {
    (boss, ann) = (log_in("boss"), member("ann"))
    work = work_with_two_deletions(ann)
    expect ann.delete("/trash/{work.a_deletion}").status() == 403
    expect boss.delete("/trash/{work.a_deletion}").status() == 204
    expect boss.delete("/trash/{work.a_deletion}").status() == 404
    expect try_restore(ann, work.a_deletion).status() == 404
    expect paths_in_trash(ann) == ["/Work/Reports/b.txt"]
  })
}

test "Monday's file outlasts the erasing of Tuesday's folder" with scenarios {
  with_server(() => {
    (boss, ann) = (log_in("boss"), member("ann"))
    work = work_with_two_deletions(ann)
    _ = rename(ann, work.reports, "2026")
    expect boss.delete("/trash/{trash(ann, work.top)}").status() == 204
    wait(each(0s, 1h))

    outcome = try_restore(ann, work.a_deletion)
    expect outcome.text_at("path") == "/Work/2026/a.txt"
    expect ann.get("/files/{outcome.text_at("item")}/content").body == "text"
    expect restored_path(ann, work.b_deletion) == "/Work/2026/b.txt"
    expect names_in(ann, parent_of(ann, outcome)) == ["a.txt", "b.txt"]
  })
}

test "restores still follow a rebuilt folder once its original has been erased" with scenarios {
  with_server(() => {
    boss = log_in("boss")
    work = work_with_two_deletions(boss)
    tuesday = trash(boss, work.top)
    rebuilt = parent_of(boss, try_restore(boss, work.a_deletion))
    _ = rename(boss, rebuilt, "Rescued")
    expect boss.delete("/trash/{tuesday}").status() == 204
    wait(each(0s, 1h))
    expect restored_path(boss, work.b_deletion) == "/Work/Rescued/b.txt"
  })
}

test "an erased folder's row goes once no deletion needs it" with scenarios {
  with_server(() => {
    boss = log_in("boss")
    work = work_with_two_deletions(boss)
    expect boss.delete("/trash/{trash(boss, work.top)}").status() == 204
    wait(1h)
    for deletion in [work.a_deletion, work.b_deletion] { _ = restored_path(boss, deletion) }

    wait(1h)
    expect stored_rows("items").size == 4  // the two files, and their two rebuilt folders
  })
}

test "when a deletion is restored and erased at once, just one of those happens" with scenarios {
  with_server(() => {
    (boss, ann) = (log_in("boss"), member("ann"))
    file = upload(ann, "root", "a.txt")
    deletion = trash(ann, file)
    statuses = simulate(only: [], () => tasks.map_index(2, i => {
      if i == 0 { try_restore(ann, deletion) } else { boss.delete("/trash/{deletion}") }
    })).map(reply => reply.status())

    wait(1h)
    expect statuses == [200, 404] or statuses == [404, 204]
    expect ann.get("/files/{file}/content").status() == statuses[0]
  })
}

test "only an administrator empties the trash, which removes its rows and files" with scenarios {
  with_server(() => {
    (boss, ann) = (log_in("boss"), member("ann"))
    work = work_with_two_deletions(ann)
    _ = upload(ann, work.reports, "secret.txt", "the secret figures")
    live = upload(ann, "root", "live.txt", "still wanted")
    tuesday = trash(ann, work.top)
    expect ann.delete("/trash").status() == 403
    expect count_files_containing("the secret figures") == 1

    for _ in 0..2 { expect boss.delete("/trash").status() == 204 }
    expect paths_in_trash(ann) == [] and try_restore(ann, tuesday).status() == 404
    wait(1h)
    expect stored_rows("items").size == 1 and count_files_containing("the secret figures") == 0
    expect ann.get("/files/{live}/content").body == "still wanted"
    expect restored_path(ann, trash(ann, live)) == "/live.txt"
  })
}

test "the trash can be emptied up to a deletion, sparing later ones" with scenarios {
  with_server(() => {
    boss = log_in("boss")
    work = work_with_two_deletions(boss)
    tuesday = trash(boss, work.top)
    for bad in ["", "zzz"] { expect boss.delete("/trash?through={bad}").status() == 404 }

    expect boss.delete("/trash?through={work.b_deletion}").status() == 204
    expect paths_in_trash(boss) == ["/Work"]
    expect preview(boss, tuesday).int_at("contents.earlier_deletions") == 0
    wait(1h)
    expect restored_path(boss, tuesday) == "/Work" and names_in(boss, work.reports) == ["kept.txt"]
  })
}

test "a deletion outlasts an earlier emptying, even if the clock was set back" with scenarios {
  with_server(() => {
    boss = log_in("boss")
    file = upload(boss, "root", "kept.txt")
    wait(2h)
    _ = trash(boss, upload(boss, "root", "scrap.txt"))
    expect boss.delete("/trash").status() == 204

    kill()
    move_clock(0s - 1h)
    start([])
    deletion = trash(boss, file)
    wait(3h)
    expect restored_path(boss, deletion) == "/kept.txt"
  })
}
